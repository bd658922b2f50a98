"""Runs the built program on a table, and takes its report apart."""

import os
import subprocess


def run_command(header, rows, options):
    with open("table.csv", "w") as table:
        table.write(header + "\n")
        table.writelines(",".join(row) + "\n" for row in rows)

    command = [os.environ["PROGRAM"], "table.csv", *options]
    return subprocess.run(command, capture_output=True, text=True, check=True, timeout=120)


def split_report(text):
    """Returns one hole's lines of totals, and then each table as the cells of its rows."""
    totals, *tables = (section.splitlines() for section in text.split("\n\n"))
    return totals, [[line.split() for line in table[1:]] for table in tables]


def report_on(rows, *options):
    """Returns the split report of a hole whose rows are from, to and grade."""
    return split_report(run_command("from,to,grade", rows, options).stdout)
