#!/usr/bin/env python3
"""Runs the built program with nowhere to write its notes or its report."""

import os
import subprocess
from pathlib import Path

CLEAN_TABLE = "from,to,grade\n0,1,2\n"
TABLE_WITH_A_NOTE = CLEAN_TABLE + "1,2,LNR\n"


def run(table, stdout=subprocess.PIPE, stderr=subprocess.PIPE):
    Path("table.csv").write_text(table)
    command = [os.environ["PROGRAM"], "table.csv", "--cutoff", "1"]
    return subprocess.run(command, stdout=stdout, stderr=stderr, text=True, timeout=60)


def check(broken):
    done = run(TABLE_WITH_A_NOTE, stderr=broken)
    assert (done.returncode, done.stdout) == (3, ""), done

    done = run(CLEAN_TABLE, stderr=broken)
    assert done.returncode == 0 and done.stdout.startswith("New method: 1 stretch,"), done

    done = run(CLEAN_TABLE, stdout=broken)
    assert done.returncode == 3 and "output was lost" in done.stderr, done


reader, pipe_with_no_reader = os.pipe()
os.close(reader)
check(pipe_with_no_reader)

if os.path.exists("/dev/full"):
    with open("/dev/full", "w") as full_disk:
        check(full_disk)
