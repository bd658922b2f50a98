# Best intervals down a drillhole

This program summarizes each drillhole in a table of assays as a few stretches of mineralized core.
It selects the stretches that hold the most metal above a cutoff grade, within your limits on length
and waste, and reports their depths and length-weighted grades.

It replaces an old Python module, which grows stretches outward from rich samples, and it shows
where the two methods differ. That module, in legacy/drillhole, still cleans the table.

## Running it
You need Stet, Python 3.11 or later and a C compiler. The table in example/assays.csv begins with
these rows:

    hole,from,to,au
    DH-01,40,41,<0.01
    DH-01,41,42.5,3.20
    DH-01,42.5,44,6.85
    DH-01,44,45,0.12
    DH-01,45,46,0.30
    DH-01,46,47,1.40
    DH-01,47,48.2,2.10
    DH-01,48.2,49,NR

These commands build the program, and find the stretches that average 0.5 or more, are at least 2
long and have at most 3 of waste. Lengths and grades are in the table's own units.

    stet build
    tmp/main example/assays.csv --grade au --cutoff 0.5 --min-length 2 --max-waste 3

The program first writes a note on standard error for each row that it changed or left out:

    best-intervals: line 2: grade '<0.01' is beyond the assay's range, and counts as 0
    best-intervals: line 9: grade 'NR' isn't an assay, so the row is left out

Then it prints a report on each hole. This is the first:

    Hole DH-01
    New method: 3 stretches, score 20.595
    Old method: 2 stretches, score 20.015

     From     To  Length  Grade  Waste   Score
    41.00  44.00    3.00  5.025   0.00  13.575
    46.00  48.20    2.20  1.781   0.00   2.820
    49.00  51.00    2.00  2.600   1.00   4.200

    Where they differ  Gain  Method   From     To  Length  Grade  Waste   Score
    41.00 to 48.20     0.58  new     41.00  44.00    3.00  5.025   0.00  13.575
                             new     46.00  48.20    2.20  1.781   0.00   2.820
                             old     41.00  48.20    7.20  2.696   2.00  15.815

The first table has the new method's stretches. *Waste* is core below the cutoff, and a stretch's
*score* is its length times the amount by which its grade exceeds the cutoff. The second table has
each group of overlapping stretches on which the methods disagree. Its *gain* is the new score there
minus the old.

If you move the program, keep the folder tmp/main.foreign beside it.

## Options
| Option | Meaning | Default |
|-|-|-|
| `--cutoff GRADE` | The lowest grade that isn't waste, and the lowest average for a stretch | required |
| `--min-length LENGTH` | The shortest stretch | 0 |
| `--max-waste LENGTH` | The most waste in one stretch | no limit |
| `--max-waste-run LENGTH` | The longest unbroken waste in a stretch | no limit |
| `--max-stretches N` | The most stretches in a hole, and the most parts in a stretch, from 1 to 100 | no limit |
| `--including GRADE` | Show each stretch's parts that reach this grade, which must be above the cutoff | no parts |
| `--grade-places N` | The decimal places that grades are rounded down to, from 0 to 9 | 3, or more for a fine cutoff |
| `--grade COLUMN` | The column that has the grades | `grade` |
| `--hole COLUMN` | The column that has the holes' names | `hole`, or another usual heading |
| `--one-hole` | Read a table with no hole column as one hole. It can't be given with `--hole` | off |

The exit code is 1 for a mistake in the table, 2 for a wrong option or an unreadable file, and 3 if
the notes or the report couldn't be written, or the old selection broke the limits.

### Fewer stretches, and their rich parts
The best selection leaves out any waste that it can, so only `--min-length` and `--max-stretches`
keep the stretches few. This command asks for one in each hole, and for its richest part:

    tmp/main example/assays.csv --grade au --cutoff 0.5 --max-stretches 1 --including 5

Its report begins:

    Hole DH-01
    New method: 1 stretch, score 15.815
    Old method: 1 stretch, score 15.815
    Without --max-stretches: 3 stretches, score 20.645

                From     To  Length  Grade  Waste   Score
               41.00  48.20    7.20  2.696   2.00  15.815
    including  42.50  44.00    1.50  6.850

In a hole that would have too many stretches, the new method joins pieces across waste or leaves ore
out, and the line below the totals gives what it would have found. The old method keeps its
highest-scoring stretches. The new method may give up one place to do better at another, so a gain
can then be negative.

A stretch's *parts* are selected from it as if it were a whole hole, with the `--including` grade as
the cutoff, no minimum length and the other limits unchanged.

### How grades are rounded
Grades are rounded down, and every other figure is exact. A grade has 3 places, or one more than the
cutoff has if that's finer, up to 9. With `--grade-places N` it has N, so 2.696 reads `2.69` with 2
and `2` with 0.

A grade that would then read as below the cutoff gets just enough more places that it doesn't. With
a cutoff of 0.5 and `--grade-places 0`, 0.57 reads `0.5`, while 2.696 still reads `2`. A part's
grade is rounded in the same way, with the `--including` grade as its cutoff.

## The table
The table is UTF-8 CSV with the columns `from`, `to` and the grade, and `hole` if it has several
holes. Headings match whatever their case, spaces, underscores and parentheses, and rows may be in
any order. Other columns are ignored. But a table that has any and no hole column is refused, since
one of them might name the holes, until you give `--hole` or `--one-hole`.

No stretch crosses missing core, which is a row with no assay or any gap between samples. A gap of
0.1 or less gets a note, since it may be a typing slip. NOTES.md has the rest of the rules, such as
the other usual headings, the codes for no assay and which of a core's assays stands.

Check two things in your table:
- **Write a grade below detection as `<0.01`, and not as `-0.01`.** Every negative grade means that
  there's no assay, so that core is missing.
- **Take out any ditto marks (`"`), which can lose or mix rows.** CSV reads everything between two
  quotes as one cell. A note names the lines that a cell joins, but the report is still printed.

## Limits
- A kept sample's numbers go up to a billion, with up to 9 decimal places. Others are refused and
  never rounded, even floating-point noise such as `1.2000000000000002`.
- Gaps over 0.1 aren't noted.
- Any slip in a name but its case or an invisible character, such as `DH-1` for `DH1`, makes another
  hole. Equal names are one hole, even from two projects.
- A usual hole heading, such as `dhid`, is trusted unless `--hole` is given.
- A standard that has depths is read as core, and a re-assay in another column isn't read.
- If you repeat an option, the last one wins.

## What's proved, and what's only tested
These things are proved of every report that's printed, starting from the cleaned samples and the
limits that the selection is given:
- The new method's stretches never overlap, split a sample or bridge missing core. Each meets the
  cutoff when recomputed exactly and keeps the length and waste limits, and there are no more of
  them than you allowed.
- No selection that keeps those rules has a higher score, so the old method's never does. A
  stretch's parts are the best selection within it in the same way, at the `--including` grade.
- Depths, lengths, waste and scores are printed exactly. A grade is the true one rounded down, so
  each of its digits is right, and it never reads as below its cutoff.
- The differences have every stretch that only one method chose. Their gains add up to the new total
  minus the old, and none is negative without `--max-stretches`.
- No hole, sample or note that the cleaning returns is lost, and each gap of 0.1 or less has a note.
  The notes are in order of line, with a gap's last on its line, and are written before the report.

src/rules.stet states the rules for a stretch, and src/row_rules.stet those for a row of the report.

Nothing is proved about the Python. On every run, its samples are checked to be in range, in order
and free of overlaps, and its stretches are checked against the rules in the first point above.

The rest is only tested. That's the cleaning, which stretches the old method chooses, how ties are
broken, the options and exit codes, and that a good table gets a report at all. So are the report's
words and layout, how many places it shows by default, and the wording of the notes. The tests
compare whole reports with a slow model that tries every selection, and recompute the figures for
holes of 100,000 samples. `stet prove` and `stet test --scripts` check it all again.
