# Best intervals down a drillhole

Selects the stretches of each drillhole that hold the most metal above a cutoff, under limits on
length and included waste. It reports their depths and length-weighted grades, and where the old
greedy method differs. The old Python module, in legacy/drillhole, still cleans the sample table,
and makes the selection to compare with.

## Running it
Build it with `stet build`, which needs Python 3.11 or later and a C compiler. Keep the folder
tmp/main.foreign beside the program.

    tmp/main example/assays.csv --grade au --cutoff 0.5 --min-length 2 --max-waste 3

The report begins:

    Hole DH-01
    New method: 3 stretches, score 20.595
    Old method: 2 stretches, score 20.015

     From     To  Length  Grade  Waste   Score
    41.00  44.00    3.00  5.025   0.00  13.575
    46.00  48.20    2.20  1.781   0.00   2.820
    49.00  51.00    2.00  2.600   1.00   4.200

    Where they differ  Gain  Method   From     To  Length  Grade  Waste   Score
    41.00 to 48.20     0.58  new     41.00  44.00    3.00  5.025   0.00  13.575
                             new     46.00  48.20    2.20  1.781   0.00   2.820
                             old     41.00  48.20    7.20  2.696   2.00  15.815

*Waste* is core below the cutoff. A stretch's *score* is its length times the amount by which its
grade exceeds the cutoff. Lengths and grades are in the table's own units.

To report a hole as a few stretches, including their rich parts:

    tmp/main example/assays.csv --grade au --cutoff 0.5 --max-stretches 1 --including 5

That report begins:

    Hole DH-01
    New method: 1 stretch, score 15.815
    Old method: 1 stretch, score 15.815
    Without --max-stretches: 3 stretches, score 20.645

                From     To  Length  Grade  Waste   Score
               41.00  48.20    7.20  2.696   2.00  15.815
    including  42.50  44.00    1.50  6.850

With `--max-stretches`, the new method may join pieces across waste or leave ore out, and the old
method keeps its highest-scoring stretches. The new method may give up one place to do better at
another, so a gain can be negative. A stretch's *parts* are selected from it as if it were a whole
hole, with the `--including` grade as the cutoff, no minimum length and the other limits unchanged.

To give grades to the places that you publish, add `--grade-places N`. They're rounded down from the
exact grade, so 2.696 reads `2.69` with 2, `2.6` with 1 and `2` with 0. Nothing else in the report
changes.

**A grade never reads as below the cutoff, even if that takes more than N places.** With a cutoff of
0.5 and `--grade-places 0`, 0.57 reads `0.5` and not `0`. Only a grade that needs more places gets
them, so 2.696 still reads `2`. The same goes for a part and the `--including` grade. If neither the
cutoff nor that grade has more than N places, every grade has exactly N.

| Option | Meaning | Default |
|-|-|-|
| `--cutoff GRADE` | The lowest grade that isn't waste, and the lowest average for a stretch | required |
| `--min-length LENGTH` | The shortest stretch | 0 |
| `--max-waste LENGTH` | The most waste in one stretch | no limit |
| `--max-waste-run LENGTH` | The longest unbroken waste in a stretch | no limit |
| `--max-stretches N` | The most stretches in a hole, and the most parts in a stretch, from 1 to 100 | no limit |
| `--including GRADE` | Show each stretch's parts that reach this grade, which must be above the cutoff | no parts |
| `--grade-places N` | The decimal places that grades are rounded down to, from 0 to 9 | 3, or more for a fine cutoff |
| `--grade COLUMN` | The column that has the grades | `grade` |
| `--hole COLUMN` | The column that has the holes' names | `hole`, or another usual heading |
| `--one-hole` | A table with no hole column is one hole. It can't be given with `--hole` | off |

The table is UTF-8 CSV with the columns `from`, `to` and the grade, and `hole` if it has several
holes. A table with no hole column is refused if it has any other column, which might name the
holes, until you give `--hole` or `--one-hole`. Rows may be in any order. Each row that cleaning
changes or leaves out is noted on standard error. So is each gap of 0.1 or less between kept
samples, which may be a typing slip but is still missing core. If the same core has several assays,
the first that isn't a `>` reading stands, or else the highest `>` reading. The note on each of the
others gives both grades. NOTES.md has the rules.

Headings match whatever their case and most punctuation, but a minus sign in the grade's has to
match. So `--grade au_ppm` finds `Au-ppm`, and never `Au(-) ppm`.

A byte-order mark at the start of any line is ignored. A table is refused if two holes' names still
differ only in case or by invisible characters, as `DH1` and `dh1` do.

Two things to check in your table:
- **Write a grade below detection as `<0.01`, and not as `-0.01`.** Every negative grade means that
  there's no assay, so that core is missing and no stretch can cross it.
- **Ditto marks (`"`) can lose or mix rows.** CSV reads everything between two of them as one cell.
  A note names the lines that were joined, but the table is accepted and the report is printed.

The exit code is 1 for a mistake in the table, 2 for a wrong option or an unreadable file, and 3 if
the notes or the report couldn't be written, or the old selection broke the limits.

## Limits
- Gaps over 0.1 aren't noted.
- Any slip in a name but its case or an invisible character, such as `DH-1` for `DH1`, makes another
  hole. Equal names are one hole, even from two projects.
- A usual hole heading, such as `dhid`, is trusted unless `--hole` is given.
- A standard that has depths is read as core, and a re-assay in another column isn't read.
- Of a repeated option, the last wins.

## What's proved
The proofs start from the cleaned samples, and from the limits that the selection and the report are
given. They hold for every report that's printed. Three things are only tested: cleaning the table,
passing your options on as you gave them, and that a good table gets a report at all.

The new method's stretches:
- never overlap, split a sample or bridge missing core
- each meet the cutoff when recomputed exactly, and keep the minimum length and both waste limits.
  The limits are for each stretch by itself, so two that touch may together hold more waste
- number no more than `--max-stretches`
- have the highest total score of any selection that keeps those rules, so it's never below the old
  method's.

A stretch's parts:
- are whole samples from that stretch alone, and never overlap
- each meet the `--including` grade when recomputed exactly, and keep both waste limits
- number no more than `--max-stretches`
- hold the most metal above that grade of any parts that keep those rules.

The figures in the report:
- Each of the new method's stretches has a row, with exactly its depths, length, waste and score.
- Below it, each of its parts has a row with exactly its depths and length, unless the part is the
  whole stretch.
- The total beside each method's name is the sum of that method's scores.
- If `--max-stretches` changed the new method's selection, a line gives the count and score of a
  best selection without that option.
- A grade is never above the true one, which is the length-weighted grade of the cleaned samples.
  It's never below the cutoff, or for a part, the `--including` grade.
- Without `--grade-places`, a grade is within 0.001 of the true one. With it, a grade equals the
  true one rounded down to N places, or to the fewest more that meet the cutoff.
- Every digit of a grade is a digit of the true one, even a zero at its end.

The table of where the methods differ:
- It has every stretch that only one method chose, and the methods disagree in each difference.
- A difference lists all of both methods' stretches between its depths, each under the right method.
- A difference's gain is the new score there minus the old. A hole's gains add up to its new total
  minus its old, and none is negative without `--max-stretches`.

Nothing is lost after the cleaning:
- The samples are exactly the rows that the cleaning returned, each in its own hole.
- Each gap of 0.1 or less between a hole's samples has a note with both depths, on the line that the
  cleaning gave for the deeper one.
- A report is printed only after those notes, and all that the cleaning returned, have been written.
- The report has every cleaned hole, once and in order, under its own name and from its own samples.

The proofs cover the text of each figure, but not the words and layout around it. Which heading a
column has, the word `including`, lining up the columns, and what a note says beyond a gap's depths
are only tested. The rules for a stretch are stated in src/rules.stet, and those for a row in
src/report.stet.

## What's checked on every run
Nothing is proved about the Python. The samples that it cleans are checked to be in range, in order
and free of overlaps. The old method's stretches are checked against the rules above for the new
method's, except for having the highest score. It's proved that they're refused only if they break
one.

## What's only tested
- The cleaning, including that it notes each row that it drops or changes, and keeps each row in its
  hole. Every no-assay code and heading in NOTES.md is tried, and so are stray quotes.
- Which columns are read, and that a table is refused if a column might hide its holes. Unknown,
  blank, repeated and nearly equal headings are tried, with and without minus signs, and compared
  with a plain model.
- That no two holes' names differ only in case or by invisible characters. Every letter's other
  cases and every format character are tried, and so are byte-order marks before any lines.
- Which of a core's assays stands, and the notes on the others, for up to four rows in every order.
- That a gap over 0.1 has no note, and that the notes are in the table's order.
- Which stretches the old method chooses, and which it keeps under `--max-stretches`. It's compared
  with a plain model.
- The options, the exit codes, and the choice among selections with equal scores.
- That a hole that's already within `--max-stretches` keeps its very stretches and gains no line,
  and that `--including` changes no stretch.
- That a report has the same words and notes with `--grade-places` as without, but for its grades.
- The report's layout, how many places it shows, and that a difference is no wider than it needs.
- That the program finishes and doesn't crash, with numbers from the finest to the largest.

Drawn tables of several untidy holes go through the whole command. Every word of their reports and
notes is compared with a plain model, which searches every possible selection. The built program is
run on a hole of 100,000 samples, which takes about three seconds with or without ten stretches and
their parts, and on 2,000 holes with some 6,000 notes. The stretches and parts that it prints are
recomputed from the table with exact fractions, and so are a large hole's grades to 0 and 9 places.
