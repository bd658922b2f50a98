# Notes

## Open questions
None.

## Rules that must always hold
1. No piece of core is reported twice: stretches never overlap, and nor do parts. Showing a part
   under its stretch doesn't count as twice.
2. A stretch is made of whole samples, and never bridges missing core.
3. Every stretch meets the cutoff when it's recomputed exactly from its samples.
4. Every stretch is at least the minimum length, and keeps both waste limits.
5. No selection under the same limits, `--max-stretches` among them, has more metal above cutoff, so
   the score is never below the old selection's.
6. A reported grade is never higher than the true one, and never reads as below the cutoff.
7. No sample is dropped or changed without a word.
8. A table with a column that might name its holes is never read as one hole, unless the user says
   so.
9. A `>` reading never stands where the same core has another kind of assay, whatever the order of
   the rows.
10. A hole never has more stretches than `--max-stretches` allows.
11. A part is whole samples inside its own stretch, and meets the `--including` grade when it's
    recomputed exactly. Its reported grade is never above the true one, or below that grade.
12. A hole's gains add up to exactly its new total minus its old.
13. `--grade-places` changes only how grades are written, and no stretch, part, total, gain or note.
14. Every digit of a reported grade is a digit of the true grade.
15. No gap of 0.1 or less between kept samples goes without a note.
16. No report has two holes whose names differ only in case or by invisible characters.

## Other rules
Cleaning:
- Headings match whatever their case, spaces, underscores, hyphens and parentheses. The hole may
  also be `hole_id`, `hole_name`, `drillhole`, `dhid` or `bhid`, and the depths `depth_from` or
  `from_m`, and `depth_to` or `to_m`. Other columns are ignored.
- But in the grade's heading and in `--grade`, a hyphen is ignored only if it has a letter or digit,
  of any script, directly on each side. Any other is a minus sign, and has to match. So `au_ppm`
  finds `Au-ppm`, but not `Au(-) ppm` or `Au - ppm`.
- For `--hole` and `--grade`, even when that's left as `grade`, a heading that's exactly the name
  wins over looser matches. Two exact matches refuse the table, and so do two loose ones with no
  exact one. A blank heading matches no name, and a blank name no heading.
- The table is refused if one column would serve as two of hole, from, to and grade.
- With `--hole`, the usual hole headings are ordinary columns, and the table is refused if no column
  matches.
- With no hole column, a table of just the depths and the grade is one hole. Any other column, even
  an empty one, refuses it unless `--one-hole` is given. That option changes nothing for a table
  that has a hole column.
- Byte-order marks at the start of any line are ignored, even inside a quoted cell.
- The table is refused if two holes' names differ, but are the same without case, Unicode's format
  characters and then any spaces at their ends. `Straße` and `STRASSE` are such a pair. The message
  gives the first pair, with the first line of each, and writes an invisible character as in
  `\u200b`. Cases and format characters are those that the Python in use knows.
- Holes are reported in the order that they first appear, even those with no assays or no ore.
- A reading out of range counts as the least that it could be: `<0.01` is 0, and `>10` is 10.
- A grade that's blank, negative, `-`, NA, N/A, NaN, NULL, NS, NR, IS, LC or LNR is no assay. That
  core is missing, as is any gap between samples, however small. Every negative grade is no assay,
  `-0.01` too.
- A gap of 0.1 or less between a hole's kept samples is noted on the deeper one's line, after any
  other note there, with both depths. That's so even if a row with no assay fills the gap.
- A row with neither depth is a control sample, and is left out, along with the hole's name on it.
  Blank rows are skipped.
- A quoted cell may span lines, and is then noted, and the table is accepted. Two stray quotes, such
  as ditto marks, read the same way, so the rows between them are lost or mixed.
- Of rows with the same hole and depths, the first assay that isn't a `>` reading stands, even if
  it's below that reading, or is a `<` reading. If all are `>` readings, the highest stands, and of
  equal ones the first.
- Each assay that's left out has one note, which names the line that stands, and gives both grades
  as the table writes them. If its row has a quoted cell that spans lines, that's noted as well.
- Any other overlap refuses the whole table, even with a row that has no assay. So does an
  unreadable number, a negative depth, a `to` that isn't past its `from`, a blank hole name or a row
  with the wrong number of cells.
- A kept sample's numbers go up to a billion, with up to 9 decimal places. Others are refused and
  never rounded, even floating-point noise such as `1.2000000000000002`. A number that's never used,
  such as a repeat's grade of `1e99`, isn't refused for its size.

Selecting:
- A stretch has no charge. So the best selection leaves out any waste that it can, and only
  `--min-length` and `--max-stretches` keep the stretches few.
- A hole that would have no more than `--max-stretches` without that option keeps those very
  stretches. In any other, the new method may join pieces across waste, or leave ore out.
- There are two waste limits: the total length of waste in a stretch, and the length of one unbroken
  run of it.
- Stretches may touch. Each keeps the limits by itself, so waste at the foot of one and the head of
  the next counts as two runs. With a cutoff of 1, `--min-length 2` and `--max-waste-run 1`, meters
  of grade 9, 0, 0 and 9 are all reported.
- A sample exactly at the cutoff isn't waste, and a stretch exactly at a limit keeps it.
- A stretch may begin or end in waste to reach the minimum length.
- Of selections with the same score, the one that covers the most core wins, then the one with the
  fewest stretches, and then the one whose last stretch ends shallower. If those end together, the
  stretches before them decide in the same way, and so on up the hole.
- The old method starts at the richest unused sample, and adds the richer neighbor while the cutoff
  and the waste limits hold. It then trims waste that the minimum length doesn't need from the ends.
  A stretch that's too short is dropped, and its core isn't used again. It trims the poorer end
  first, and of two equal samples it prefers the shallower.
- With `--max-stretches N`, the old method grows its stretches in the same way, and keeps the N with
  the highest scores, the shallower of equal ones. Its total and the differences are of those alone.
- A stretch's parts are what the new method would select if that stretch were a whole hole, with the
  `--including` grade as the cutoff and no minimum length. Both waste limits apply, with waste being
  core below that grade. So does `--max-stretches`, to each stretch's parts by themselves.
- Parts don't count toward a hole's `--max-stretches`, and change no stretch, total or difference.

Reporting:
- If the cleaning's notes can't be written to standard error, nothing is reported.
- Depths, lengths and scores are exact. Without `--grade-places`, grades are rounded down to 3
  places, or to one more than the cutoff has if that's finer, up to 9.
- With `--grade-places N`, each exact grade is rounded down to N places, and has no point if N is 0.
  One that would then read as below the cutoff gets the fewest more places at which it doesn't.
- A difference is a group of overlapping stretches on which the methods disagree. Its gain is the
  new score there minus the old, and is 0 if they tie. It can be negative only with
  `--max-stretches`, and is then written as in `-1.00`.
- If the new method would have more stretches without `--max-stretches`, a line under the old
  method's total gives that count and score. There's no such line for what the old method gave up.
- Parts follow their stretch in the first table, in depth order, and one that's the whole stretch
  isn't shown. Only a table with a part has the first column, which has no heading and says
  `including` on a part's row. That row ends after its grade.
- A part's grade is rounded down as a stretch's would be with the `--including` grade as the cutoff.
- Each grade is written with just the places that it was rounded to. Spaces line up the points, and
  no line ends in a space. Any other column is filled out with zeros to the same number of places.
