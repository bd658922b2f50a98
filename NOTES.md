# Notes

## Rules that must always hold
1. Stretches never overlap, split a sample or bridge missing core, and nor do a stretch's parts,
   which lie inside it.
2. Every stretch is at least the minimum length and keeps both waste limits, and a hole never has
   more than `--max-stretches` allows.
3. Every stretch meets the cutoff when it's recomputed exactly from its samples, and every part the
   `--including` grade. A reported grade never reads as below that, and each of its digits is the
   true grade's, so it's never too high.
4. No selection under the same limits, `--max-stretches` among them, has more metal above cutoff, so
   the score is never below the old selection's.
5. A hole's gains add up to exactly its new total minus its old.
6. The stretches, totals, gains and notes never depend on `--including` or `--grade-places`, and the
   parts never depend on `--grade-places`.
7. No sample is dropped or changed without a note, and no gap of 0.1 or less between kept samples
   goes without one. If the notes can't be written, nothing is reported.
8. A table with a column that might name its holes is never read as one hole, unless the user says
   so.
9. No report has two holes whose names differ only in case or by invisible characters.
10. A `>` reading never stands where the same core has another kind of assay, whatever the order of
    the rows.

## Other rules
Headings:
- The hole may also be `hole_id`, `hole_name`, `drillhole`, `dhid` or `bhid`, and the depths
  `depth_from` or `from_m`, and `depth_to` or `to_m`.
- Hyphens are ignored in matching a heading. But in the grade's heading and in `--grade`, that's
  only one with a letter or digit, of any script, directly on each side. Any other is a minus sign,
  and has to match. So `au_ppm` finds `Au-ppm`, but not `Au(-) ppm` or `Au - ppm`.
- For `--hole` and `--grade`, even when that's left as `grade`, a heading that's exactly the name
  wins over looser matches. Two exact matches refuse the table, and so do two loose ones with no
  exact one. A blank heading matches no name, and a blank name no heading.
- The table is refused if one column would serve as two of hole, from, to and grade.
- With `--hole`, the usual hole headings are ordinary columns, and the table is refused if no column
  matches. With no hole column, even an empty extra column calls for `--one-hole`.

Rows:
- Byte-order marks at the start of any line are ignored, even inside a quoted cell.
- Blank rows are skipped. A row with neither depth is a control sample, and is left out, along with
  the hole's name on it.
- A reading out of range counts as the least that it could be: `<0.01` is 0, and `>10` is 10.
- The codes for no assay are a blank, `-`, NA, N/A, NaN, NULL, NS, NR, IS, LC and LNR.
- Of rows with the same hole and depths, the first assay that isn't a `>` reading stands, even if
  it's below that reading, or is a `<` reading. If all are `>` readings, the highest stands, and of
  equal ones the first.
- Any other overlap refuses the whole table, even with a row that has no assay. So does an
  unreadable number, a negative depth, a `to` that isn't past its `from`, a blank hole name or a row
  with the wrong number of cells.
- A number that's never used, such as a repeat's grade of `1e99`, isn't refused for its size.

Holes:
- Holes are reported in the order that they first appear, even those with no assays or no ore.
- The table is refused if two holes' names differ, but are the same without case, Unicode's format
  characters and then any spaces at their ends. `Straße` and `STRASSE` are such a pair. The message
  gives the first pair, with the first line of each, and writes an invisible character as in
  `\u200b`. Cases and format characters are those that the Python in use knows.

Notes:
- A repeated assay that's left out has one note, which names the line that stands, and gives both
  grades as the table writes them. If its row has a cell that spans lines, that's noted as well.
- A small gap's note is on the deeper sample's line, and gives both depths. It's there even if a row
  with no assay fills the gap.

Selecting:
- A sample exactly at the cutoff isn't waste, and a stretch exactly at a limit keeps it.
- A stretch may begin or end in waste to reach the minimum length.
- Stretches may touch. Each keeps the limits by itself, so waste at the foot of one and the head of
  the next counts as two runs. With a cutoff of 1, `--min-length 2` and `--max-waste-run 1`, meters
  of grade 9, 0, 0 and 9 are all reported.
- Of selections with the same score, the one that covers the most core wins, then the one with the
  fewest stretches, and then the one whose last stretch ends shallower. If those end together, the
  stretches before them decide in the same way, and so on up the hole.
- The old method starts at the richest unused sample, and adds the richer neighbor while the cutoff
  and the waste limits hold. It then trims waste that the minimum length doesn't need from the ends.
  A stretch that's too short is dropped, and its core isn't used again. It trims the poorer end
  first, and of two equal samples it prefers the shallower.
- Under `--max-stretches`, the old method keeps the shallower of two stretches with equal scores.
  Its total and the differences are of just those that it keeps, and no line says what it gave up.

Reporting:
- A difference is shown even if the methods tie there, with a gain of 0.
- Parts follow their stretch in depth order, and one that's the whole stretch isn't shown. Only a
  table with a part has the column that says `including`.
- Spaces line up the grades' points, and no line ends in a space. Any other column of numbers is
  filled out with zeros to the same number of places.
