# Reviews

## 2027-01-07, at 69ef383
**No bug found.**

### What was tried, on the built program
- 19,200 random holes of up to 9 samples, with gaps, many ties, shuffled rows and random mixes of the
  limits, `--including` and `--grade-places`. Every word of each report, and the places of each grade,
  matched a new model that searches every selection with exact fractions.
- The smallest and largest numbers, `-0`, exponents, and wrong or oddly written option values.
- Byte-order marks, CR and CRLF, control characters, text that isn't UTF-8, holes named `from` and
  `NA`, repeated rows, two tables joined, and a file cut short.
- Links, pipes, the report fed back in, closed or full outputs, and a stray csv.py in the folder.
- Ten shapes of table meant to slow either method, at 50,000 and 200,000 rows. Time grew in step with
  size, to 7 s at most. A million samples with 100 stretches, parts and 9 places took 27 s.

### For the owner to decide
Each follows NOTES.md, but could hurt a user. Rows are `hole,from,to,grade`, and the cutoff is 1
unless it's given. The first matters most.

1. **The zeros that fill out a column look like measured digits.** With `A,0,1,2.696` and
   `A,2,3,0.27`, `--cutoff 0.25 --grade-places 1` prints `2.60` and `0.27`. A reader takes 2.60 for
   the grade to two places, which is 2.69, and the ticket's example is `2.6`. With no places it prints
   `2.00`. Nothing in the run says so, and these figures are for publishing. Should such a grade be
   left unfilled, or the options be refused? This belongs with the open question in NOTES.md.
2. **Two projects' holes of the same name are one hole.** With a `project` column in front,
   `North,DH1,0,1,5` and `South,DH1,1,2,5` give one stretch from 0 to 2, with no note. Where their
   depths are equal, the later row is left out as a repeat, with a note. Any other overlap is refused.
3. **A slip in a hole's name splits the hole, with no note.** `DH1` and `dh1` are two holes. Should
   names that differ only in case be noted?
4. **Touching stretches can hold more waste between them than the limits allow in one.** Meters of
   grade 9, 0, 0 and 9, with `--min-length 2 --max-waste-run 1`, give 0 to 2 and 2 to 4. That reads
   as 4 m of unbroken ore, and has a 2 m run of waste. `--max-waste 1` does the same.
5. **A loose heading can be another assay.** With the columns `Au (g/t)`, `Au(-)` and `Au(+)`,
   `--grade Au` reads `Au(-)`, a screen assay's fine fraction. The run doesn't say which it read.

These were settled or are warned of in README.md. They still lose metal, each with a note and exit
code 0:
- Ditto marks in a remark column, as in `A,1,2,3,"` and then `A,2,3,50,"`, lose the 50.
- `-0.01` is missing core, so meters of 9, -0.01 and 9 give no stretch with `--min-length 3`.
- For one core, `>10` and then `<0.01` count as 0. `>10`, `10` and `85.2` count as 10.
