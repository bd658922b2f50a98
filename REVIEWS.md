# Reviews

## 2027-01-07, at 69ef383
**No bug found.**

### What was tried, on the built program
- 19,200 random holes of up to 9 samples, with gaps, many ties, shuffled rows and random mixes of the
  limits, `--including` and `--grade-places`. Every word of each report, and the places of each grade,
  matched a new model that searches every selection with exact fractions.
- The smallest and largest numbers, `-0`, exponents, and wrong or oddly written option values.
- Byte-order marks, CR and CRLF, control characters, text that isn't UTF-8, holes named `from` and
  `NA`, repeated rows, two tables joined, and a file cut short.
- Links, pipes, the report fed back in, closed or full outputs, and a stray csv.py in the folder.
- Ten shapes of table meant to slow either method, at 50,000 and 200,000 rows. Time grew in step with
  size, to 7 s at most. A million samples with 100 stretches, parts and 9 places took 27 s.

### For the owner to decide
Each follows NOTES.md, but could hurt a user. Rows are `hole,from,to,grade`, and the cutoff is 1
unless it's given. The first matters most.

1. **The zeros that fill out a column look like measured digits.** With `A,0,1,2.696` and
   `A,2,3,0.27`, `--cutoff 0.25 --grade-places 1` prints `2.60` and `0.27`. A reader takes 2.60 for
   the grade to two places, which is 2.69, and the ticket's example is `2.6`. With no places it prints
   `2.00`. Nothing in the run says so, and these figures are for publishing. Should such a grade be
   left unfilled, or the options be refused? This belongs with the open question in NOTES.md.
2. **Two projects' holes of the same name are one hole.** With a `project` column in front,
   `North,DH1,0,1,5` and `South,DH1,1,2,5` give one stretch from 0 to 2, with no note. Where their
   depths are equal, the later row is left out as a repeat, with a note. Any other overlap is refused.
3. **A slip in a hole's name splits the hole, with no note.** `DH1` and `dh1` are two holes. Should
   names that differ only in case be noted?
4. **Touching stretches can hold more waste between them than the limits allow in one.** Meters of
   grade 9, 0, 0 and 9, with `--min-length 2 --max-waste-run 1`, give 0 to 2 and 2 to 4. That reads
   as 4 m of unbroken ore, and has a 2 m run of waste. `--max-waste 1` does the same.
5. **A loose heading can be another assay.** With the columns `Au (g/t)`, `Au(-)` and `Au(+)`,
   `--grade Au` reads `Au(-)`, a screen assay's fine fraction. The run doesn't say which it read.

These were settled or are warned of in README.md. They still lose metal, each with a note and exit
code 0:
- Ditto marks in a remark column, as in `A,1,2,3,"` and then `A,2,3,50,"`, lose the 50.
- `-0.01` is missing core, so meters of 9, -0.01 and 9 give no stretch with `--min-length 3`.
- For one core, `>10` and then `<0.01` count as 0. `>10`, `10` and `85.2` count as 10.

## 2027-01-07, at 900a02c
**No bug found.** This review looked where the one above didn't.

### What was tried, on the built program
- 7,200 longer holes, of 10 to 69 samples, with depths and grades from a billionth to hundreds of
  millions, and random mixes of the limits and options. Every word and figure matched a new exact
  model of both methods, ties and parts included.
- The same tables through builds of c69ea79 and bb2a93a. Without the newer options, each report and
  its notes were the same byte for byte, as the last two tickets require.
- 5,000 damaged copies of the example table. Each gave a report, or one line and exit code 1.
- Wide exports of 320 MB and 1.15 GB (25 s and 40 s, with 2.2 GB of memory for the larger), 300,000
  holes of one sample (12 s), and 1.2 million notes (28 s).
- A reader that waits 70 s, a nonblocking pipe, a terminal, suspending and resuming, 16 runs at once,
  and the table replaced during a run. Each report was whole.
- Signals, odd file names, an empty or misleading environment, and the program moved or linked.
  Killing its Python process, or limiting files to 100 KB, ends it in a panic with exit code 101,
  which README.md doesn't list, and no report. Neither comes from the input, so they aren't counted.

### For the owner to decide
None breaks a rule as NOTES.md explains it, but each could hurt a user, and exits with 0. Rows are
`hole,from,to,grade`, and the cutoff is 1. The numbers go on from the list above, and the first
matters most.

6. **A gap of a millimeter can lose a whole intercept, with no note.** `A,0,1,9`, `A,1,2,9` and
   `A,2.001,3,9`, with `--min-length 2.5`, give `0 stretches`. With 2 for 2.001 they give 3 m at 9. A
   typing slip or depths rounded from feet can do this. The same slip the other way is an overlap,
   which is refused with its line. Should small gaps be noted?
7. **A standard that has depths can be reported as ore.** With a `type` column at the end,
   `A,0,1,8.5,STANDARD` and then `A,0,1,0.02,CORE` give 1 m at 8.5. The one note says that the core's
   row repeats the other, and gives neither grade. Should a repeat's note give both?
8. **A re-assay in a column of its own is ignored.** With the columns `Au` and `Au_grav`,
   `A,0,1,>10,85.2` and `--grade Au` give a grade of `10.000`. There's the usual note, but nothing in
   the report marks that grade as a lower bound. It's the harm of rule 9, in another layout.
9. **An invisible character makes two holes that look the same, with no note.** A byte-order mark is
   only dropped from the top of the file, so appending a batch of rows can leave one before a name.
   Three meters of 9 in `DH1`, with one before the second row, give `Hole DH1` twice, and no stretch
   with `--min-length 3`. A repeated row with one is reported twice. This belongs with 3.
10. **A usual heading wins over the column that really names the holes, with no note.** With
    `Hole No,dhid,from,to,grade` and no `--hole`, `A,7,0,1,5` and `B,7,1,2,5` give one stretch in
    `Hole 7`. Rule 8 is only applied where no usual heading is found. This belongs with 2.
11. **The cap can hide a hole's richest sample, and no line says so.** `A,0,5,7`, `A,5,15,2` and
    `A,15,15.1,100`, with `--max-stretches 1 --including 5`, show 5 m at 7 as the only part, and not
    0.1 m at 100. The `Without --max-stretches` line is for stretches alone.
12. **Of a repeated option, the last wins without a word.** `--grade Au --grade Ag` reports silver
    alone, and the report names neither its column nor its cutoff. Should that be a wrong option?
