# Notes

## Open questions
- **Should a stretch cost something?** The spec asks for "a few stretches", but scores only the
  metal above cutoff. So the best selection leaves out any waste that it can, and only
  `--min-length` keeps the stretches few. A charge for each stretch would join more of them, but the
  score could then fall below the old selection's, so there is none.
- **Which waste limits?** The spec names none. There are the two usual ones: the total length of
  waste in a stretch, and the length of one unbroken run of it.
- **May two stretches touch?** They may, since they don't overlap. Each keeps the limits by itself,
  so waste at the foot of one and the head of the next counts as two runs.

## Rules that must always hold
1. No piece of core is reported twice: stretches never overlap.
2. A stretch is made of whole samples, and never bridges missing core.
3. Every stretch meets the cutoff when it's recomputed exactly from its samples.
4. Every stretch is at least the minimum length, and keeps both waste limits.
5. No selection under the same limits has more metal above cutoff, so the score is never below the
   old selection's.
6. A reported grade is never higher than the true one, and never reads as below the cutoff.
7. No sample is dropped or changed without a word.
