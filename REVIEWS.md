# Reviews

## 2027-01-09, at b06f741
**No bug found.**

### What I tried, on the built program
- 150 random quarries, with 26,100 blocks, against my own calculation in exact fractions. They had
  slanted holes, collars on and inside a bench, lost core, gaps, shuffled rows, and steps from 1 to
  1,000,000. The blocks' grades, CaO, lengths and tonnes, the whole benches and `--list tonnes` all
  agreed, and no choice of multiples that adds up was nearer than `--round`'s.
- Odd numbers, names, headings and options, short and long rows, repeated rows, stray quotes, other
  encodings and line endings, empty and swapped files, and 100 km holes at a dip of 0.01°.
- Files through links and pipes, `--list pieces` read back as samples, a full disk, and six runs at once.
- In a copy, a Python module that prints, reorders its arguments, raises, returns NaN or quits.
- A million samples in 1, 100, 5,000 and 200,000 holes took 6 to 11 s. Five million blocks, far more
  than a quarry has, took 26 s and 5.4 GB.

### For the owner to decide
These follow from rules that README.md or NOTES.md gives, but each could mislead. The first three have
one bench from 100 to 90, upright holes 10 m deep with collars at 100, and `--density 2.5`.

1. **The rounded listing can overstate the saleable stone by more than a step.** Take lime, cement and
   aggregate holes of 424 m² each, and a waste hole and an unsampled one of 423 m² each. The saleable
   stone is 31,800 t. With `--round 1000` the report says 32,000, but `--list tonnes` has 11,000 for
   each of the three grades, or 33,000. Its ungraded stone is 10,000, where the report's is 11,000.
   This is NOTES.md's open question. It matters if a reserve statement takes figures from both.
2. **The rounded listing can show a move that didn't happen.** Take holes of 416 m² of lime, 404 m² of
   waste and 412 m² of cement, and one of 208 m² with 8 m of cement and 2 m lost. Lime is the same
   10,400 t by both averages, but with `--round 1000` it reads 11,000 old and 10,000 new. Should
   tonnes that are the same both ways have to read the same?
3. **A collar that's typed too low takes its stone out of the benches.** Take a lime hole and a waste
   hole of 100 m² each. The bench is 5,000 t of `waste`. With the waste hole's collar typed as 9.5,
   it's 2,500 t of `lime`, 100% sampled. The hole is named under `Holes in no bench`, but the exit code
   is 0. NOTES.md warns only of a collar that's too high. Should such a hole refuse a run that weighs
   the stone?

These are already settled or warned of, and behave as README.md says:
- A samples file that's cut off in its last number turns `A,0,10,44,2,34.5` from waste into aggregate,
  with no warning.
- A later hole that's drilled from a bench's floor, on the ground of an earlier one, doubles the tonnes
  below it if both are given that ground's area.
- The Python module is still the stand-in with made-up cut-offs, and the program's output doesn't say so.
- A bench below sea level that's named -10 is listed as `'-10`, though one named 110 is left alone.
