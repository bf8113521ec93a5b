# Reviews

## 2027-01-09, at b06f741
**No bug found.**

### What I tried, on the built program
- 150 random quarries, with 26,100 blocks, against my own calculation in exact fractions. They had
  slanted holes, collars on and inside a bench, lost core, gaps, shuffled rows, and steps from 1 to
  1,000,000. The blocks' grades, CaO, lengths and tonnes, the whole benches and `--list tonnes` all
  agreed, and no choice of multiples that adds up was nearer than `--round`'s.
- Odd numbers, names, headings and options, short and long rows, repeated rows, stray quotes, other
  encodings and line endings, empty and swapped files, and 100 km holes at a dip of 0.01°.
- Files through links and pipes, `--list pieces` read back as samples, a full disk, and six runs at once.
- In a copy, a Python module that prints, reorders its arguments, raises, returns NaN or quits.
- A million samples in 1, 100, 5,000 and 200,000 holes took 6 to 11 s. Five million blocks, far more
  than a quarry has, took 26 s and 5.4 GB.

### For the owner to decide
These follow from rules that README.md or NOTES.md gives, but each could mislead. The first three have
one bench from 100 to 90, upright holes 10 m deep with collars at 100, and `--density 2.5`.

1. **The rounded listing can overstate the saleable stone by more than a step.** Take lime, cement and
   aggregate holes of 424 m² each, and a waste hole and an unsampled one of 423 m² each. The saleable
   stone is 31,800 t. With `--round 1000` the report says 32,000, but `--list tonnes` has 11,000 for
   each of the three grades, or 33,000. Its ungraded stone is 10,000, where the report's is 11,000.
   This is NOTES.md's open question. It matters if a reserve statement takes figures from both.
2. **The rounded listing can show a move that didn't happen.** Take holes of 416 m² of lime, 404 m² of
   waste and 412 m² of cement, and one of 208 m² with 8 m of cement and 2 m lost. Lime is the same
   10,400 t by both averages, but with `--round 1000` it reads 11,000 old and 10,000 new. Should
   tonnes that are the same both ways have to read the same?
3. **A collar that's typed too low takes its stone out of the benches.** Take a lime hole and a waste
   hole of 100 m² each. The bench is 5,000 t of `waste`. With the waste hole's collar typed as 9.5,
   it's 2,500 t of `lime`, 100% sampled. The hole is named under `Holes in no bench`, but the exit code
   is 0. NOTES.md warns only of a collar that's too high. Should such a hole refuse a run that weighs
   the stone?

These are already settled or warned of, and behave as README.md says:
- A samples file that's cut off in its last number turns `A,0,10,44,2,34.5` from waste into aggregate,
  with no warning.
- A later hole that's drilled from a bench's floor, on the ground of an earlier one, doubles the tonnes
  below it if both are given that ground's area.
- The Python module is still the stand-in with made-up cut-offs, and the program's output doesn't say so.
- A bench below sea level that's named -10 is listed as `'-10`, though one named 110 is left alone.

## 2027-01-09, at 3734bcd
**No bug found.** This looked where the review above didn't.

### What I tried, on the built program
- 6,000 copies of the example with a few bytes damaged. None panicked, and in the 1,091 that were
  accepted, the listed samples matched what Python's own CSV reader finds.
- Exponents, decimal commas, `NA` and `-99` for lost core, invisible characters, and files joined end to end.
- The old averages of 12,000 blocks near a cut-off, against the module called directly. With the rows
  in order of depth, all agreed. For shuffled rows, see 3 below.
- The program moved, linked, and run with no environment, with closed streams, and beside another
  quarry_grades.py. It and its Python process were each killed mid-run, and printed no partial report.
- In a copy, rebuilding with a module that's slow, has other cut-offs or odd grades, or tries to read a file.
- 200 and 2,000 benches, a million samples with 60 other columns, and 16,384 columns. None took over 10 s.

### For the owner to decide
These follow from the rules as they stand, but each could mislead. All have one bench from 100 to 90,
and upright holes with collars at 100, 10 m deep unless it says otherwise. Tonnes are at `--density 2.5`.

1. **Losing a little more core can turn a whole bench from waste into lime.** Hole A, of 300 m², is
   `A,0,10,54,1,1`. Hole B, of 100 m², is shale: `B,0,7.5,5,2,60`, with the rest lost. The bench is
   `waste`, with a CaO of 41.75. End B's sample at 7.4, and the bench is `lime`, 54.00, and 75% sampled.
   B's block is then ungraded, so its measured shale has no part in the blend. Its 2,500 t do show as
   ungraded. Should a bench be graded when the samples that were left out would change its grade?
2. **A block can move though its two averages are equal.** With `A,0,5,45,1,15` and `A,5,10,45,1,15.01`,
   SiO2 averages exactly 15.005 both ways. The module rounds that to 15.00 and the program to 15.01, so
   the block is listed under `Saleable to waste`. A CaO of 41.98 and 42.01 moves it the other way.
   Should a move that comes only from rounding be marked?
3. **The old grade is for the samples in order of depth, whatever their order in the file.** The module
   adds floats, so order matters on an exact half. Take four 2.5 m samples with CaO 41.90, 41.90, 42.08
   and 42.10 from the top, MgO 1 and SiO2 5, and list the deepest first. Given them in that order, the
   module says 42.00, which is `aggregate`. The program shows 41.99 and `waste`, and so lists a move.
   Of those 12,000 blocks, all within 0.1% of the cut-off, 75 differed so when shuffled. Did her old
   runs take the rows in order of depth?
4. **Samples below or above all the benches are left out with no warning,** if their hole has any block.
   A 20 m hole with `A,0,10,54,1,1` and `A,10,20,5,2,60` gives a report with no sign of its lower half.
   So a benches file that has lost its first or last row isn't noticed, though `--list pieces` shows
   those samples with no bench. Should the report say how many metres are in no bench?
5. **With `--round`, a waste bench can read as all saleable.** Take `A,0,10,54,1,1` for 38 m² and
   `B,0,10,5,2,60` for 21.6 m², which is 950 t of lime and 540 t of waste. With `--round 1000` the row
   has 1,000 t, with 1,000 saleable and 0 waste, beside the grade `waste`. It takes a bench that's
   little more than one step.

When the real module goes in, it needs a `SALEABLE` set, which README.md doesn't say. Without one the
run fails plainly. But if it returns its averages under other names than the benches', as in capitals,
all the stone is ungraded by the old average, so nothing moves, and the exit code is 0.
