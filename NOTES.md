# Notes

## Open questions
None.

## Rules that must always hold
1. Every line of a file that isn't blank is its heading or one row, or the run is refused.
2. The pieces of a sample add up exactly to its original length. Each piece counts once, in the bench
   that it really lies in, however the hole slants, or else in the report's `Samples in no bench`.
3. A block's average weighs each sample by its length within that bench. Missing core never counts as
   a measured zero.
4. A block or a whole bench with less than the required share sampled is left ungraded, however good
   its few samples or graded blocks look. A block's length runs along the hole from the bench's crest
   to its floor. Where the collar is strictly between those, it runs from the collar to the floor, but
   is never less than a quarter of the whole, rounded up to a millimetre.
5. Both averages are graded by the old grading function, and every block that moves between saleable
   and waste is listed.
6. Every average that the older module returns goes to the bench that it names, or the run is refused.
7. Every hole has a block or is named as being in no bench, and never both.
8. Every tonne is counted exactly once. A bench's saleable, waste and ungraded tonnes add up to its
   tonnes, and so do its old tonnes and its new tonnes in `--list tonnes`. The report and that listing
   agree on its new saleable, waste and ungraded tonnes.
9. Ungraded stone is never counted as saleable or waste, and has no part in a blend that's shown.
   What was measured of it can take a whole bench's grade away, but never give it one. So
   `--min-sampled` can give a bench its grade or take it away, but never change it to another.
10. Rounding never changes a grade, an oxide or a sampled share. Rounded figures keep rule 8, and each
    is a multiple of the step that's less than one step from its true value. Unless it would break
    one of those, a row of `--list tonnes` whose true tonnes are the same both ways reads the same.

## Other rules
- A hole is straight. A dip of 0 or less is refused, even where a survey means -60 as downward.
- Benches must meet, with no gap or overlap.
- `Samples in no bench` takes in the samples of holes that are in no bench, but not a length that was
  drilled and has no row. It's left out when both figures are 0, and no listing warns of it.
- A block is shown if its hole enters the bench, or if the old average put a midpoint there. The old
  average takes every hole as vertical, so a slanted one may lose a grade for a bench it never reached.
- A hole of no depth is in no bench. `--list pieces` doesn't name the holes that are in no bench,
  though it lists their samples.
- A block that's ungraded either way isn't counted as moving between saleable and waste. It's listed
  under its own heading.
- The new average is rounded to 0.01%, halves up, before it's graded, so what's shown is what's
  graded. The sampled percentage is shown rounded down.
- A sample has all three oxides or none. One whose oxides are all 0 is refused, as it's likely to be
  lost core. A 0 in just one or two is a measurement.
- Core that was partly recovered needs two rows, one for the part that was lost.
- Overlapping samples, a sample past the end of its hole, an unknown hole, a repeated name and a
  number with too many decimal places are refused. One mistake refuses the whole run.
- Depths and elevations must be within 100 km.
- Rows may come in any order, and headings in any order and case. Other columns and blank rows are
  ignored. A row is blank if all its cells are, however many it has. Two columns may share a heading
  only if it isn't one that's read.
- A CR by itself in a cell counts as a line break.
- The names of holes are matched exactly, apart from spaces around them.
- In a listing, a name that a spreadsheet would run or change as a number, such as =A or 007, gets a '
  before it. A plain number such as 110 doesn't.
- With `--density`, a missing or wrong area is refused whatever is printed, even by `--list pieces`.
- A hole that's in no bench still stands for its column of stone. So a collar that's typed too high
  adds ungraded tonnes to every bench below it.
- A block that weighs under half a tonne is counted and listed with 0 tonnes.
- Sampled tonnes are rounded up block by block, so a bench whose stone is all in graded blocks is
  graded too, if it has any tonnes. Blocks of only a few tonnes can make it look better sampled.
- A bench is in doubt whenever its two blends' grades differ, even if the second is the better one or
  both are saleable. A millimetre of core is enough to bring a block into the second.
- `--list tonnes` orders the grades by their characters' codes, so capitals come first.
- With `--round`, of two figures that lost the same, the one that's printed later goes up first. So
  in the report, ungraded goes up before waste, and waste before saleable.
