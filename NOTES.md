# Notes

## Open questions
None.

## Rules that must always hold
1. Every line of a file that isn't blank is its heading or one row, or the run is refused.
2. The pieces of a sample add up exactly to its original length. Each piece counts once, in the bench
   that it really lies in, however the hole slants, or else in the report's `Samples in no bench`.
3. A block's average weighs each sample by its length within that bench. Missing core never counts as
   a measured zero.
4. A block or a whole bench with less than the required share sampled is left ungraded, however good
   its few samples or graded blocks look. A block's length runs along the hole from the bench's crest
   to its floor. Where the collar is strictly between those, it runs from the collar to the floor, but
   is never less than a quarter of the whole, rounded up to a millimetre.
5. Both averages are graded by the old grading function, and every block that moves between saleable
   and waste is listed.
6. Every average that the older module returns goes to the bench that it names, or the run is refused.
7. Every hole has a block or is named as being in no bench, and never both.
8. Every tonne is counted exactly once. A bench's saleable, waste and ungraded tonnes add up to its
   tonnes, and so do its old tonnes and its new tonnes in `--list tonnes`. The report and that listing
   agree on its new saleable, waste and ungraded tonnes.
9. Ungraded stone is never counted as saleable or waste, and has no part in a blend that's shown.
   What was measured of it can take a whole bench's grade away, but never give it one. So
   `--min-sampled` can give a bench its grade or take it away, but never change it to another.
10. Rounding never changes a grade, an oxide or a sampled share. Rounded figures keep rule 8, and each
    is a multiple of the step that's less than one step from its true value. Unless it would break
    one of those, a row of `--list tonnes` whose true tonnes are the same both ways reads the same.

## Other rules
### Reading
- A hole is straight. A dip of 0 or less is refused, even where a survey means -60 as downward.
- There must be a bench, and benches must meet, with no gap or overlap.
- A sample has all three oxides or none, so core that was partly recovered needs two rows. One whose
  oxides are all 0 is refused, as it's likely to be lost core. A 0 in just one or two is a measurement.
- A sample whose oxides add up to more than 101.00% is refused. The extra 1% allows for the
  laboratory's error.
- Overlapping samples, a sample past the end of its hole, a bench or a sample whose ends aren't in
  order, an unknown hole, a repeated name and a number with too many decimal places are refused. The
  message names the line if the mistake is in one row.
- Depths and elevations must be within 100 km.
- An area is above 0 and at most 1,000,000, with up to two decimal places. With `--density`, a missing
  or wrong one is refused whatever is printed, even by `--list pieces`. Without it, none is read.
- Rows may come in any order, and headings in any order and case. Other columns and blank rows are
  ignored. A row is blank if all its cells are, however many it has. Two columns may share a heading
  only if it isn't one that's read.
- A cell that holds a line break, or a CR by itself, is refused in any column or heading, since two
  ditto marks (") would otherwise swallow the rows between them. A cell may be quoted within its line.
- The names of holes are matched exactly, apart from spaces around them.

### Blocks
- A block is shown if its hole enters the bench, or if the old average put a midpoint there. The old
  average takes every hole as vertical, so a slanted one may lose a grade for a bench it never reached.
- A bench's boundaries along a hole are rounded to the nearest millimetre. The part of a block's length
  that rule 4 counts beyond what was drilled is undrilled.
- A block that's ungraded either way isn't counted as moving between saleable and waste. It's listed
  under its own heading.
- A new average or a blend is rounded to 0.01%, halves up, before it's graded, so what's shown is
  what's graded. A sampled percentage is shown rounded down.
- The old grade is for the module's average exactly as it returned it, though that's shown to two
  places. So if the module doesn't round, an old CaO of 41.9967 reads `waste` and 42.00.
- `Samples in no bench` is measured along the holes. It takes in lost core and the samples of holes that
  are in no bench, but not a length that was drilled and has no row. It's left out when both figures
  are 0.
- A hole that has no block, such as one of no depth, is named at the end of the report, in its file's
  order. `--list blocks` and `--list tonnes` name it on standard error, and the exit code is still 0.
- `--list pieces` doesn't call the module, and lists the samples of a hole in no bench without a warning.
- In a listing, a name that a spreadsheet would run or change as a number, such as =A or 007, gets a '
  before it. A plain number such as 110 doesn't.

### Tonnes and whole benches
- A hole's height in a bench is vertical, whatever the dip, from the floor up to the crest or the collar,
  whichever is lower. Half a tonne rounds up, and a lighter block is counted and listed with 0 tonnes.
- Where a hole has no block, as when it stops short or is in no bench at all, its stone is ungraded both
  ways. It's under none of the report's seven headings, so those may add up to less than the benches.
- A graded block's sampled tonnes are its tonnes × sampled length ÷ length, rounded up, and other stone
  has none. A bench is graded only if it has tonnes, and its sampled tonnes reach the required share of
  them. Blocks of only a few tonnes can make it look better sampled.
- The second blend is never shown. A millimetre of core brings a block into it, at its full tonnes. A
  bench is in doubt even if the second grade is the better one, or both are saleable.
- A bench in doubt shows no oxides, but keeps its tonnes and its sampled share. Such benches are named
  from the top, with both grades, just after the whole benches.
- `--list tonnes` blends each grade's blocks even where the whole bench is ungraded. It leaves out a
  grade that has no tonnes either way, and orders the rest by their characters' codes, so capitals come
  first. Ungraded is last.

### Rounding
- A bench's own tonnes go to the nearest multiple, with halves up, and its saleable, waste and ungraded
  tonnes share that out. The blocks' tonnes, and the report's sums of them, aren't rounded.
- To share out, each figure is rounded down, and then those that lost the most go up a step until they
  add up. Of two that lost the same, the one that's printed later goes up first.
- In the new tonnes of `--list tonnes`, the saleable grades share out the report's `Saleable`, and the
  other grades share out its `Waste`. A row that now reads 0 both ways is still listed.
- A row whose true tonnes are the same both ways shows its new figure as its old one too, and the other
  rows' old tonnes share out the rest of the bench. If they can't, all the old tonnes share out the whole.
