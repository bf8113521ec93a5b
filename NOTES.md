# Notes

## Open questions
- **The older Python module wasn't supplied.** legacy/quarry_grades.py is written from the spec's
  description of it, and its grades and cut-offs are made up. Put the geologist's own in its place
  before anyone acts on a report.
- **What is a block?** Here it's one bench at one drill hole. Holes aren't pooled, since nothing
  says which stone they share.
- **How little is too little?** Here it's under 75% of the length that the hole would need to cross
  the whole bench. `--min-sampled` changes that.
- **Should a bench that starts below its crest be graded on what's there?** Here the part above the
  hole's collar counts as not drilled, so a sliver of stone can't be graded on one short sample.
  The price is that a thin top bench may be left ungraded.

## Rules that must always hold
1. The pieces of a sample add up exactly to its original length.
2. Each piece counts in the bench that it really lies in, however the hole slants, and no length
   counts twice.
3. A block's average weighs each sample by its length within that bench.
4. Missing core never counts as a measured zero.
5. A bench with too little sampled length is left ungraded, however good its few samples look.
6. Both averages are graded by the old grading function, and every block that moves between
   saleable and waste is listed.
