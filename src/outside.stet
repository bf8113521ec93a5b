// Measures the samples that lie above or below all the benches, and so count in no block.
import ./cutting { overlap }
import ./slant
import ./survey { Benches, Hole, Metres, Sample }

// These are along the holes, and include lost core.
pub data Outside { above: Metres, below: Metres }

fn length_between(samples: [Sample], start: Metres, end: Metres) -> Metres {
  claim result.units == samples.sum(sample => overlap(sample, start, end))

  samples.sum(sample => max(min(sample.to, end) - max(sample.from, start), 0))
}

fn of_hole(hole: Hole, benches: Benches) -> Outside {
  // Whatever isn't between the top bench's crest and the bottom one's floor is above or below them.
  spec levels = slant.boundaries(hole.collar, hole.dip, benches)
  claim result.above.units == hole.samples.sum(sample => overlap(sample, 0, levels[0]))
  claim result.above.units
      + hole.samples.sum(sample => overlap(sample, levels[0], levels[benches.size]))
      + result.below.units
    == hole.samples.sum(sample => sample.to.units - sample.from.units)

  boundaries = slant.boundaries(hole.collar, hole.dip, benches)
  Outside {
    above: length_between(hole.samples, 0, boundaries[0]),
    below: length_between(hole.samples, boundaries[benches.size], hole.depth),
  }
}

// Every hole counts, whether or not it has a block.
pub fn of_holes(holes: [Hole], benches: Benches) -> Outside {
  spec each_hole = holes.map(hole => of_hole(hole, benches))
  claim result.above.units == each_hole.sum(part => part.above.units)
  claim result.below.units == each_hole.sum(part => part.below.units)

  parts = holes.map(hole => of_hole(hole, benches))
  Outside { above: parts.sum(part => part.above), below: parts.sum(part => part.below) }
}
