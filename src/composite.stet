// Averages a hole's samples within each of its blocks, which geologists call a composite.
import ./cutting { overlap }
import ./slant
import ./survey { Assay, Benches, Content, Hole, Metres, Percent, Sample }
import ./tally { Tally, Quantity, true_total }

// The share of a block, or of a whole bench, that has to be sampled for it to be graded, in
// percent.
pub type MinSampled = Int where 1 <= it <= 100, "must be from 1 to 100"

// What was drilled and sampled in one block, which is one bench at one hole. Every length is
// measured along the hole.
pub data Composite {
  length: Metres,   // Down to the bench's floor, whether or not the hole goes that far.
  drilled: Metres,  // The part of that between the collar and the end of the hole.
  sampled: Metres,
  lost: Metres,
  average: Assay?,   // Of the measured core, however little there is.
  has_enough: Bool,  // Whether enough was sampled for the block to be graded.
} where average is not none or not has_enough

pub fn Composite.average_to_grade(self) -> Assay? {
  claim (result is not none) == @has_enough
  claim result is none or result == @average

  if @has_enough { @average } else { none }
}

// The length that was drilled, but has no row among the samples.
pub fn Composite.unlogged(self) -> Metres { @drilled - @sampled - @lost }

pub fn Composite.undrilled(self) -> Metres { @length - @drilled }

// This rounds down, so that a block that falls just short never seems to have enough.
pub fn Composite.percent_sampled(self) -> Int { @sampled.units * 100 / @length.units }

// Returns the length of the block whose crest is at `start` along its hole, and floor at `end`. The
// air above a collar isn't part of it, but a sliver of stone still counts as a quarter of its
// bench, so that it can't be graded on one short sample.
fn block_length(start: Metres, end: Metres) -> Metres {
  crossing = end - start
  if start < 0 < end { max(end, Metres.units(crossing.units.ceil_div(4))) } else { crossing }
}

fn is_enough(sampled: Metres, length: Metres, min_sampled: MinSampled) -> Bool {
  sampled > 0 and sampled * 100 >= length * min_sampled
}

// Rounds to the nearest hundredth of a percent, so that what's graded is what's shown.
fn mean(amount: Int, length: Metres) -> Content {
  Percent.units((2 * amount + length.units) / (2 * length.units))
}

fn average_of(tallied: Tally) -> Assay {
  Assay {
    cao: mean(tallied.cao, tallied.sampled),
    mgo: mean(tallied.mgo, tallied.sampled),
    sio2: mean(tallied.sio2, tallied.sampled),
  }
}

spec fn is_nearest(content: Content, amount: Int, length: Int) -> Bool {
  -length < 2 * (content.units * length - amount) <= length
}

// Under a collar that's inside the bench, it's the shortest length that covers both the way to the
// floor and a quarter of the bench.
spec fn is_block_length(length: Int, start: Int, end: Int) -> Bool {
  if start < 0 and 0 < end {
    length >= end
      and 4 * length >= end - start
      and (length == end or 4 * (length - 1) < end - start)
  } else {
    length == end - start
  }
}

// Whether this is the right composite for the part of a hole from `start` to `end`.
pub spec fn Composite.is_right(
  self,
  hole: Hole,
  start: Metres,
  end: Metres,
  min_sampled: Int,
) -> Bool {
  sampled = true_total(hole.samples, start, end, :sampled)

  is_block_length(@length.units, start.units, end.units)
    and @drilled.units == max(min(end.units, hole.depth.units) - max(start.units, 0), 0)
    and @sampled.units == sampled
    and @lost.units == true_total(hole.samples, start, end, :lost)
    and @has_enough == (sampled > 0 and 100 * sampled >= min_sampled * @length.units)
    and (@average is not none) == (sampled > 0)
    and if @average is some(average) {
      is_nearest(average.cao, true_total(hole.samples, start, end, :cao), sampled)
        and is_nearest(average.mgo, true_total(hole.samples, start, end, :mgo), sampled)
        and is_nearest(average.sio2, true_total(hole.samples, start, end, :sio2), sampled)
    }
}

fn from_tally(
  tallied: Tally,
  hole: Hole,
  start: Metres,
  end: Metres,
  min_sampled: MinSampled,
) -> Composite {
  proved require every quantity: Quantity {
    tallied.total(quantity) == true_total(hole.samples, start, end, quantity)
  }

  claim result.is_right(hole, start, end, min_sampled)

  length = block_length(start, end)
  Composite {
    length,
    drilled: max(min(end, hole.depth) - max(start, 0), 0),
    sampled: tallied.sampled,
    lost: tallied.lost,
    average: if tallied.sampled > 0 { average_of(tallied) } else { none },
    has_enough: is_enough(tallied.sampled, length, min_sampled),
  }
}

// Returns the composite of the hole's block in each bench.
pub fn by_bench(hole: Hole, benches: Benches, min_sampled: MinSampled) -> List<Composite> {
  spec levels = slant.boundaries(hole.collar, hole.dip, benches)
  claim result.size == benches.size
  claim every i, composite in result {
    composite.is_right(hole, levels[i], levels[i + 1], min_sampled)
  }

  boundaries = slant.boundaries(hole.collar, hole.dip, benches)
  var composites = List<Composite>()
  for i, tallied in tally.by_bench(hole.samples, boundaries) {
    composites.push(from_tally(tallied, hole, boundaries[i], boundaries[i + 1], min_sampled))
  }

  composites
}

// A block never shows more core than was drilled in it, nor more drilling than it has room for.
pub proof fn no_length_counts_twice(
  composite: Composite,
  hole: Hole,
  start: Metres,
  end: Metres,
  min_sampled: MinSampled,
) {
  require start <= end and composite.is_right(hole, start, end, min_sampled)

  claim composite.sampled.units + composite.lost.units <= composite.drilled.units
  claim composite.drilled <= composite.length

  samples_fit(hole.samples, hole.depth, start, end)
}

// However low its collar is, a graded block has the required share sampled, both of the stone
// that's below the collar and of a quarter of its bench.
pub proof fn no_grade_rests_on_too_little(
  composite: Composite,
  hole: Hole,
  start: Metres,
  end: Metres,
  min_sampled: MinSampled,
) {
  require composite.is_right(hole, start, end, min_sampled) and composite.has_enough

  spec sampled = true_total(hole.samples, start, end, :sampled)
  claim 100 * sampled >= min_sampled * (end.units - max(start.units, 0))
  claim 400 * sampled >= min_sampled * (end.units - start.units)
}

// The percentage that's shown beside a block never contradicts whether it was graded.
pub proof fn shown_share_agrees_with_grading(
  composite: Composite,
  hole: Hole,
  start: Metres,
  end: Metres,
  min_sampled: MinSampled,
) {
  require start < end and composite.is_right(hole, start, end, min_sampled)

  claim composite.has_enough == (composite.percent_sampled() >= min_sampled)
}

proof fn samples_fit(samples: [Sample], depth: Metres, start: Metres, end: Metres) {
  require every i in 1..samples.size { samples[i - 1].to <= samples[i].from }
  require if samples.last() is some(last) { last.to <= depth }

  claim true_total(samples, start, end, :sampled) + true_total(samples, start, end, :lost)
    <= max(min(end.units, depth.units) - max(start.units, 0), 0)

  if samples.last() is some(last) {
    samples_fit(samples[..samples.size - 1], last.from, start, end)
  }
}

spec fn is_between(assay: Assay, low: Assay, high: Assay) -> Bool {
  low.cao <= assay.cao <= high.cao
    and low.mgo <= assay.mgo <= high.mgo
    and low.sio2 <= assay.sio2 <= high.sio2
}

// However much core is missing, no oxide averages less or more than was measured in that block.
pub proof fn average_is_within_what_was_measured(
  composite: Composite,
  hole: Hole,
  start: Metres,
  end: Metres,
  min_sampled: MinSampled,
  low: Assay,
  high: Assay,
) {
  require composite.is_right(hole, start, end, min_sampled)
  require is_measured_between(hole.samples, start, end, low, high)

  claim if composite.average is some(average) { is_between(average, low, high) }

  totals_are_between(hole.samples, start, end, low, high)
}

spec fn is_measured_between(
  samples: [Sample],
  start: Metres,
  end: Metres,
  low: Assay,
  high: Assay,
) -> Bool {
  every sample in samples {
    if overlap(sample, start, end) > 0 and sample.assay is some(assay) {
      is_between(assay, low, high)
    }
  }
}

proof fn totals_are_between(
  samples: [Sample],
  start: Metres,
  end: Metres,
  low: Assay,
  high: Assay,
) {
  require is_measured_between(samples, start, end, low, high)

  spec length = true_total(samples, start, end, :sampled)
  claim low.cao.units * length <= true_total(samples, start, end, :cao) <= high.cao.units * length
  claim low.mgo.units * length <= true_total(samples, start, end, :mgo) <= high.mgo.units * length
  claim low.sio2.units * length
    <= true_total(samples, start, end, :sio2)
    <= high.sio2.units * length

  if samples.size > 0 {
    totals_are_between(samples[..samples.size - 1], start, end, low, high)
  }
}
