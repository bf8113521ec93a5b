// Adds up the pieces of a hole's samples within each bench.
import ./cutting { length_in_zone, overlap }
import ./survey { Assay, Metres, Sample }

pub data Tally {
  sampled: Metres = 0,
  lost: Metres = 0,

  // Each piece's millimetres times its hundredths of a percent, added up.
  cao: Int = 0,
  mgo: Int = 0,
  sio2: Int = 0,
}

fn Tally.add(edit self, length: Metres, assay: Assay?) {
  if assay is some(measured) {
    @sampled += length
    @cao += length.units * measured.cao.units
    @mgo += length.units * measured.mgo.units
    @sio2 += length.units * measured.sio2.units
  } else {
    @lost += length
  }
}

// What a tally adds up. The claims use these to speak of all five totals at once.
pub type Quantity = sampled | lost | cao | mgo | sio2

pub spec fn Tally.total(self, quantity: Quantity) -> Int {
  match quantity {
    :sampled => @sampled.units
    :lost => @lost.units
    :cao => @cao
    :mgo => @mgo
    :sio2 => @sio2
  }
}

// What one millimetre of a sample should add to a total. Lost core adds only to the lost length.
pub spec fn per_millimetre(sample: Sample, quantity: Quantity) -> Int {
  assay = sample.assay else return if quantity == :lost { 1 } else { 0 }
  match quantity {
    :sampled => 1
    :lost => 0
    :cao => assay.cao.units
    :mgo => assay.mgo.units
    :sio2 => assay.sio2.units
  }
}

// What a total should be for the part of a hole from `start` to `end`.
pub spec fn true_total(samples: [Sample], start: Metres, end: Metres, quantity: Quantity) -> Int {
  samples.sum(sample => overlap(sample, start, end) * per_millimetre(sample, quantity))
}

// Returns a tally for each bench. Bench i lies between boundaries i and i + 1.
pub fn by_bench(samples: [Sample], boundaries: [Metres]) -> List<Tally> {
  require boundaries.size > 0 and boundaries.is_sorted()

  claim result.size == boundaries.size - 1
  claim every i, tally in result {
    every quantity: Quantity {
      tally.total(quantity) == true_total(samples, boundaries[i], boundaries[i + 1], quantity)
    }
  }

  var tallies = List.filled(boundaries.size - 1, Tally {})
  for at, sample in samples {
    invariant every i, tally in tallies {
      every quantity: Quantity {
        tally.total(quantity)
          == true_total(samples[..at], boundaries[i], boundaries[i + 1], quantity)
      }
    }

    add_sample(edit tallies, sample, boundaries)
  }

  tallies
}

fn add_sample(edit tallies: [Tally], sample: Sample, boundaries: [Metres]) {
  require boundaries.size == tallies.size + 1 and boundaries.is_sorted()

  claim every i, tally in tallies {
    every quantity: Quantity {
      tally.total(quantity)
        == (old tallies)[i].total(quantity)
          + overlap(sample, boundaries[i], boundaries[i + 1]) * per_millimetre(sample, quantity)
    }
  }

  pieces = cutting.cut(sample, boundaries)
  for at, piece in pieces {
    invariant every i, tally in tallies {
      every quantity: Quantity {
        tally.total(quantity)
          == (old tallies)[i].total(quantity)
            + length_in_zone(pieces[..at], i + 1) * per_millimetre(sample, quantity)
      }
    }

    if piece.bench(tallies.size) is some(bench) { tallies[bench].add(piece.length(), sample.assay) }
  }
}
