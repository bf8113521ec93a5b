// Cuts a sample where its hole passes from one bench to the next.
import ./survey { Depth, Metres, Sample }

// A hole's boundaries divide it into zones. Zone 0 is before the first boundary, zone 1 is between
// the first and the second, and so on to the zone that's past the last.
pub data Piece { zone: Size, from: Depth, to: Depth } where from < to

pub fn Piece.length(self) -> Metres { @to - @from }

// Returns the position of the piece's bench, or none if it's above or below them all.
pub fn Piece.bench(self, bench_count: Size) -> Size? {
  claim every i in 0..bench_count { (result == i) == (@zone == i + 1) }
  claim if result is some(i) { i < bench_count }

  if 1 <= @zone <= bench_count { @zone - 1 } else { none }
}

// How many millimetres of a sample lie between two distances along its hole.
pub spec fn overlap(sample: Sample, start: Metres, end: Metres) -> Int {
  max(min(sample.to.units, end.units) - max(sample.from.units, start.units), 0)
}

pub spec fn length_in_zone(pieces: [Piece], zone: Int) -> Int {
  pieces.sum(piece => if piece.zone == zone { piece.to.units - piece.from.units } else { 0 })
}

// Returns how far the sample has got by the end of a zone.
fn zone_end(sample: Sample, boundaries: [Metres], zone: Size) -> Depth {
  boundary = boundaries.get(zone) else return sample.to
  boundary.clamp(sample.from, sample.to)
}

// Returns the sample's pieces from the top down. Boundaries are distances along the hole.
pub fn cut(sample: Sample, boundaries: [Metres]) -> List<Piece> {
  require boundaries.is_sorted()

  // The pieces add up to the sample, and run from its start to its end with no gap or overlap.
  claim result.sum(piece => piece.length().units) == sample.to.units - sample.from.units
  claim result.size > 0
    and result[0].from == sample.from
    and result[result.size - 1].to == sample.to
  claim every i in 1..result.size { result[i - 1].to == result[i].from }

  // Each zone between two boundaries gets just the part of the sample that lies in it.
  claim every piece in result { piece.zone <= boundaries.size }
  claim every zone in 1..boundaries.size {
    length_in_zone(result, zone) == overlap(sample, boundaries[zone - 1], boundaries[zone])
  }

  // Every piece lies within the zone that it names, even above or below all the benches.
  claim every piece in result {
    (piece.zone == 0 or boundaries[piece.zone - 1] <= piece.from)
      and (piece.zone == boundaries.size or piece.to <= boundaries[piece.zone])
  }

  var pieces = List<Piece>(), from = sample.from
  for zone in 0..boundaries.size + 1 {
    invariant from == if zone == 0 { sample.from } else { zone_end(sample, boundaries, zone - 1) }
    invariant pieces.sum(piece => piece.length().units) == from.units - sample.from.units
    invariant if pieces.is_empty() {
      from == sample.from
    } else {
      pieces[0].from == sample.from and pieces[pieces.size - 1].to == from
    }

    invariant every done in 1..boundaries.size {
      length_in_zone(pieces, done)
        == if done < zone { overlap(sample, boundaries[done - 1], boundaries[done]) } else { 0 }
    }

    to = zone_end(sample, boundaries, zone)
    if from < to {
      pieces.push(Piece { zone, from, to })
      from = to
    }
  }

  pieces
}
