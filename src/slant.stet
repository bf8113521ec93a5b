// Finds how far along a straight, slanted hole each bench begins and ends.
import ./survey { Benches, Dip, Elevation, Metres }

const billion = 1_000_000_000

// How far a hole descends for each unit of its length, in billionths.
type Sine = Int where 0 < it <= billion

// This is the only use of floats. Everything that follows from it is in whole numbers.
fn sine_of(dip: Dip) -> Sine {
  sine = (F64(dip).to_radians().sin() * F64(billion)).round()
  sine.to_int(1, billion) else panic("a dip is above 0 and at most 90 degrees")
}

// Returns the distance along a hole to a level, which is negative if that's above the collar.
fn distance_to(level: Elevation, collar: Elevation, sine: Sine) -> Metres {
  // It's the drop divided by the sine, to the nearest millimetre.
  claim -sine < 2 * (result.units * sine - (collar.units - level.units) * billion) <= sine

  drop = collar - level
  Metres.units((2 * drop.units * billion + sine).floor_div(2 * sine))
}

// Returns the distance along a hole to the top bench's crest, and then to each bench's floor.
// Neighbouring benches share one rounded boundary, so rounding can't lose or repeat any length.
pub fn boundaries(collar: Elevation, dip: Dip, benches: Benches) -> List<Metres> {
  claim result.size == benches.size + 1 and result.is_sorted()

  // However thin a bench is, rounding leaves it some length.
  claim every i in 0..benches.size { result[i] < result[i + 1] }

  // Nor does it move a level onto the collar, so the signs tell which bench the collar is inside.
  claim every i, bench in benches {
    (result[i] < 0 < result[i + 1]) == (bench.floor < collar < bench.crest)
  }

  claim every i, bench in benches {
    result[i] == distance_to(bench.crest, collar, sine_of(dip))
      and result[i + 1] == distance_to(bench.floor, collar, sine_of(dip))
  }

  sine = sine_of(dip)
  levels = [benches[0].crest] + benches.map(bench => bench.floor)
  levels.map(level => distance_to(level, collar, sine))
}
