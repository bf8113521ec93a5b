// Weighs the upright column of stone that a hole stands for.
import ./survey { Area, Bench, Density, Hole, Metres }

// Whole tonnes, so that they add up exactly. An Int couldn't hold the largest times an oxide.
pub type Tonnes = i128

// A tonne in the units of an area, a height and a density multiplied: 0.01 m², 1 mm and 0.01 t/m³.
const units_per_tonne = 10_000_000

// A run is weighed just when it has one of these. The areas are by their holes' names.
pub data Weighing { density: Density, areas: Map<Text, Area> }

// In millimetres, from the floor up to the crest or the collar, whichever is lower.
pub spec fn true_height(hole: Hole, bench: Bench) -> Int {
  if hole.collar <= bench.floor { return 0 }

  top = if hole.collar < bench.crest { hole.collar } else { bench.crest }
  top.units - bench.floor.units
}

// The hole's dip and depth make no difference, so it needn't reach the bench.
pub fn height_in(hole: Hole, bench: Bench) -> Metres {
  claim result.units == true_height(hole, bench)

  max(min(bench.crest, hole.collar) - bench.floor, 0)
}

// Whether this is the hole's area × the height × the density, to the nearest tonne, with halves up.
pub spec fn Weighing.is_weight(self, tonnes: Tonnes, hole: Str, millimetres: Int) -> Bool {
  area = @areas.get(hole) else return false
  -5_000_000 < tonnes * 10_000_000 - area.units * millimetres * @density.units <= 5_000_000
}

// Returns the tonnes of this height of a hole's column.
pub fn Weighing.tonnes(self, hole: Str, height: Metres) -> Tonnes {
  require @areas.has(hole) and height >= 0

  claim @is_weight(result, hole, height.units)
  claim result >= 0

  (i128(@areas[hole].units) * height.units * @density.units + units_per_tonne / 2) / units_per_tonne
}
