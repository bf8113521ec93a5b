// Weighs the upright column of stone that a hole stands for.
import ./survey { Bench, Density, Hole }

// Whole tonnes, so that they add up exactly. An Int couldn't hold the largest times an oxide.
pub type Tonnes = i128

// A tonne in the units of an area, a height and a density multiplied: 0.01 m², 1 mm and 0.01 t/m³.
const units_per_tonne = 10_000_000

// Whether this is area × height × density, to the nearest tonne, with halves up.
pub spec fn is_weight(tonnes: Tonnes, hole: Hole, bench: Bench, density: Density) -> Bool {
  area = hole.area else return false
  if hole.collar <= bench.floor { return tonnes == 0 }

  top = if hole.collar < bench.crest { hole.collar } else { bench.crest }
  exact = area.units * (top.units - bench.floor.units) * density.units
  -5_000_000 < tonnes * 10_000_000 - exact <= 5_000_000
}

// The hole's dip and depth make no difference, so it needn't reach the bench.
pub fn in_bench(hole: Hole, bench: Bench, density: Density) -> Tonnes {
  claim is_weight(result, hole, bench, density)
  claim result >= 0

  area = hole.area else panic("a run with a density reads every hole's area")
  height = max(min(bench.crest, hole.collar) - bench.floor, 0)
  (i128(area.units) * height.units * density.units + units_per_tonne / 2) / units_per_tonne
}
