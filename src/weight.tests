import ./fixtures { hole_of }
import ./survey { Depth, Dip, Elevation }

const upper = Bench { name: "upper", crest: 100, floor: 90 }

fn weighed(hole: Hole, area: Area, density: Density, bench: Bench) -> Tonnes {
  weighing = Weighing { density, areas: Map.of_pairs([(hole.name, area)]) }
  weighing.tonnes(hole.name, height_in(hole, bench))
}

fn tonnes_under(collar: Elevation, area: Area, density: Density, bench: Bench = upper) -> Tonnes {
  weighed(Hole { ..hole_of([]), collar }, area, density, bench)
}

test "the height runs from the floor to the crest or the collar, and is never below 0" {
  expect tonnes_under(1200, 400, 2.5) == 10_000 and tonnes_under(100, 400, 2.5) == 10_000
  expect tonnes_under(99.999, 400, 2.5) == 9999 and tonnes_under(90.001, 400, 2.5) == 1
  expect tonnes_under(90, 400, 2.5) == 0 and tonnes_under(-90, 400, 2.5) == 0
}

test "half a tonne rounds up" {
  expect tonnes_under(91, 1, 2.5) == 3 and tonnes_under(90.999, 1, 2.5) == 2
  expect tonnes_under(100, 0.05, 1) == 1 and tonnes_under(100, 0.04, 1) == 0
}

test "a hole's dip and depth don't change its tonnes" (dip: Dip, depth: Depth) {
  expect weighed(hole_of([], dip, depth), 12.25, 2.5, upper) == 306
}

test "the largest column that the files allow can be weighed" {
  tallest = Bench { name: "all", crest: 100_000, floor: -100_000 }
  expect tonnes_under(100_000, 1_000_000, 5, tallest) == 1_000_000_000_000
}
