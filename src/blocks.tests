import ./fixtures { grade_of, hole_of, limestone, sample, shale, two_benches }
import ./survey { Assay, Metres, Percent, Sample }

fn changes(hole: Hole) -> List<Change> {
  of_holes([hole], two_benches, 75).map(block => block.change())
}

test "lost core no longer turns good stone into waste" {
  hole = hole_of([sample(0, 9, limestone), sample(9, 10, none), sample(10, 20, limestone)])
  expect changes(hole) == [:waste_to_saleable, :unchanged]
}

test "short good samples no longer hide a long bad one" {
  short = List.filled_by(5, i => sample(Metres(i), Metres(i + 1), limestone))
  hole = hole_of(short + [sample(5, 12, shale)], depth: 12)
  expect changes(hole) == [:saleable_to_waste, :never_graded]
}

test "a move between saleable grades is told apart from a move to waste" {
  hole =
    hole_of([sample(0, 0.1, Assay { ..limestone, sio2: 9 }), sample(0.1, 10, limestone)], depth: 10)
  [block] = of_holes([hole], two_benches, 75) else panic("the hole has one block")
  expect block.by_midpoint?.grade.name == "cement" and block.by_length?.grade.name == "lime"
  expect block.change() == :regraded
}

test "a few perfect samples don't grade a block" {
  expect changes(hole_of([sample(0, 1, limestone), sample(11, 12, limestone)]))
    == [:now_ungraded, :now_ungraded]
}

test "a block with no midpoint in it is now graded" {
  expect changes(hole_of([sample(0, 19, limestone)])) == [:unchanged, :newly_graded]
}

test "a block that a slanted hole never reached loses its grade" {
  hole = hole_of([sample(0, 10, limestone), sample(10, 20, limestone)], dip: 30)
  expect changes(hole) == [:unchanged, :now_ungraded]
}

fn benches_shown(hole: Hole) -> List<Text> {
  of_holes([hole], two_benches, 75).map(block => block.bench)
}

test "a millimetre of hole makes a block, and touching a bench doesn't" {
  expect benches_shown(hole_of([], depth: 0)).is_empty()
  expect benches_shown(hole_of([], depth: 10)) == ["upper"]
  expect benches_shown(hole_of([], depth: 10.001)) == ["upper", "lower"]
  expect benches_shown(Hole { ..hole_of([]), collar: 90 }) == ["lower"]
  expect benches_shown(Hole { ..hole_of([]), collar: 90.001 }) == ["upper", "lower"]
}

type Centimetres = Int where 1 <= it <= 600
type CollarCentimetres = Int where 8500 <= it <= 10_500
type SteepDip = Int where 20 <= it <= 90
type Core = measured(Assay) | lost | unlogged

// Walks down the hole, and asks of each millimetre which bench its middle is in.
fn millimetres_in(
  bench: survey.Bench,
  collar: F64,
  dip: F64,
  runs: [(Centimetres, Core)],
) -> List<Core> {
  var found = List<Core>(), along = 0.0005
  for (length, core) in runs {
    for _ in 0..length * 10 {
      level = collar - along * dip.to_radians().sin()
      if F64(bench.floor) < level <= F64(bench.crest) { found.push(core) }
      along += 0.001
    }
  }

  found
}

fn plain_mean(contents: [Int]) -> Percent {
  Percent.units(contents.sum()).div(contents.size, :half_up)
}

test "the blocks match a walk down the hole, a millimetre at a time" (
  runs: List<(Centimetres, Core)>,
  collar_cm: CollarCentimetres,
  dip: SteepDip,
  min_sampled: MinSampled,
) {
  var samples = List<Sample>(), depth = Metres(0)
  for (length, core) in runs {
    to = depth + Metres.units(length * 10)
    match core {
      :measured(assay) => samples.push(sample(depth, to, assay))
      :lost => samples.push(sample(depth, to, none))
      :unlogged => {}
    }

    depth = to
  }

  collar = Metres.units(collar_cm * 10)
  hole = Hole { name: "H1", collar, dip: survey.Degrees(dip), depth, samples }
  blocks = of_holes([hole], two_benches, min_sampled)
  old_averages = Legacy.averages([hole], two_benches)[0]
  for i, bench in two_benches {
    cores = millimetres_in(bench, F64(collar), F64(dip), runs)
    is_shown = not cores.is_empty() or old_averages[i] is not none
    expect blocks.count(found => found.bench == bench.name) == if is_shown { 1 } else { 0 }

    block = blocks.first_where(found => found.bench == bench.name) else continue
    expect block.by_midpoint == old_averages[i]

    assays = cores.filter_map(core => if core is :measured(assay) { assay } else { none })
    expect block.composite.sampled.units == assays.size
    expect block.composite.lost.units == cores.count(core => core == :lost)
    expect block.composite.unlogged().units == cores.count(core => core == :unlogged)

    // Each end of the bench is rounded to a millimetre, and then so is a quarter of it.
    is_collar_inside = bench.floor < collar < bench.crest
    height = if is_collar_inside { max(F64(collar - bench.floor), 2.5) } else { 10.0 }
    length = block.composite.length
    expect (F64(length) - height / F64(dip).to_radians().sin()).abs() <= 0.001
    if assays.size * 100 < length.units * min_sampled {
      expect block.by_length is none
      continue
    }

    average = Assay {
      cao: plain_mean(assays.map(assay => assay.cao.units)),
      mgo: plain_mean(assays.map(assay => assay.mgo.units)),
      sio2: plain_mean(assays.map(assay => assay.sio2.units)),
    }

    expect block.by_length == Graded { average, grade: grade_of(average) }
  }
}
