// Grades each block by both averages, and says how its grade changed.
import ./composite { Composite, MinSampled }
import ./legacy { Grade, Legacy }
import ./survey { Assay, Benches, Hole }

pub data Graded { average: Assay, grade: Grade }

// The stone of one bench at one hole.
pub data Block {
  hole: Text,
  bench: Text,
  composite: Composite,
  by_midpoint: Graded?,
  by_length: Graded?,
}

pub type Change =
  | saleable_to_waste
  | waste_to_saleable
  | regraded  // It has another grade, but is still saleable or still waste.
  | now_ungraded
  | newly_graded
  | never_graded
  | unchanged

pub fn Block.change(self) -> Change {
  claim (result == :saleable_to_waste)
    == (@by_midpoint?.grade.is_saleable == true and @by_length?.grade.is_saleable == false)
  claim (result == :waste_to_saleable)
    == (@by_midpoint?.grade.is_saleable == false and @by_length?.grade.is_saleable == true)
  claim (result == :unchanged)
    == (@by_length is not none and @by_length?.grade == @by_midpoint?.grade)

  // Every other block with two grades is regraded.
  claim (result == :now_ungraded) == (@by_midpoint is not none and @by_length is none)
  claim (result == :newly_graded) == (@by_midpoint is none and @by_length is not none)
  claim (result == :never_graded) == (@by_midpoint is none and @by_length is none)

  match (@by_midpoint, @by_length) {
    (some(was), some(now)) => regrading(was.grade, now.grade)
    (some(_), none) => :now_ungraded
    (none, some(_)) => :newly_graded
    (none, none) => :never_graded
  }
}

fn regrading(was: Grade, now: Grade) -> Change {
  match (was.is_saleable, now.is_saleable) {
    (true, false) => :saleable_to_waste
    (false, true) => :waste_to_saleable
    else => if was.name == now.name { :unchanged } else { :regraded }
  }
}

fn graded(average: Assay?) -> Graded? {
  claim if succeeds { result?.average == average }
  claim if succeeds and result is some(stone) {
    last Legacy.grade(stone.average) returned stone.grade
  }

  assay = try average
  Graded { average: assay, grade: Legacy.grade(assay) }
}

// Whether the old grading function gave this grade to this average.
pub spec fn is_graded_by_legacy(stone: Graded?) -> Bool {
  if stone is some(found) { Legacy.grade(found.average) returned found.grade }
}

// The positions of the benches that should have a block, among the first `count`.
spec fn shown(composites: [Composite], old_averages: [Assay?], count: Int) -> [Int] {
  require count <= composites.size and count <= old_averages.size

  range_list(0, count).filter(i => composites[i].drilled > 0 or old_averages[i] is not none)
}

// Returns a block for each bench that the hole enters, or that the old average thought it did.
pub fn of_hole(hole: Hole, benches: Benches, min_sampled: MinSampled) -> List<Block> {
  // What's graded by length is that bench's own average, so a bench that has none gets no grade.
  spec all = composite.by_bench(hole, benches, min_sampled)
  claim if succeeds {
    every block in result {
      block.by_length?.average == block.composite.average
        and any i, bench in benches { block.bench == bench.name and block.composite == all[i] }
    }
  }

  // No block is left out or given twice, and each has its own bench's old and new averages.
  claim if succeeds {
    any Legacy.averages(collar, samples, levels) returned by_midpoint {
      positions = shown(all, by_midpoint, benches.size)
      collar == hole.collar
        and samples == hole.samples
        and levels == benches
        and result.size == positions.size
        and every at, i in positions {
          result[at].hole == hole.name
            and result[at].bench == benches[i].name
            and result[at].composite == all[i]
            and result[at].by_midpoint?.average == by_midpoint[i]
        }
    }
  }

  claim if succeeds {
    every block in result {
      is_graded_by_legacy(block.by_midpoint) and is_graded_by_legacy(block.by_length)
    }
  }

  // An error in the older module is never passed over, and nothing else makes this fail.
  claim fails == (Legacy.averages failed _ or Legacy.grade failed _)

  old_averages = Legacy.averages(hole.collar, hole.samples, benches)
  var blocks = List<Block>()
  for i, weighted in composite.by_bench(hole, benches, min_sampled) {
    spec positions = shown(all, old_averages, i)

    invariant blocks.size == positions.size
    invariant every at, bench in positions {
      blocks[at].hole == hole.name
        and blocks[at].bench == benches[bench].name
        and blocks[at].composite == all[bench]
        and blocks[at].by_midpoint?.average == old_averages[bench]
    }

    if weighted.drilled == 0 and old_averages[i] is none { continue }
    blocks.push(Block {
      hole: hole.name,
      bench: benches[i].name,
      composite: weighted,
      by_midpoint: graded(old_averages[i]),
      by_length: graded(weighted.average),
    })
  }

  blocks
}
