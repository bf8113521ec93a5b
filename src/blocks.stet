// Grades each block by both averages, and says how its grade changed.
import ./composite { Composite, MinSampled }
import ./legacy { Grade, Legacy }
import ./survey { Assay, Benches, Hole }

pub data Graded { average: Assay, grade: Grade }

// The stone of one bench at one hole.
pub data Block {
  hole: Text,
  bench: Text,
  composite: Composite,
  by_midpoint: Graded?,
  by_length: Graded?,
}

pub type Change =
  | saleable_to_waste
  | waste_to_saleable
  | regraded  // It has another grade, but is still saleable or still waste.
  | now_ungraded
  | newly_graded
  | never_graded
  | unchanged

pub fn Block.change(self) -> Change {
  claim (result == :saleable_to_waste)
    == (@by_midpoint?.grade.is_saleable == true and @by_length?.grade.is_saleable == false)
  claim (result == :waste_to_saleable)
    == (@by_midpoint?.grade.is_saleable == false and @by_length?.grade.is_saleable == true)
  claim if result == :unchanged {
    @by_length is not none and @by_length?.grade == @by_midpoint?.grade
  }

  match (@by_midpoint, @by_length) {
    (some(was), some(now)) => regrading(was.grade, now.grade)
    (some(_), none) => :now_ungraded
    (none, some(_)) => :newly_graded
    (none, none) => :never_graded
  }
}

fn regrading(was: Grade, now: Grade) -> Change {
  match (was.is_saleable, now.is_saleable) {
    (true, false) => :saleable_to_waste
    (false, true) => :waste_to_saleable
    else => if was.name == now.name { :unchanged } else { :regraded }
  }
}

fn graded(average: Assay?) -> Graded? {
  claim if succeeds { result?.average == average }
  claim if succeeds and result is some(stone) {
    last Legacy.grade(stone.average) returned stone.grade
  }

  assay = try average
  Graded { average: assay, grade: Legacy.grade(assay) }
}

// Returns a block for each bench that the hole enters, or that the old average thought it did.
pub fn of_hole(hole: Hole, benches: Benches, min_sampled: MinSampled) -> List<Block> {
  // What's graded by length is that bench's own average, so a bench that has none gets no grade.
  spec all = composite.by_bench(hole, benches, min_sampled)
  claim if succeeds {
    every block in result {
      block.by_length?.average == block.composite.average
        and any i, bench in benches { block.bench == bench.name and block.composite == all[i] }
    }
  }

  old_averages = Legacy.averages(hole.collar, hole.samples, benches)
  var blocks = List<Block>()
  for i, weighted in composite.by_bench(hole, benches, min_sampled) {
    if weighted.drilled == 0 and old_averages[i] is none { continue }
    blocks.push(Block {
      hole: hole.name,
      bench: benches[i].name,
      composite: weighted,
      by_midpoint: graded(old_averages[i]),
      by_length: graded(weighted.average),
    })
  }

  blocks
}
