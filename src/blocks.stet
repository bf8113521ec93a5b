// Grades each block by both averages, and says how its grade changed.
import ./composite { Composite, MinSampled }
import ./grading { category_of }
import ./legacy { Grade, Graded, Legacy }
import ./survey { Benches, Hole, Metres }
import ./weight { Tonnes, Weighing }

// The stone of one bench at one hole.
pub data Block {
  hole: Text,
  bench: Text,
  composite: Composite,
  by_midpoint: Graded?,
  by_length: Graded?,
  height: Metres,  // This is upright, whatever the hole's dip.
}

pub type Change =
  | saleable_to_waste
  | waste_to_saleable
  | regraded  // It has another grade, but is still saleable or still waste.
  | now_ungraded
  | newly_graded
  | never_graded
  | unchanged

pub fn Block.change(self) -> Change {
  spec moved = (category_of(@by_midpoint?.grade), category_of(@by_length?.grade))
  claim (result == :saleable_to_waste) == (moved is (:saleable, :waste))
  claim (result == :waste_to_saleable) == (moved is (:waste, :saleable))
  claim (result == :unchanged)
    == (@by_length is not none and @by_length?.grade == @by_midpoint?.grade)

  // Every other block with two grades is regraded.
  claim (result == :now_ungraded) == (@by_midpoint is not none and @by_length is none)
  claim (result == :newly_graded) == (@by_midpoint is none and @by_length is not none)
  claim (result == :never_graded) == (@by_midpoint is none and @by_length is none)

  match (@by_midpoint, @by_length) {
    (some(was), some(now)) => regrading(was.grade, now.grade)
    (some(_), none) => :now_ungraded
    (none, some(_)) => :newly_graded
    (none, none) => :never_graded
  }
}

pub fn Block.tonnes(self, weighing: Weighing) -> Tonnes {
  claim weighing.is_weight(result, @hole, @height.units)

  weighing.tonnes(@hole, @height)
}

pub fn total_tonnes(all: [Block], weighing: Weighing) -> Tonnes {
  claim result == all.sum(block => block.tonnes(weighing))

  all.sum(block => block.tonnes(weighing))
}

fn regrading(was: Grade, now: Grade) -> Change {
  match (category_of(was), category_of(now)) {
    (:saleable, :waste) => :saleable_to_waste
    (:waste, :saleable) => :waste_to_saleable
    else => if was.name == now.name { :unchanged } else { :regraded }
  }
}

// A block whose new average is yet to be graded.
data Averaged {
  hole: Text,
  bench: Text,
  composite: Composite,
  by_midpoint: Graded?,
  height: Metres,
}

// The positions of the benches that should have a block, among the first `count`.
spec fn shown(composites: [Composite], old_averages: [Graded?], count: Int) -> [Int] {
  require count <= composites.size and count <= old_averages.size

  range_list(0, count).filter(i => composites[i].drilled > 0 or old_averages[i] is not none)
}

// Returns a block for each bench that the hole enters, or that the old average thought it did.
fn averaged(
  hole: Hole,
  benches: Benches,
  min_sampled: MinSampled,
  old_averages: [Graded?],
) -> List<Averaged> {
  require old_averages.size == benches.size

  // No block is left out or given twice, and each has its own bench's averages and height.
  spec all = composite.by_bench(hole, benches, min_sampled)
  spec positions = shown(all, old_averages, benches.size)
  claim result.size == positions.size and every at, i in positions {
    result[at].hole == hole.name
      and result[at].bench == benches[i].name
      and result[at].composite == all[i]
      and result[at].by_midpoint == old_averages[i]
      and result[at].height.units == weight.true_height(hole, benches[i])
  }

  var blocks = List<Averaged>()
  for i, weighted in composite.by_bench(hole, benches, min_sampled) {
    spec so_far = shown(all, old_averages, i)

    invariant blocks.size == so_far.size
    invariant every at, bench in so_far {
      blocks[at].hole == hole.name
        and blocks[at].bench == benches[bench].name
        and blocks[at].composite == all[bench]
        and blocks[at].by_midpoint == old_averages[bench]
        and blocks[at].height.units == weight.true_height(hole, benches[bench])
    }

    if weighted.drilled == 0 and old_averages[i] is none { continue }
    blocks.push(Averaged {
      hole: hole.name,
      bench: benches[i].name,
      composite: weighted,
      by_midpoint: old_averages[i],
      height: weight.height_in(hole, benches[i]),
    })
  }

  blocks
}

// What's graded by length is the block's own average, and only if enough of it was sampled.
spec fn Averaged.describes(self, block: Block) -> Bool {
  block.hole == @hole
    and block.bench == @bench
    and block.composite == @composite
    and block.by_midpoint == @by_midpoint
    and block.by_length?.average == @composite.average_to_grade()
    and block.height == @height
}

fn with_grades(found: [Averaged]) -> List<Block> {
  claim if succeeds {
    result.size == found.size and every i, block in result { found[i].describes(block) }
  }

  claim if succeeds {
    every block in result { grading.is_graded_by_legacy(block.by_length) }
  }

  by_length = grading.graded(found.map(block => block.composite.average_to_grade()))
  List.filled_by(found.size, i => Block {
    hole: found[i].hole,
    bench: found[i].bench,
    composite: found[i].composite,
    by_midpoint: found[i].by_midpoint,
    by_length: by_length[i],
    height: found[i].height,
  })
}

// Returns the blocks of each hole in turn. All the holes go to Python at once.
pub fn of_holes(holes: [Hole], benches: Benches, min_sampled: MinSampled) -> List<Block> {
  // Each hole is averaged once, in order, beside the old averages that Python gave for it.
  claim before averaged(hole, levels, share, old_averages) {
    at = averaged.calls.size
    holes.get(at) == hole
      and levels == benches
      and share == min_sampled
      and any Legacy.averages(asked, asked_levels) returned answers {
        asked == holes and asked_levels == benches and answers.get(at) == old_averages
      }
  }

  // All of their blocks are graded and kept.
  claim if succeeds {
    parts = averaged.calls.map(call => call.result else [])
    parts.size == holes.size and any with_grades(found) returned blocks {
      found == parts.flat_map(part => part) and blocks == result
    }
  }

  // An error in the older module is never passed over, and nothing else makes this fail.
  claim fails == (Legacy.averages failed _ or Legacy.grades failed _)

  // However many holes there are, they share these calls.
  claim Legacy.averages.calls.size + Legacy.grades.calls.size <= 2

  old_averages = Legacy.averages(holes, benches)
  var found = List<Averaged>()
  for i, hole in holes {
    invariant found == averaged.calls.map(call => call.result else []).flat_map(part => part)

    found += averaged(hole, benches, min_sampled, old_averages[i])
  }

  with_grades(found)
}

// Returns the names of the holes that have none of these blocks, in the holes' order.
pub fn holes_in_no_bench(holes: [Hole], all: [Block]) -> List<Text> {
  claim result
    == holes.map(hole => hole.name).filter(name => not all.any(block => block.hole == name))

  // Every hole has a block or is named, and never both.
  claim every hole in holes {
    result.has(hole.name) != all.any(block => block.hole == hole.name)
  }

  with_block = Set.of(all.map(block => block.hole))
  holes.map(hole => hole.name).filter(name => not with_block.has(name))
}
