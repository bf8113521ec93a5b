// Finds the stone that each hole stands for in a bench, and adds it up and blends it.
import ./blocks { Block }
import ./legacy { Graded }
import ./survey { Assay, Bench, Content, Density, Hole, Percent }
import ./weight { Tonnes }

// One hole's column within one bench. If the hole has no block there, it's ungraded both ways.
pub data Stone {
  tonnes: Tonnes,
  sampled: Tonnes = 0,
  by_midpoint: Graded? = none,
  by_length: Graded? = none,
  measured: Assay? = none,  // Its block's average by length, even if that's too little to grade.
} where 0 <= sampled <= tonnes, by_length is not none or sampled == 0

// It has the block's grades. If that has a new one, its sampled tonnes are its tonnes × sampled
// length ÷ length, rounded up.
spec fn Stone.has_grades_of(self, block: Block) -> Bool {
  core = block.composite
  @by_midpoint == block.by_midpoint
    and @by_length == block.by_length
    and @measured == core.measured
    and if block.by_length is not none {
      0 <= @sampled * core.length.units - @tonnes * core.sampled.units < core.length.units
    }
}

fn of_block(block: Block, tonnes: Tonnes) -> Stone {
  require block.composite.length > 0

  claim result.tonnes == tonnes and result.has_grades_of(block)

  core = block.composite
  ungraded = Stone { tonnes, by_midpoint: block.by_midpoint, measured: core.measured }
  if block.by_length is none { return ungraded }

  sampled = tonnes.mul_div(core.sampled.units, core.length.units, :ceiling)
    else panic("no more of a block is sampled than its length")
  Stone { ..ungraded, sampled, by_length: block.by_length }
}

// Returns each hole's stone, given the bench's own blocks.
pub fn in_bench(holes: [Hole], bench: Bench, own_blocks: [Block], density: Density) -> List<Stone> {
  // Every hole counts exactly once, whether or not it has a block.
  claim result.size == holes.size
  claim every i, stone in result { weight.is_weight(stone.tonnes, holes[i], bench, density) }
  claim every i, stone in result {
    if own_blocks.any(block => block.hole == holes[i].name) {
      any block in own_blocks { block.hole == holes[i].name and stone.has_grades_of(block) }
    } else {
      stone.by_midpoint is none and stone.by_length is none and stone.measured is none
    }
  }

  by_hole = Map.of(own_blocks, block => (block.hole, block))
  holes.map(hole => {
    tonnes = weight.in_bench(hole, bench, density)
    if by_hole.get(hole.name) is some(block) { of_block(block, tonnes) } else { Stone { tonnes } }
  })
}

pub fn total_tonnes(all: [Stone]) -> Tonnes { all.sum(stone => stone.tonnes) }

pub type Oxide = cao | mgo | sio2

spec fn content(assay: Assay, oxide: Oxide) -> Content {
  match oxide {
    :cao => assay.cao
    :mgo => assay.mgo
    :sio2 => assay.sio2
  }
}

// Which stone a blend takes in. Only a blend of graded stone is ever shown.
pub type Scope = graded | measured

// Returns what the stone brings to a blend, or none if it has no part in it.
fn Stone.average_in(self, scope: Scope) -> Assay? {
  claim if @by_length is some(now) { result == now.average }
  claim if @by_length is none {
    result == if scope == :graded { none } else { @measured }
  }

  match scope {
    :graded => @by_length?.average
    :measured => @by_length?.average else @measured
  }
}

spec fn blended_tonnes(all: [Stone], scope: Scope) -> Int {
  all.sum(stone => if stone.average_in(scope) is none { 0 } else { stone.tonnes })
}

spec fn amount_of(all: [Stone], scope: Scope, oxide: Oxide) -> Int {
  all.sum(stone => if stone.average_in(scope) is some(average) {
    stone.tonnes * content(average, oxide).units
  } else {
    0
  })
}

// Whether each oxide is the mean of the new averages by tonnes, to 0.01%, with halves up.
pub spec fn is_blend(assay: Assay, all: [Stone], scope: Scope) -> Bool {
  tonnes = blended_tonnes(all, scope)
  -tonnes < 2 * (assay.cao.units * tonnes - amount_of(all, scope, :cao)) <= tonnes
    and -tonnes < 2 * (assay.mgo.units * tonnes - amount_of(all, scope, :mgo)) <= tonnes
    and -tonnes < 2 * (assay.sio2.units * tonnes - amount_of(all, scope, :sio2)) <= tonnes
}

fn mean(amount: i128, tonnes: Tonnes) -> Content {
  Percent.units(Int((2 * amount + tonnes) / (2 * tonnes)))
}

// Returns the blend of the stone that's in scope, or none if that has no tonnes.
pub fn blend(all: [Stone], scope: Scope = :graded) -> Assay? {
  claim (result is none) == (blended_tonnes(all, scope) == 0)
  claim if result is some(assay) { is_blend(assay, all, scope) }

  var tonnes = Tonnes(0), cao = i128(0), mgo = i128(0), sio2 = i128(0)
  for stone in all {
    average = stone.average_in(scope) else continue
    tonnes += stone.tonnes
    cao += stone.tonnes * average.cao.units
    mgo += stone.tonnes * average.mgo.units
    sio2 += stone.tonnes * average.sio2.units
  }

  if tonnes == 0 { return none }
  Assay { cao: mean(cao, tonnes), mgo: mean(mgo, tonnes), sio2: mean(sio2, tonnes) }
}

// However much stone is ungraded, no oxide of a blend is outside the range of its own blocks.
pub proof fn blend_is_within_its_blocks(
  assay: Assay,
  all: [Stone],
  oxide: Oxide,
  low: Content,
  high: Content,
) {
  require is_blend(assay, all, :graded)
  require every stone in all {
    if stone.by_length is some(now) { low <= content(now.average, oxide) <= high }
  }

  claim low <= content(assay, oxide) <= high

  amount_is_between(all, oxide, low, high)
}

proof fn amount_is_between(all: [Stone], oxide: Oxide, low: Content, high: Content) {
  require every stone in all {
    if stone.by_length is some(now) { low <= content(now.average, oxide) <= high }
  }

  spec tonnes = blended_tonnes(all, :graded)
  claim low.units * tonnes <= amount_of(all, :graded, oxide) <= high.units * tonnes

  if all.size > 0 { amount_is_between(all[..all.size - 1], oxide, low, high) }
}
