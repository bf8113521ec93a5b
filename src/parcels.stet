// Finds the parcel of stone that each hole stands for in a bench, and adds up and blends parcels.
import ./blocks { Block }
import ./legacy { Grade }
import ./survey { Assay, Bench, Content, Hole, Percent }
import ./weight { Tonnes, Weighing }

// One hole's column within one bench. If the hole has no block there, it's ungraded both ways.
pub data Parcel {
  tonnes: Tonnes,
  sampled: Tonnes = 0,
  old_grade: Grade? = none,
  new_grade: Grade? = none,
  average: Assay? = none,  // Its block's average by length, even if that's too little to grade.
} where 0 <= sampled <= tonnes, if new_grade is none { sampled == 0 } else { average is not none }

// It has the block's grades. If that has a new one, its sampled tonnes are its tonnes × sampled
// length ÷ length, rounded up.
spec fn Parcel.has_grades_of(self, block: Block) -> Bool {
  core = block.composite
  @old_grade == block.by_midpoint?.grade
    and @new_grade == block.by_length?.grade
    and @average == core.average
    and if block.by_length is not none {
      0 <= @sampled * core.length.units - @tonnes * core.sampled.units < core.length.units
    }
}

fn of_block(block: Block, tonnes: Tonnes) -> Parcel {
  require block.composite.length > 0

  claim result.tonnes == tonnes and result.has_grades_of(block)

  core = block.composite
  ungraded = Parcel { tonnes, old_grade: block.by_midpoint?.grade, average: core.average }
  now = block.by_length else return ungraded

  sampled = tonnes.mul_div(core.sampled.units, core.length.units, :ceiling)
    else panic("no more of a block is sampled than its length")
  Parcel { ..ungraded, sampled, new_grade: now.grade }
}

// Returns each hole's parcel, given the bench's own blocks.
pub fn in_bench(
  holes: [Hole],
  bench: Bench,
  own_blocks: [Block],
  weighing: Weighing,
) -> List<Parcel> {
  // Every hole counts exactly once, whether or not it has a block.
  claim result.size == holes.size
  claim every i, parcel in result {
    weighing.is_weight(parcel.tonnes, holes[i].name, weight.true_height(holes[i], bench))
  }

  claim every i, parcel in result {
    if own_blocks.any(block => block.hole == holes[i].name) {
      any block in own_blocks { block.hole == holes[i].name and parcel.has_grades_of(block) }
    } else {
      parcel.old_grade is none and parcel.new_grade is none and parcel.average is none
    }
  }

  by_hole = Map.of(own_blocks, block => (block.hole, block))
  holes.map(hole => {
    tonnes = weighing.tonnes(hole.name, weight.height_in(hole, bench))
    if by_hole.get(hole.name) is some(block) { of_block(block, tonnes) } else { Parcel { tonnes } }
  })
}

pub fn total_tonnes(all: [Parcel]) -> Tonnes { all.sum(parcel => parcel.tonnes) }

pub type Oxide = cao | mgo | sio2

spec fn content(assay: Assay, oxide: Oxide) -> Content {
  match oxide {
    :cao => assay.cao
    :mgo => assay.mgo
    :sio2 => assay.sio2
  }
}

// Which stone a blend takes in. Only a blend of graded stone is ever shown.
pub type Scope = graded | measured

// Returns what the parcel brings to a blend, or none if it has no part in it.
fn Parcel.average_in(self, scope: Scope) -> Assay? {
  claim if @new_grade is not none { result == @average }
  claim if @new_grade is none {
    result == if scope == :graded { none } else { @average }
  }

  if scope == :graded and @new_grade is none { none } else { @average }
}

spec fn blended_tonnes(all: [Parcel], scope: Scope) -> Int {
  all.sum(parcel => if parcel.average_in(scope) is none { 0 } else { parcel.tonnes })
}

spec fn amount_of(all: [Parcel], scope: Scope, oxide: Oxide) -> Int {
  all.sum(parcel => if parcel.average_in(scope) is some(average) {
    parcel.tonnes * content(average, oxide).units
  } else {
    0
  })
}

// Whether each oxide is the mean of the new averages by tonnes, to 0.01%, with halves up.
pub spec fn is_blend(assay: Assay, all: [Parcel], scope: Scope) -> Bool {
  tonnes = blended_tonnes(all, scope)
  -tonnes < 2 * (assay.cao.units * tonnes - amount_of(all, scope, :cao)) <= tonnes
    and -tonnes < 2 * (assay.mgo.units * tonnes - amount_of(all, scope, :mgo)) <= tonnes
    and -tonnes < 2 * (assay.sio2.units * tonnes - amount_of(all, scope, :sio2)) <= tonnes
}

fn mean(amount: i128, tonnes: Tonnes) -> Content {
  Percent.units(Int((2 * amount + tonnes) / (2 * tonnes)))
}

// Returns the blend of the stone that's in scope, or none if that has no tonnes.
pub fn blend(all: [Parcel], scope: Scope = :graded) -> Assay? {
  claim (result is none) == (blended_tonnes(all, scope) == 0)
  claim if result is some(assay) { is_blend(assay, all, scope) }

  var tonnes = Tonnes(0), cao = i128(0), mgo = i128(0), sio2 = i128(0)
  for parcel in all {
    average = parcel.average_in(scope) else continue
    tonnes += parcel.tonnes
    cao += parcel.tonnes * average.cao.units
    mgo += parcel.tonnes * average.mgo.units
    sio2 += parcel.tonnes * average.sio2.units
  }

  if tonnes == 0 { return none }
  Assay { cao: mean(cao, tonnes), mgo: mean(mgo, tonnes), sio2: mean(sio2, tonnes) }
}

// However much stone is ungraded, no oxide of a blend is outside the range of its own blocks.
pub proof fn blend_is_within_its_blocks(
  assay: Assay,
  all: [Parcel],
  oxide: Oxide,
  low: Content,
  high: Content,
) {
  require is_blend(assay, all, :graded)
  require every parcel in all {
    if parcel.new_grade is not none and parcel.average is some(own) {
      low <= content(own, oxide) <= high
    }
  }

  claim low <= content(assay, oxide) <= high

  amount_is_between(all, oxide, low, high)
}

proof fn amount_is_between(all: [Parcel], oxide: Oxide, low: Content, high: Content) {
  require every parcel in all {
    if parcel.new_grade is not none and parcel.average is some(own) {
      low <= content(own, oxide) <= high
    }
  }

  spec tonnes = blended_tonnes(all, :graded)
  claim low.units * tonnes <= amount_of(all, :graded, oxide) <= high.units * tonnes

  if all.size > 0 { amount_is_between(all[..all.size - 1], oxide, low, high) }
}
