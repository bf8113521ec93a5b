// Adds up a bench's stone grade by grade, by the old average and by the new.
import ./rounding { Step }
import ./stone { Stone }
import ./survey { Assay }
import ./weight { Tonnes }

pub data GradeTotal {
  grade: Text?,  // This is none for ungraded stone.
  old_tonnes: Tonnes,
  new_tonnes: Tonnes,
  blend: Assay?,  // Of the stone with this new grade.
}

spec fn old_tonnes_of(all: [Stone], grade: Text?) -> Int {
  all.sum(part => if part.by_midpoint?.grade.name == grade { part.tonnes } else { 0 })
}

spec fn new_tonnes_of(all: [Stone], grade: Text?) -> Int {
  all.sum(part => if part.by_length?.grade.name == grade { part.tonnes } else { 0 })
}

spec fn GradeTotal.adds_up(self, all: [Stone]) -> Bool {
  @old_tonnes == old_tonnes_of(all, @grade)
    and @new_tonnes == new_tonnes_of(all, @grade)
    and (@blend is none) == (@grade is none or @new_tonnes == 0)
    and if @blend is some(assay) {
      stone.is_blend(assay, all.filter(part => part.by_length?.grade.name == @grade), :graded)
    }
}

fn total_of(all: [Stone], take grade: Text?) -> GradeTotal {
  claim result.grade == old grade and result.adds_up(all)

  was = all.filter(part => part.by_midpoint?.grade.name == grade)
  now = all.filter(part => part.by_length?.grade.name == grade)
  GradeTotal {
    grade,
    old_tonnes: stone.total_tonnes(was),
    new_tonnes: stone.total_tonnes(now),
    blend: stone.blend(now),
  }
}

spec fn is_before(a: Text?, b: Text?) -> Bool {
  a is some(first) and if b is some(second) { first < second }
}

// Returns each grade that the stone has either way, in order of name, and then none.
fn grades_in(all: [Stone]) -> List<Text?> {
  claim every part in all {
    result.has(part.by_midpoint?.grade.name) and result.has(part.by_length?.grade.name)
  }

  claim every i, grade in result {
    every j in 0..i { is_before(result[j], grade) }
  }

  var names = Set<Text>()
  for at, part in all {
    invariant every done in all[..at] {
      (if done.by_midpoint is some(was) { names.has(was.grade.name) })
        and if done.by_length is some(now) { names.has(now.grade.name) }
    }

    if part.by_midpoint is some(was) { names.add(was.grade.name) }
    if part.by_length is some(now) { names.add(now.grade.name) }
  }

  var grades = List<Text?>()
  sorted = names.keys().sorted()
  for at, name in sorted {
    invariant grades.size == at and every i, grade in grades { grade == sorted[i] }

    grades.push(name)
  }

  grades.push(none)
  grades
}

// A grade that has no tonnes either way is left out.
pub fn of_stone(all: [Stone]) -> List<GradeTotal> {
  claim every total in result {
    total.adds_up(all) and total.old_tonnes + total.new_tonnes > 0
  }

  claim every i, total in result {
    every j in 0..i { is_before(result[j].grade, total.grade) }
  }

  // Every tonne is counted exactly once each way.
  claim result.sum(total => total.old_tonnes) == all.sum(part => part.tonnes)
  claim result.sum(total => total.new_tonnes) == all.sum(part => part.tonnes)

  grades = grades_in(all)
  totals = grades.map(grade => total_of(all, grade))

  // No stone is in two of the totals, all of it is in one, and those that are left out are 0.
  proof none_counts_twice(all, totals)
  prove every grade in grades { totals.any(total => total.grade == grade) }
  prove every part in all {
    totals.any(total => total.grade == part.by_midpoint?.grade.name)
  }

  prove every part in all {
    totals.any(total => total.grade == part.by_length?.grade.name)
  }

  prove totals.sum(total => total.old_tonnes) == all.sum(part => part.tonnes)
  prove totals.sum(total => total.new_tonnes) == all.sum(part => part.tonnes)
  prove every total in totals { total.old_tonnes >= 0 and total.new_tonnes >= 0 }
  totals.filter(total => total.old_tonnes > 0 or total.new_tonnes > 0)
}

// Returns a bench's totals as they're shown, with the old tonnes and the new each rounded as a set.
pub fn rounded(totals: [GradeTotal], step: Step) -> List<GradeTotal> {
  // Every row stays, even if it now reads 0 both ways, and keeps its grade and its blend.
  claim result.size == totals.size and every i, total in totals {
    result[i].grade == total.grade and result[i].blend == total.blend
  }

  claim rounding.are_rounded(
    result.map(total => total.old_tonnes),
    totals.map(total => total.old_tonnes),
    step,
  )
  claim rounding.are_rounded(
    result.map(total => total.new_tonnes),
    totals.map(total => total.new_tonnes),
    step,
  )

  // With no step, they're shown as they are.
  claim if step == 1 { result == totals }

  was = rounding.parts(totals.map(total => total.old_tonnes), step)
  now = rounding.parts(totals.map(total => total.new_tonnes), step)
  List.filled_by(totals.size, i => GradeTotal {
    ..totals[i],
    old_tonnes: was[i],
    new_tonnes: now[i],
  })
}

// The totals of different grades add up to the stone that has one of those grades.
proof fn none_counts_twice(all: [Stone], totals: [GradeTotal]) {
  require totals.all_distinct(total => total.grade)
  require every total in totals { total.adds_up(all) }

  claim totals.sum(total => total.old_tonnes) == all.sum(part => {
    if totals.any(total => total.grade == part.by_midpoint?.grade.name) { part.tonnes } else { 0 }
  })

  claim totals.sum(total => total.new_tonnes) == all.sum(part => {
    if totals.any(total => total.grade == part.by_length?.grade.name) { part.tonnes } else { 0 }
  })

  if totals.size > 0 { none_counts_twice(all, totals[..totals.size - 1]) }
}
