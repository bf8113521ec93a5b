// Adds up a bench's stone grade by grade, by the old average and by the new.
import ./stone { Stone }
import ./survey { Assay }
import ./weight { Tonnes }

pub data GradeTotal {
  grade: Text?,  // This is none for ungraded stone.
  old_tonnes: Tonnes,
  new_tonnes: Tonnes,
  blend: Assay?,  // Of the stone with this new grade.
}

spec fn old_tonnes_of(all: [Stone], grade: Text?) -> Int {
  all.sum(part => if part.by_midpoint?.grade.name == grade { part.tonnes } else { 0 })
}

spec fn new_tonnes_of(all: [Stone], grade: Text?) -> Int {
  all.sum(part => if part.by_length?.grade.name == grade { part.tonnes } else { 0 })
}

spec fn GradeTotal.adds_up(self, all: [Stone]) -> Bool {
  @old_tonnes == old_tonnes_of(all, @grade)
    and @new_tonnes == new_tonnes_of(all, @grade)
    and (@blend is none) == (@grade is none or @new_tonnes == 0)
    and if @blend is some(assay) {
      stone.is_blend(assay, all.filter(part => part.by_length?.grade.name == @grade))
    }
}

fn total_of(all: [Stone], take grade: Text?) -> GradeTotal {
  claim result.grade == old grade and result.adds_up(all)

  was = all.filter(part => part.by_midpoint?.grade.name == grade)
  now = all.filter(part => part.by_length?.grade.name == grade)
  GradeTotal {
    grade,
    old_tonnes: stone.total_tonnes(was),
    new_tonnes: stone.total_tonnes(now),
    blend: stone.blend(now),
  }
}

// Returns each grade that the stone has either way, in order of name, and then none.
fn grades_in(all: [Stone]) -> List<Text?> {
  var names = Set<Text>()
  for part in all {
    if part.by_midpoint is some(was) { names.add(was.grade.name) }
    if part.by_length is some(now) { names.add(now.grade.name) }
  }

  var grades = List<Text?>()
  for name in names.keys().sorted() { grades.push(name) }
  grades.push(none)
  grades
}

// A grade that has no tonnes either way is left out.
pub fn of_stone(all: [Stone]) -> List<GradeTotal> {
  claim every total in result {
    total.adds_up(all) and total.old_tonnes + total.new_tonnes > 0
  }

  // Every tonne is counted exactly once each way.
  claim result.sum(total => total.old_tonnes) == all.sum(part => part.tonnes)
  claim result.sum(total => total.new_tonnes) == all.sum(part => part.tonnes)

  grades_in(all)
    .map(grade => total_of(all, grade))
    .filter(total => total.old_tonnes > 0 or total.new_tonnes > 0)
}
