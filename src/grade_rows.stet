// Adds up a bench's stone grade by grade, by the old average and by the new.
import ./grading { Category, category_of }
import ./legacy { Grade }
import ./parcels { Parcel }
import ./survey { Assay }
import ./weight { Tonnes }

// One grade's tonnes in one bench.
pub data GradeRow {
  grade: Grade?,  // This is none for ungraded stone.
  old_tonnes: Tonnes,
  new_tonnes: Tonnes,
  blend: Assay?,  // Of the stone with this new grade.
}

spec fn old_tonnes_of(all: [Parcel], grade: Grade?) -> Int {
  all.sum(parcel => if parcel.old_grade == grade { parcel.tonnes } else { 0 })
}

spec fn new_tonnes_of(all: [Parcel], grade: Grade?) -> Int {
  all.sum(parcel => if parcel.new_grade == grade { parcel.tonnes } else { 0 })
}

// The tonnes of the parcels whose new grade is in this category.
pub spec fn parcels_total(all: [Parcel], category: Category) -> Int {
  all.sum(parcel => if category_of(parcel.new_grade) == category { parcel.tonnes } else { 0 })
}

// The new tonnes of the rows in this category.
pub spec fn new_total(rows: [GradeRow], category: Category) -> Int {
  rows.sum(row => if category_of(row.grade) == category { row.new_tonnes } else { 0 })
}

spec fn GradeRow.adds_up(self, all: [Parcel]) -> Bool {
  @old_tonnes == old_tonnes_of(all, @grade)
    and @new_tonnes == new_tonnes_of(all, @grade)
    and (@blend is none) == (@grade is none or @new_tonnes == 0)
    and if @blend is some(assay) {
      parcels.is_blend(assay, all.filter(parcel => parcel.new_grade == @grade), :graded)
    }
}

fn row_of(all: [Parcel], take grade: Grade?) -> GradeRow {
  claim result.grade == old grade and result.adds_up(all)

  was = all.filter(parcel => parcel.old_grade == grade)
  now = all.filter(parcel => parcel.new_grade == grade)
  GradeRow {
    grade,
    old_tonnes: parcels.total_tonnes(was),
    new_tonnes: parcels.total_tonnes(now),
    blend: parcels.blend(now),
  }
}

spec fn is_before(a: Grade?, b: Grade?) -> Bool {
  a is some(first) and if b is some(second) { first < second }
}

// Returns each grade that the stone has either way, in order of name, and then none.
fn grades_in(all: [Parcel]) -> List<Grade?> {
  claim every parcel in all {
    result.has(parcel.old_grade) and result.has(parcel.new_grade)
  }

  claim every i, grade in result {
    every j in 0..i { is_before(result[j], grade) }
  }

  var found = Set<Grade>()
  for at, parcel in all {
    invariant every done in all[..at] {
      (if done.old_grade is some(was) { found.has(was) })
        and if done.new_grade is some(now) { found.has(now) }
    }

    if parcel.old_grade is some(was) { found.add(was) }
    if parcel.new_grade is some(now) { found.add(now) }
  }

  var grades = List<Grade?>()
  sorted = found.keys().sorted()
  for at, next in sorted {
    invariant grades.size == at and every i, grade in grades { grade == sorted[i] }

    grades.push(next)
  }

  grades.push(none)
  grades
}

// A grade that has no tonnes either way is left out.
pub fn of_parcels(all: [Parcel]) -> List<GradeRow> {
  claim every row in result { row.adds_up(all) and row.old_tonnes + row.new_tonnes > 0 }

  claim every i, row in result {
    every j in 0..i { is_before(result[j].grade, row.grade) }
  }

  // Every tonne is counted exactly once each way.
  claim result.sum(row => row.old_tonnes) == all.sum(parcel => parcel.tonnes)
  claim result.sum(row => row.new_tonnes) == all.sum(parcel => parcel.tonnes)
  claim every category: Category { new_total(result, category) == parcels_total(all, category) }

  grades = grades_in(all)
  rows = grades.map(grade => row_of(all, grade))

  // No stone is in two of the rows, all of it is in one, and those that are left out are 0.
  proof none_counts_twice(all, rows)
  prove every grade in grades { rows.any(row => row.grade == grade) }
  prove every parcel in all { rows.any(row => row.grade == parcel.old_grade) }

  prove every parcel in all { rows.any(row => row.grade == parcel.new_grade) }

  prove every row in rows { row.old_tonnes >= 0 and row.new_tonnes >= 0 }
  rows.filter(row => row.old_tonnes > 0 or row.new_tonnes > 0)
}

// Returns each row's part of a category's new tonnes, which is 0 for a row of another category.
pub fn new_parts(rows: [GradeRow], category: Category) -> List<Tonnes> {
  rows.map(row => if category_of(row.grade) == category { row.new_tonnes } else { 0 })
}

pub fn new_tonnes_in(rows: [GradeRow], category: Category) -> Tonnes {
  claim result == new_total(rows, category)

  new_parts(rows, category).sum()
}

pub proof fn categories_add_up(rows: [GradeRow]) {
  claim new_total(rows, :saleable) + new_total(rows, :waste) + new_total(rows, :ungraded)
    == rows.sum(row => row.new_tonnes)
}

// The rows of different grades add up to the stone that has one of those grades.
proof fn none_counts_twice(all: [Parcel], rows: [GradeRow]) {
  require rows.all_distinct(row => row.grade)
  require every row in rows { row.adds_up(all) }

  claim rows.sum(row => row.old_tonnes) == all.sum(parcel => {
    if rows.any(row => row.grade == parcel.old_grade) { parcel.tonnes } else { 0 }
  })

  claim rows.sum(row => row.new_tonnes) == all.sum(parcel => {
    if rows.any(row => row.grade == parcel.new_grade) { parcel.tonnes } else { 0 }
  })

  claim every category: Category {
    new_total(rows, category) == all.sum(parcel => {
      is_listed = rows.any(row => row.grade == parcel.new_grade)
      if is_listed and category_of(parcel.new_grade) == category { parcel.tonnes } else { 0 }
    })
  }

  if rows.size > 0 { none_counts_twice(all, rows[..rows.size - 1]) }
}
