import ./fixtures { grade_of, graded, limestone, shale }
import ./legacy { Graded }

fn named(name: Str) -> Graded {
  Graded { average: limestone, grade: Grade { name, is_saleable: true } }
}

test "the grades are in order of name, and ungraded is last" {
  all = [Parcel { tonnes: 1 }]
    + ["waste", "lime", "Top", "waste"].map(name => Parcel { tonnes: 1, by_length: named(name) })
  expect of_parcels(all).map(row => row.grade?.name) == ["Top", "lime", "waste", none]
}

test "a grade that's only old has no blend, and one with no tonnes has no row" {
  all = [
    Parcel { tonnes: 7, by_midpoint: graded(limestone), by_length: graded(shale) },
    Parcel { tonnes: 0, by_midpoint: named("cement"), by_length: graded(limestone) },
    Parcel { tonnes: 0 },
  ]
  expect of_parcels(all) == [
    GradeRow { grade: grade_of(limestone), old_tonnes: 7, new_tonnes: 0, blend: none },
    GradeRow { grade: grade_of(shale), old_tonnes: 0, new_tonnes: 7, blend: shale },
  ]
}
