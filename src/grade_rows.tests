import ./fixtures { grade_of, limestone, shale }

fn named(name: Str) -> Grade { Grade { name, is_saleable: true } }

test "the grades are in order of name, and ungraded is last" {
  all = [Parcel { tonnes: 1 }] + ["waste", "lime", "Top", "waste"].map(name => Parcel {
    tonnes: 1,
    new_grade: named(name),
    average: limestone,
  })

  expect of_parcels(all).map(row => row.grade?.name) == ["Top", "lime", "waste", none]
}

test "a grade that's only old has no blend, and one with no tonnes has no row" {
  all = [
    Parcel {
      tonnes: 7,
      old_grade: grade_of(limestone),
      new_grade: grade_of(shale),
      average: shale,
    },
    Parcel {
      tonnes: 0,
      old_grade: named("cement"),
      new_grade: grade_of(limestone),
      average: limestone,
    },
    Parcel { tonnes: 0 },
  ]
  expect of_parcels(all) == [
    GradeRow { grade: grade_of(limestone), old_tonnes: 7, new_tonnes: 0, blend: none },
    GradeRow { grade: grade_of(shale), old_tonnes: 0, new_tonnes: 7, blend: shale },
  ]
}
