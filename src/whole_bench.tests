import ./fixtures { grade_of, limestone, shale }

fn sampled_parcel(tonnes: Tonnes, sampled: Tonnes, average: Assay) -> Parcel {
  Parcel { tonnes, sampled, new_grade: grade_of(average), average }
}

test "a bench's tonnes go by the new grades, and its average takes in the waste" {
  all = [
    sampled_parcel(600, 600, limestone),
    Parcel { ..sampled_parcel(200, 150, shale), old_grade: grade_of(limestone) },
    Parcel { tonnes: 100, old_grade: grade_of(limestone) },
  ]
  found = totals_of("upper", all, 75)
  expect Category.all.map(category => grade_rows.new_tonnes_in(found.by_grade, category))
    == [600, 200, 100]
  expect found == BenchTotals {
    bench: "upper",
    tonnes: 900,
    sampled: 750,
    blends: Blends {
      first: Assay { cao: 45.5, mgo: 1.5, sio2: 12 },
      second: Assay { cao: 45.5, mgo: 1.5, sio2: 12 },
    },
    by_grade: [
      GradeRow { grade: grade_of(limestone), old_tonnes: 300, new_tonnes: 600, blend: limestone },
      GradeRow { grade: grade_of(shale), old_tonnes: 0, new_tonnes: 200, blend: shale },
      GradeRow { grade: none, old_tonnes: 600, new_tonnes: 100, blend: none },
    ],
  }
}

test "a bench that's a tonne short of its share is ungraded, however good its blocks are" {
  enough = totals_of("upper", [sampled_parcel(800, 750, limestone), Parcel { tonnes: 200 }], 75)
  expect enough.blends?.first == limestone and enough.percent_sampled() == 75

  short = totals_of("upper", [sampled_parcel(800, 749, limestone), Parcel { tonnes: 200 }], 75)
  expect short.blends is none and short.percent_sampled() == 74
}

test "a bench with no tonnes is ungraded and 0% sampled, even if it has a graded block" {
  empty = totals_of("upper", List.filled(each(0, 1), sampled_parcel(0, 0, limestone)), 1)
  expect empty.blends is none and empty.percent_sampled() == 0
}
