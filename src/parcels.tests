import ./fixtures { grade_of, hole_of, limestone, sample, shale, two_benches }
import ./survey { Area, Depth }

// A hole that's limestone as far as it goes.
fn hole_to(name: Str, depth: Depth) -> Hole {
  Hole { ..hole_of([sample(0, depth, limestone)], depth: depth), name }
}

// Each hole stands for 1,000 t in each bench.
fn parcels_in(bench: Bench, holes: [Hole]) -> List<Parcel> {
  weighing = Weighing { density: 2, areas: Map.of(holes, hole => (hole.name, Area(50))) }
  all = blocks.of_holes(holes, two_benches, 75)
  in_bench(holes, bench, all.filter(block => block.bench == bench.name), weighing)
}

test "stone that a hole stops short of still counts, as ungraded both ways" {
  lime = grade_of(limestone)
  expect parcels_in(two_benches[1], [hole_to("A", 10), hole_to("B", 20)]) == [
    Parcel { tonnes: 1000 },
    Parcel { tonnes: 1000, sampled: 1000, old_grade: lime, new_grade: lime, average: limestone },
  ]
}

test "sampled tonnes are rounded up, and a block that isn't graded has none" {
  holes = [hole_to("A", 7.499), hole_to("B", 7.5), hole_to("C", 7.501)]
  expect parcels_in(two_benches[0], holes).map(parcel => parcel.sampled) == [0, 750, 751]
}

fn parcel_of(tonnes: Tonnes, average: Assay) -> Parcel {
  Parcel { tonnes, new_grade: grade_of(average), average }
}

test "a blend weighs each average by its tonnes, and halves round up" {
  expect blend([parcel_of(3, limestone), parcel_of(1, shale)])
    == Assay { cao: 45.5, mgo: 1.5, sio2: 12 }

  richer = Assay { cao: 54.01, mgo: 1.01, sio2: 1.01 }
  expect blend([parcel_of(500, limestone), parcel_of(500, richer)]) == richer
  expect blend([parcel_of(501, limestone), parcel_of(500, richer)]) == limestone
}

test "ungraded stone has no part in a blend, even if it had an old grade" {
  ungraded = Parcel { tonnes: 1000, old_grade: grade_of(shale) }
  expect blend([ungraded, parcel_of(1, limestone)]) == limestone
  expect blend([ungraded, parcel_of(0, limestone)]) is none
  expect blend([]) is none
}

test "a blend of measured stone takes in an ungraded block at its full tonnes" {
  all = [parcel_of(3, limestone), Parcel { tonnes: 1, average: shale }, Parcel { tonnes: 1000 }]
  expect blend(all) == limestone
  expect blend(all, :measured) == Assay { cao: 45.5, mgo: 1.5, sio2: 12 }
}

test "thousands of the largest blocks can be blended" {
  expect blend(List.filled(5000, parcel_of(1_000_000_000_000, limestone))) == limestone
}
