// Stone and benches that several modules' tests share.
import ./legacy { Grade, Legacy }
import ./survey { Assay, Bench, Benches, Depth, Dip, Hole, Sample, Samples }

pub const limestone = Assay { cao: 54, mgo: 1, sio2: 1 }
pub const shale = Assay { cao: 20, mgo: 3, sio2: 45 }

pub const two_benches: Benches = [
  Bench { name: "upper", crest: 100, floor: 90 },
  Bench { name: "lower", crest: 90, floor: 80 },
]

pub fn sample(from: Depth, to: Depth, assay: Assay?) -> Sample { Sample { from, to, assay } }

// A hole that starts at the crest of the upper bench.
pub fn hole_of(take samples: Samples, dip: Dip = 90, depth: Depth = 20) -> Hole {
  Hole { name: "H1", collar: 100, dip, depth, samples }
}

pub fn grade_of(assay: Assay) -> Grade {
  Legacy.grades([assay])[0] else panic("an average has a grade")
}
