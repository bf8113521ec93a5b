// Stone and benches that several modules' tests share.
import ./survey { Assay, Bench, Benches }

pub const limestone = Assay { cao: 54, mgo: 1, sio2: 1 }
pub const shale = Assay { cao: 20, mgo: 3, sio2: 45 }

pub const two_benches: Benches = [
  Bench { name: "upper", crest: 100, floor: 90 },
  Bench { name: "lower", crest: 90, floor: 80 },
]
