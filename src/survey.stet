// What's known of the quarry: its benches, its drill holes and their samples.

// Lengths are whole millimetres, so they add up exactly.
pub type Metres = Decimal(3)
pub type Percent = Decimal(2)
pub type Degrees = Decimal(2)
pub type SquareMetres = Decimal(2)
pub type TonnesPerCubicMetre = Decimal(2)

// These ranges are far beyond any quarry's, and keep the arithmetic from overflowing.
pub type Elevation = Metres where -100_000 <= it <= 100_000, "must be from -100000 to 100000"

// A distance along a hole from its collar, which is where it enters the ground.
pub type Depth = Metres where 0 <= it <= 100_000, "must be from 0 to 100000"

pub type Dip = Degrees
  where 0 < it <= 90, "must be the degrees below horizontal, above 0 and at most 90"

pub type Content = Percent where 0 <= it <= 100, "must be from 0 to 100"

// The ground that a hole stands for, as seen from above.
pub type Area = SquareMetres where 0 < it <= 1_000_000, "must be above 0 and at most 1000000"

pub type Density = TonnesPerCubicMetre where 1 <= it <= 5, "must be from 1 to 5"

// A chemical analysis of the stone.
pub data Assay { cao: Content, mgo: Content, sio2: Content }

// A length of a hole. It has no assay if its core was lost.
pub data Sample { from: Depth, to: Depth, assay: Assay? } where from < to

pub data Bench { name: Text, crest: Elevation, floor: Elevation } where floor < crest

// The benches from the top down, with each one starting where the one above it ends.
pub type Benches = List<Bench>
  where it.size > 0 and every i in 1..it.size { it[i].crest == it[i - 1].floor }

// A hole's samples from the top down. They may leave gaps, but don't overlap.
pub type Samples = List<Sample> where every i in 1..it.size { it[i - 1].to <= it[i].from }

pub data Hole { name: Text, collar: Elevation, dip: Dip, depth: Depth, samples: Samples }
  where every sample in samples { sample.to <= depth }
