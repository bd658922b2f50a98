// Samples, and the exact numbers that they're measured in. Nothing here is ever rounded.

pub const places = 9
pub type Number = Decimal(9)

// The bound keeps a length times a grade within an i128, even summed down a whole hole.
pub type Measure = Number where 0 <= it <= 1_000_000_000, "must be from 0 to 1,000,000,000"

pub data Sample { from: Measure, to: Measure, grade: Measure } where from < to

// A hole's assayed core, from the top down. Core is missing wherever a sample doesn't begin at the
// depth where the one above it ends.
pub type Samples = List<Sample> where is_in_depth_order(it)

pub fn is_in_depth_order(samples: [Sample]) -> Bool {
  every at in 1..samples.size { samples[at - 1].to <= samples[at].from }
}

pub data Hole { name: Text, samples: Samples }
