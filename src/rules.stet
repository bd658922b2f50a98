// What a stretch is, and the limits that it has to keep.
import ./samples { Measure }

// Waste is core whose grade is below the cutoff. A waste limit of none allows any amount.
pub data Limits {
  cutoff: Measure,
  min_length: Measure = 0,
  max_waste: Measure? = none,
  max_waste_run: Measure? = none,
}

// The slice `start..end` of a hole's samples, so it can't split one.
pub data Stretch { start: Size, end: Size } where start < end

// A length times a grade, in the product of their units, so it has 18 decimal places. A score is
// the metal above the cutoff.
pub type Metal = i128
