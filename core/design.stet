// What a user gets back.
import ./factors { Setting }

pub data Run {
  // One for each factor, in the study's order.
  settings: List<Setting>,
  // Blocks are numbered from 1. It's none if the study has no blocks.
  block: Int?,
  is_completed: Bool,
}

// How well one coefficient will be estimated. The unit is the standard deviation of a run's noise.
pub data Precision { effect: Text, standard_error: F64 }

// Settings at which the predicted mean is at least as uncertain as at any that differ in one
// factor. The unit is the same as a Precision's.
pub data WeakSpot { settings: List<Setting>, standard_error: F64 }

pub data Design {
  factors: List<Text>,
  runs: List<Run>,
  // The natural logarithm of the information matrix's determinant. More is better.
  score: F64,
  precisions: List<Precision>,
  // The weakest comes first.
  weak_spots: List<WeakSpot>,
  // Whether every allowed combination was tried. If not, a weaker spot may have been missed.
  is_weakest_exact: Bool,
}
