// What a user gets back.
import ./factors { Setting }

pub data Run {
  // One for each factor, in the study's order.
  settings: List<Setting>,
  // Blocks are numbered from 1. It's none if the study has no blocks.
  block: Int?,
  is_completed: Bool,
}

// How well one coefficient will be estimated. The unit is the standard deviation of a run's noise.
pub data Precision { effect: Text, standard_error: F64 }

pub data Design {
  factors: List<Text>,
  runs: List<Run>,
  // The natural logarithm of the information matrix's determinant. More is better.
  score: F64,
  precisions: List<Precision>,
}
