// Runs many starts, and returns the best sheet that any of them reaches.
import parallel
import ./centers
import ./chance
import ./exchange { Sheet, least_ratio }
import ./factors { Point }
import ./order { reordered }
import ./refusal { Refusal }
import ./start { Outcome, improved, is_sound, run_start }
import ./study { Problem }
import ./valid { is_valid_sheet }

// A tie goes to the earlier start, even if rounding favors the later one.
fn is_better(later: F64, earlier: F64) -> Bool { later > earlier + least_ratio.ln() }

// A sheet can take many MB. So with more starts than this, none keeps its own, and the winner is
// run again, which adds little to the time of so many.
const few_starts = 8

// The most ranges that the starts are split into, for the cores to share.
const max_ranges = 64

data Trial { start: Size, score: F64 }

// Returns the best of the trials from..to.
fn best_trial(from: Size, to: Size, trial_at: fn(Size) -> Trial fails Refusal) -> Trial {
  require from < to

  var best = trial_at(from)
  for at in from + 1..to {
    other = trial_at(at)
    if is_better(other.score, best.score) { best = other }
  }

  best
}

// Runs every start, keeping only scores, and returns the number of the best.
fn best_start(problem: Problem, starts: Size, seed: Int) -> Size {
  ranges = min(starts, max_ranges)
  winners = parallel.filled_by(ranges, at => {
    best_trial(starts * at / ranges, starts * (at + 1) / ranges, start => {
      Trial { start, score: run_start(problem, seed, start).score() }
    })
  })

  best_trial(0, ranges, at => winners[at]).start
}

fn best_outcome(problem: Problem, starts: Size, seed: Int) -> Outcome {
  require starts > 0
  claim if succeeds { is_sound(problem, result) }

  if starts > few_starts {
    winner = best_start(problem, starts, seed)
    return run_start(problem, seed, winner)
  }

  var outcomes = parallel.filled_by(starts, start => run_start(problem, seed, start))

  // This step keeps the proof from having to look inside the parallel loop again below.
  prove every outcome in outcomes { is_sound(problem, outcome) }
  best = best_trial(0, starts, start => Trial { start, score: outcomes[start].score() })
  outcomes.swap_remove(best.start)
}

// Returns the best sheet that any start reaches.
pub fn best_sheet(problem: Problem, starts: Size, seed: Int) -> Sheet {
  require starts > 0
  claim if succeeds {
    is_valid_sheet(problem, result.points) and result.is_fresh(problem, 0.0)
  }

  best = centers.find_or_blame(problem, tried => sheet_of(tried, best_outcome(tried, starts, seed)))
  reordered(problem, best, seed)
}

fn sheet_of(problem: Problem, take outcome: Outcome) -> Sheet {
  claim if succeeds { (old outcome) is :found(sheet) and identical(result, sheet) }

  match take outcome {
    :found(sheet) => sheet
    :singular(column) => fail Refusal.cannot_estimate(problem.model.columns[column].name())
    :gave_up => fail Refusal.too_many_dead_ends
  }
}

// Returns the best sheet that any start reaches. The plain sheet is the first, so there is one.
pub fn guarded_sheet(problem: Problem, plain: [Point], starts: Size, seed: Int) -> Sheet {
  require starts > 0
  proved require is_valid_sheet(problem, plain)
  claim if succeeds { is_valid_sheet(problem, result.points) }

  var rng = chance.stream(seed, :climb_from_plain)
  var best = improved(problem, plain, edit rng)
  outcome = best_outcome(problem, starts, seed)
  if is_better(outcome.score(), best.merit.score()) and outcome is :found(sheet) { best = sheet }

  // The plain sheet is in a random order already.
  if best.points == plain { best } else { reordered(problem, best, seed) }
}
