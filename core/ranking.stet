// Runs many starts, and returns the best sheet that any of them reaches.
import parallel
import ./centers
import ./chance
import ./exchange { Sheet, least_ratio }
import ./factors { Point }
import ./order { reordered }
import ./refusal { Refusal }
import ./start { Outcome, improved, is_sound, run_start }
import ./study { Problem }
import ./valid { is_valid_sheet }

// A tie goes to the earlier start, even if rounding favors the later one.
fn is_better(later: F64, earlier: F64) -> Bool { later > earlier + least_ratio.ln() }

// A sheet can take many MB. So with more starts than this, none keeps its own, and the winner is
// run again, which adds little to the time of so many.
const few_starts = 8

// What's remembered of a start.
data Trial { start: Int, score: F64, outcome: Outcome? }

spec fn is_sound_trial(problem: Problem, trial: Trial) -> Bool {
  if trial.outcome is some(outcome) { is_sound(problem, outcome) } else { true }
}

fn Trial.new(problem: Problem, seed: Int, start: Int, is_kept: Bool) -> Trial {
  claim if succeeds { is_sound_trial(problem, result) }

  outcome = run_start(problem, seed, start)
  Trial { start, score: outcome.score(), outcome: if is_kept { outcome } else { none } }
}

fn keep_better(edit best: Trial, take other: Trial) {
  claim identical(best, old best) or identical(best, old other)

  if is_better(other.score, best.score) { best = other }
}

fn best_of(problem: Problem, seed: Int, from: Int, to: Int, is_kept: Bool) -> Trial {
  require from < to
  claim if succeeds { is_sound_trial(problem, result) }

  var best = Trial.new(problem, seed, from, is_kept)
  for start in from + 1..to {
    keep_better(edit best, Trial.new(problem, seed, start, is_kept))
  }

  best
}

fn best_outcome(problem: Problem, starts: Size, seed: Int) -> Outcome {
  require starts > 0
  claim if succeeds { is_sound(problem, result) }

  parts = min(starts, 64)
  trials = parallel.filled_by(parts, part => {
    best_of(problem, seed, starts * part / parts, starts * (part + 1) / parts, starts <= few_starts)
  })

  // This step keeps the proof from having to look inside the parallel loop on each pass below.
  prove every each in trials { is_sound_trial(problem, each) }
  var best = copy trials[0]
  for at in 1..parts { keep_better(edit best, trials[at]) }

  best.outcome else run_start(problem, seed, best.start)
}

// Returns the best sheet that any start reaches.
pub fn best_sheet(problem: Problem, starts: Size, seed: Int) -> Sheet {
  require starts > 0
  claim if succeeds {
    is_valid_sheet(problem, result.points) and result.is_fresh(problem, 0.0)
  }

  best = centers.find_or_blame(problem, tried => sheet_of(tried, best_outcome(tried, starts, seed)))
  reordered(problem, best, seed)
}

fn sheet_of(problem: Problem, take outcome: Outcome) -> Sheet {
  claim if succeeds { (old outcome) is :found(sheet) and identical(result, sheet) }

  match take outcome {
    :found(sheet) => sheet
    :singular(column) => fail Refusal.cannot_estimate(problem.model.columns[column].name())
    :gave_up => fail Refusal.too_many_dead_ends
  }
}

// Returns the best sheet that any start reaches. The plain sheet is the first, so there is one.
pub fn guarded_sheet(problem: Problem, plain: [Point], starts: Size, seed: Int) -> Sheet {
  require starts > 0
  proved require is_valid_sheet(problem, plain)
  claim if succeeds { is_valid_sheet(problem, result.points) }

  var rng = chance.stream(seed, :climb_from_plain)
  var best = improved(problem, plain, edit rng)
  outcome = best_outcome(problem, starts, seed)
  if is_better(outcome.score(), best.merit.score()) and outcome is :found(sheet) { best = sheet }

  // The plain sheet is in a random order already.
  if best.points == plain { best } else { reordered(problem, best, seed) }
}
