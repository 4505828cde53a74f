// Runs many starts, and returns the best sheet that any of them reaches.
import parallel
import ./centers
import ./chance
import ./exchange { Sheet, least_ratio }
import ./factors { Point }
import ./order { reordered }
import ./refusal { Refusal }
import ./start { Outcome, Starter, is_sound, repair_and_climb }
import ./study { Problem }
import ./valid { is_valid_sheet }

// A tie goes to the earlier start, even if rounding favors the later one.
fn is_better(later: F64, earlier: F64) -> Bool { later > earlier + least_ratio.ln() }

// A sheet can take many MB. So with more starts than this, none keeps its own, and the winner is
// run again, which adds little to the time of so many.
const few_starts = 8

// The most ranges that the starts are split into, for the cores to share.
const max_ranges = 64

data Trial { start: Size, score: F64 }

// Returns the best of the trials from..to.
fn best_trial(from: Size, to: Size, trial_at: fn(Size) -> Trial fails Refusal) -> Trial {
  require from < to

  var best = trial_at(from)
  for at in from + 1..to {
    other = trial_at(at)
    if is_better(other.score, best.score) { best = other }
  }

  best
}

// Runs every start, keeping only scores, and returns the number of the best.
fn best_start(starter: Starter, starts: Size) -> Size {
  ranges = min(starts, max_ranges)
  winners = parallel.filled_by(ranges, at => {
    best_trial(starts * at / ranges, starts * (at + 1) / ranges, start => {
      Trial { start, score: starter.run(start).score() }
    })
  })

  best_trial(0, ranges, at => winners[at]).start
}

fn best_outcome(starter: Starter, starts: Size) -> Outcome {
  require starts > 0
  claim if succeeds { is_sound(starter.problem, result) }

  if starts > few_starts { return starter.run(best_start(starter, starts)) }
  var outcomes = parallel.filled_by(starts, start => starter.run(start))

  // This step keeps the proof from having to look inside the parallel loop again below.
  prove every outcome in outcomes { is_sound(starter.problem, outcome) }
  best = best_trial(0, starts, start => Trial { start, score: outcomes[start].score() })
  outcomes.swap_remove(best.start)
}

// Returns the best sheet that any start reaches.
pub fn best_sheet(problem: Problem, starts: Size, seed: Int) -> Sheet {
  require starts > 0
  claim if succeeds {
    is_valid_sheet(problem, result.points) and result.is_fresh(problem, 0.0)
  }

  best = centers.find_or_blame(problem, tried => {
    sheet_of(tried, best_outcome(Starter.plain(tried, seed), starts))
  })

  reordered(problem, best, seed)
}

fn sheet_of(problem: Problem, take outcome: Outcome) -> Sheet {
  claim if succeeds { (old outcome) is :found(sheet) and identical(result, sheet) }

  match take outcome {
    :found(sheet) => sheet
    :singular(column) => fail Refusal.cannot_estimate(problem.model.columns[column].name())
    :gave_up => fail Refusal.too_many_dead_ends
  }
}

// The same, for a problem that guards against suspected effects, and has a floor on efficiency. The
// plain sheet counts as the first start, so there is a best one.
pub fn guarded_sheet(problem: Problem, plain: [Point], starts: Size, seed: Int) -> Sheet {
  require starts > 0
  proved require is_valid_sheet(problem, plain)
  claim if succeeds { is_valid_sheet(problem, result.points) }

  var rng = chance.stream(seed, :climb_from_plain)
  var best = repair_and_climb(problem, plain, edit rng)
  outcome = best_guarded_outcome(problem, plain, starts, seed)
  if is_better(outcome.score(), best.merit.score()) and outcome is :found(sheet) { best = sheet }

  // The plain sheet is in a random order already.
  if best.points == plain { best } else { reordered(problem, best, seed) }
}

fn best_guarded_outcome(problem: Problem, plain: [Point], starts: Size, seed: Int) -> Outcome {
  require starts > 0
  claim if succeeds { is_sound(problem, result) }

  // If the plain sheet is singular at a mild variance, no start has a floor to be prepared against.
  starter = Starter.guarded(problem, plain, seed) catch e { return :singular(column: e.column) }
  best_outcome(starter, starts)
}
