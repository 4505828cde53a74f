// Chooses between the plain sheet and one that guards against the suspected effects.
import ./exchange
import ./factors { Point }
import ./information { Information, Singular }
import ./merit { Floor }
import ./refusal { Refusal }
import ./study { Options, Problem }

// A sheet and its figures. `information` is for the required effects alone.
pub data Choice { points: List<Point>, information: Information, score: F64, efficiency: F64 }

pub fn choose(problem: Problem, options: Options) -> Choice {
  plain = exchange.best_sheet(problem, options.starts, options.seed)
  information = plain.merit.information
  if problem.suspects.is_empty() {
    return Choice { points: plain.points, information, score: information.score, efficiency: 1.0 }
  }

  // The plain sheet can estimate the required effects, so this only fails if a column overflows.
  guard(problem, plain.points, options) catch Singular(e) {
    fail Refusal.cannot_estimate(problem.suspects.model.columns[e.column].name())
  }
}

// The search only proposes a sheet. It's taken if its figures, worked out afresh, call for that.
fn guard(problem: Problem, plain: [Point], options: Options) -> Choice {
  guarded = problem.guarded(plain)
  floor = guarded.floor else panic("a guarded problem has a floor")
  fallback = rate(problem, floor, plain)
  proposed = exchange.guarded_sheet(guarded, plain, options.starts, options.seed)
  found = rate(problem, floor, proposed.points)

  // A tie goes to the plain sheet, even if rounding favors the other.
  is_better = floor.is_reached(found.information.score) and found.score > fallback.score + 1e-9
  if is_better { found } else { fallback }
}

fn rate(problem: Problem, floor: Floor, points: [Point]) -> Choice {
  information = problem.information(points)
  Choice {
    points,
    score: problem.whole_information(points).score,
    efficiency: floor.efficiency(information.score),
    information,
  }
}
