// Chooses between the plain sheet and one that guards against the suspected effects.
import ./factors { Point }
import ./information { Information, Singular }
import ./merit { Floor }
import ./ranking
import ./refusal { Refusal }
import ./study { Options, Problem }
import ./valid { is_valid_sheet }

// A sheet and its figures. `information` is for the required effects alone.
pub data Choice { points: List<Point>, information: Information, score: F64, efficiency: F64 }

// Whether the information and the score are exactly what working them out from the points gives.
pub spec fn Choice.is_fresh(self, problem: Problem) -> Bool {
  problem.information(@points) returns fresh
    and identical(fresh, @information)
    and if problem.suspects.is_empty() {
      identical(@score, fresh.score)
    } else {
      problem.whole_information(@points) returns whole and identical(@score, whole.score)
    }
}

// Whether it's the plain sheet, or else scores more and has its efficiency measured against that.
pub spec fn Choice.follows_from(self, problem: Problem, plain: [Point]) -> Bool {
  (@points == plain and @efficiency == 1.0)
    or (not problem.suspects.is_empty()
      and problem.whole_information(plain) returns whole
      and @score > whole.score
      and problem.information(plain) returns required
      and identical(
        @efficiency,
        merit.efficiency_of(@information.score, required.score, problem.model.columns.size),
      ))
}

pub fn choose(problem: Problem, options: Options) -> Choice {
  proved require problem.floor is none and problem.least_efficiency <= 1.0
  claim if succeeds {
    is_valid_sheet(problem, result.points) and result.is_fresh(problem)
  }

  claim if succeeds { result.efficiency >= problem.least_efficiency - 1e-9 }
  claim if succeeds {
    ranking.best_sheet(problem, options.starts, options.seed) returns plain
      and result.follows_from(problem, plain.points)
  }

  plain = ranking.best_sheet(problem, options.starts, options.seed)
  information = plain.merit.information
  if problem.suspects.is_empty() {
    return Choice { points: plain.points, information, score: information.score, efficiency: 1.0 }
  }

  // The plain sheet can estimate the required effects, so this only fails if a column overflows.
  guard(problem, plain.points, options) catch Singular(e) {
    fail Refusal.cannot_estimate(problem.suspects.whole_model.columns[e.column].name())
  }
}

// The search only proposes a sheet. It's taken if its figures, worked out afresh, call for that.
fn guard(problem: Problem, plain: [Point], options: Options) -> Choice {
  proved require is_valid_sheet(problem, plain) and not problem.suspects.is_empty()
  claim if succeeds {
    is_valid_sheet(problem, result.points) and result.is_fresh(problem)
  }

  claim if succeeds { result.follows_from(problem, plain) }
  claim if succeeds {
    result.efficiency == 1.0 or result.efficiency >= problem.least_efficiency - 1e-9
  }

  guarded = problem.guarded(plain)
  floor = guarded.floor else panic("a guarded problem has a floor")
  fallback = Choice { ..rate(problem, floor, plain), efficiency: 1.0 }
  proposed = ranking.guarded_sheet(guarded, plain, options.starts, options.seed)
  found = rate(problem, floor, proposed.points)
  if floor.allows(found.efficiency) and found.score > fallback.score { found } else { fallback }
}

fn rate(problem: Problem, floor: Floor, points: [Point]) -> Choice {
  claim if succeeds {
    result.points == points
      and identical(result.efficiency, floor.efficiency(result.information.score))
      and problem.information(points) returns fresh
      and identical(result.information, fresh)
      and problem.whole_information(points) returns whole
      and identical(result.score, whole.score)
  }

  information = problem.information(points)
  Choice {
    points,
    score: problem.whole_information(points).score,
    efficiency: floor.efficiency(information.score),
    information,
  }
}
