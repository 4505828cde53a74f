// Chooses the runs of an experiment so that a stated model is estimated as precisely as possible.

pub module

import ./core/audit
import ./core/choice { Choice }
import ./core/design
import ./core/factors
import ./core/layout
import ./core/leaks
import ./core/model
import ./core/prediction
import ./core/ranking
import ./core/refusal
import ./core/region
import ./core/sheet
import ./core/study { Problem }
import ./core/suspects

pub type Starts = study.Starts

// What goes in.
pub type Study = study.Study
pub type Factor = factors.Factor
pub type Levels = factors.Levels
pub type Setting = factors.Setting
pub type Effect = model.Effect
pub type Suspicion = suspects.Suspicion
pub type Rule = region.Rule
pub type Condition = region.Condition
pub type Blocks = layout.Blocks
pub type Options = study.Options

// What comes out.
pub type Design = design.Design
pub type Run = design.Run
pub type Precision = design.Precision
pub type WeakSpot = design.WeakSpot
pub type Suspect = design.Suspect
pub type Leak = design.Leak
pub type Refusal = refusal.Refusal

// Returns the most informative sheet that the search finds, and how good it is.
pub fn plan(study: Study, options: Options = Options {}) -> Design fails Refusal {
  // The sheet has the requested size, and that's at least one run for each coefficient.
  claim if succeeds {
    result.runs.size == study.runs and result.precisions.size <= study.runs
  }

  // Those are the coefficients of all the effects that were asked for, and of the intercept.
  claim if succeeds {
    model.have_coefficients(study.factors, study.effects, result.precisions.size)
  }

  // The sheet starts with all the completed runs, unchanged, and calls no other run completed.
  claim if succeeds {
    study.completed.size <= result.runs.size and every at, run in result.runs {
      run.is_completed == (at < study.completed.size)
        and if run.is_completed { identical(run.settings, study.completed[at]) }
    }
  }

  // Each run has the number of the block that the study puts it in.
  claim if succeeds {
    every at, run in result.runs {
      if study.blocks is :unblocked {
        run.block is none
      } else {
        run.block is some(number) and layout.is_in_block(study.blocks, number - 1, at)
      }
    }
  }

  // No new run is forbidden, or has a setting that wasn't offered.
  claim if succeeds {
    sheet.avoids_forbidden(study, result.runs) and sheet.uses_offered(study, result.runs)
  }

  // No hard-to-change factor changes inside a block.
  claim if succeeds { sheet.holds_hard_factors(study, result.runs) }

  // The sheet has at least as many center runs as were asked for.
  claim if succeeds { sheet.has_center_runs(study, result.runs) }

  // Every figure is worked out from the very runs on the sheet. That's the plain sheet, or else it
  // scores more, and its efficiency is measured against the plain one.
  claim if succeeds {
    Problem.new(study, options) returns problem and any chosen: Choice {
      sheet.are_points_of(problem, result.runs, chosen.points)
        and chosen.is_fresh(problem)
        and sheet.reports(result, chosen)
        and prediction.find_peaks(problem, chosen.information, options) returns peaks
        and sheet.lists(result, problem, peaks)
        and identical(result.suspects, leaks.report(problem, chosen.points, chosen.information))
        and ranking.best_sheet(problem, options.starts, options.seed) returns plain
        and chosen.follows_from(problem, plain.points)
    }
  }

  // Guarding against suspected effects never takes the sheet below the least efficiency.
  claim if succeeds { result.efficiency >= study.least_efficiency - 1e-9 }

  // Each weak spot is a run that the study allows, and there are no more than were asked for.
  claim if succeeds {
    result.weak_spots.size <= options.weak_spots
      and every spot in result.weak_spots { sheet.allows(study, spot.settings) }
  }

  // The audit checks the new runs again, and adds up each rule's sum in a way of its own.
  claim if succeeds {
    every at in study.completed.size..result.runs.size { audit.may_add(study, result.runs, at) }
  }

  problem = Problem.new(study, options)
  best = choice.choose(problem, options)
  runs = sheet.runs_of(study, problem, best.points)
  for at in study.completed.size..runs.size {
    if not audit.may_add(study, runs, at) { panic("the search chose a run that breaks the rules") }
  }

  peaks = prediction.find_peaks(problem, best.information, options)
  Design {
    factors: study.factors.map(factor => factor.name),
    runs,
    score: best.score,
    precisions: List.filled_by(problem.model.columns.size, at => Precision {
      effect: problem.model.columns[at].name(),
      standard_error: best.information.inverse[at][at].sqrt(),
    }),
    weak_spots: sheet.weak_spots_at(proof_only(study), problem, peaks.highest_first),
    is_weakest_exact: peaks.is_first_exact,
    efficiency: best.efficiency,
    suspects: leaks.report(problem, best.points, best.information),
  }
}
