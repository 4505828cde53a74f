// Turns the search's levels back into the study's settings, and says what a user may rely on.
import ./choice { Choice }
import ./design { Design, Run, WeakSpot }
import ./factors { Point, Setting }
import ./prediction { Peak, Peaks }
import ./region
import ./study { Problem, Study }
import ./valid { is_valid_run, is_valid_sheet }

// No new run is forbidden.
pub spec fn avoids_forbidden(study: Study, runs: [Run]) -> Bool {
  names = study.factors.map(factor => factor.name)
  every at in study.completed.size..runs.size {
    not region.forbids(study.forbidden, names, runs[at].settings)
  }
}

// Each new run has an offered setting for each factor. The exception is a hard factor in a block
// that has a completed run, whose setting has to be kept.
pub spec fn uses_offered(study: Study, runs: [Run]) -> Bool {
  done = study.completed.size
  every at in done..runs.size {
    run = runs[at]
    is_started = done > 0 and run.block is not none and run.block == runs[done - 1].block
    run.settings.size == study.factors.size and every column, factor in study.factors {
      factor.offers(run.settings[column]) or (is_started and study.hard_to_change.has(factor.name))
    }
  }
}

// Any two runs of a block, completed or new, have the same setting of each hard factor.
pub spec fn holds_hard_factors(study: Study, runs: [Run]) -> Bool {
  every column, factor in study.factors {
    if study.hard_to_change.has(factor.name) {
      every one in runs, other in runs {
        if one.block == other.block { one.settings.get(column) == other.settings.get(column) }
      }
    }
  }
}

// Whether each factor is at its center.
pub spec fn is_center_run(study: Study, run: Run) -> Bool {
  run.settings.size == study.factors.size
    and every column, factor in study.factors { factor.has_center(run.settings[column]) }
}

pub spec fn has_center_runs(study: Study, runs: [Run]) -> Bool {
  runs.count(run => is_center_run(study, run)) >= study.center_runs
}

proof fn centers_are_counted(study: Study, problem: Problem, runs: [Run], points: [Point]) {
  require factors.stand_for(problem.axes, study.factors), are_points_of(problem, runs, points)
  claim runs.count(run => is_center_run(study, run)) >= valid.center_count(problem, points)

  if runs.size > 0 {
    last = runs.size - 1
    prove if points[last] == problem.center { is_center_run(study, runs[last]) }
    centers_are_counted(study, problem, runs[..last], points[..last])
  }
}

// Whether the points have the runs' settings.
pub spec fn are_points_of(problem: Problem, runs: [Run], points: [Point]) -> Bool {
  points.size == runs.size
    and every at, run in runs { factors.has_settings(problem.axes, points[at], run.settings) }
}

// Whether the design's score, efficiency and standard errors are those of this choice.
pub spec fn reports(design: Design, choice: Choice) -> Bool {
  identical(design.score, choice.score)
    and identical(design.efficiency, choice.efficiency)
    and every at, precision in design.precisions {
      choice.information.inverse.get(at) is some(row)
        and row.get(at) is some(variance)
        and identical(precision.standard_error, variance.sqrt())
    }
}

// These claims come from the search's, and owe nothing to the audit.
pub fn runs_of(study: Study, problem: Problem, points: [Point]) -> List<Run> {
  proved require problem.stands_for(study) and is_valid_sheet(problem, points)
  claim result.size == study.runs and are_points_of(problem, result, points)
  claim avoids_forbidden(study, result) and uses_offered(study, result)
  claim holds_hard_factors(study, result) and has_center_runs(study, result)

  runs = List.filled_by(study.runs, at => run_at(study, problem, points, at))
  prove every at, run in runs { is_run_of(study, problem, points, at, run) }
  prove every at in study.completed.size..runs.size {
    not region.forbids(study.forbidden, study.factors.map(factor => factor.name), runs[at].settings)
  } by {
    prove region.names_of(problem.axes) == study.factors.map(factor => factor.name)
    region.permits_the_unforbidden(
      problem.region,
      problem.axes,
      study.forbidden,
      points[at],
      runs[at].settings,
    )
  }

  proof centers_are_counted(study, problem, runs, points)
  runs
}

spec fn is_run_of(study: Study, problem: Problem, points: [Point], at: Int, run: Run) -> Bool {
  done = study.completed.size
  any index, block in problem.layout.blocks {
    block.from <= at < block.to
      and block.to <= points.size
      and (if study.blocks is :unblocked {
        run.block is none
      } else {
        run.block is some(number) and number == index + 1
      })
      and run.is_completed == (at < done)
      and if at < done {
        identical(run.settings, study.completed[at])
      } else {
        region.is_run_at(problem.axes, points[at], run.settings)
          and is_valid_run(problem, points[at], points[block.from], block.from < done)
      }
  }
}

fn run_at(study: Study, problem: Problem, points: [Point], at: Size) -> Run {
  claim if problem.stands_for(study) and valid.has_valid_runs(problem, points) {
    is_run_of(study, problem, points, at, result)
  }

  block: Int? = if study.blocks is :unblocked { none } else { problem.layout.block_of(at) + 1 }
  if study.completed.get(at) is some(settings) {
    return Run { settings, block, is_completed: true }
  }

  Run { settings: factors.settings_at(problem.axes, points[at]), block, is_completed: false }
}

// Whether each setting is offered, and no rule forbids them together.
pub spec fn allows(study: Study, settings: [Setting]) -> Bool {
  settings.size == study.factors.size
    and (every column, factor in study.factors { factor.offers(settings[column]) })
    and not region.forbids(study.forbidden, study.factors.map(factor => factor.name), settings)
}

// Whether the design's weak spots are these peaks.
pub spec fn lists(design: Design, problem: Problem, peaks: Peaks) -> Bool {
  design.is_weakest_exact == peaks.is_first_exact
    and are_spots_of(problem, design.weak_spots, peaks.highest_first)
}

spec fn are_spots_of(problem: Problem, spots: [WeakSpot], peaks: [Peak]) -> Bool {
  spots.size == peaks.size and every at, peak in peaks {
    region.is_run_at(problem.axes, peak.point, spots[at].settings)
      and identical(spots[at].standard_error, peak.variance.sqrt())
  }
}

pub fn weak_spots_at(study: ProofOnly<Study>, problem: Problem, peaks: [Peak]) -> List<WeakSpot> {
  proved require problem.stands_for(study)
  proved require every peak in peaks { prediction.is_allowed(problem, peak.point) }
  claim are_spots_of(problem, result, peaks)
    and every spot in result { allows(study, spot.settings) }

  spots = peaks.map(peak => WeakSpot {
    settings: factors.settings_at(problem.axes, peak.point),
    standard_error: peak.variance.sqrt(),
  })

  prove every at, spot in spots { allows(study, spot.settings) } by {
    prove region.names_of(problem.axes) == study.factors.map(factor => factor.name)
    region.permits_the_unforbidden(
      problem.region,
      problem.axes,
      study.forbidden,
      peaks[at].point,
      spot.settings,
    )
  }

  spots
}
