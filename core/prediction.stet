// Finds the allowed settings at which the fitted model's predictions will be least certain.
import parallel
import random
import ./factors { Point }
import ./information { Information, Shift }
import ./study { Options, Problem }

// A climb here costs about as much as one run's share of a sheet's, so more of them are cheap.
const climbs_per_start = 4

// A smaller rise than this could be rounding error.
const least_rise = 1.0 + 1e-9

// No allowed change to one setting makes the variance larger.
pub data Peak { point: Point, variance: F64 }

pub data Peaks { highest_first: List<Peak>, is_first_exact: Bool }

pub fn find_peaks(problem: Problem, information: Information, options: Options) -> Peaks {
  // A sheet's starts have the streams from 0 up.
  var rng = random.stream(options.seed, -1)
  var origins = List<Point>()
  is_first_exact = can_scan(problem, options.max_scan)
  if is_first_exact and scan(problem, information) is some(highest) { origins.push(highest) }
  for _ in 0..climbs_per_start * options.starts {
    origins.push(problem.region.draw(problem.region.blank, edit rng) else break)
  }

  tops = Set.of(parallel.map(origins, origin => climb(problem, information, origin)))
  peaks = tops.map(point => Peak { point, variance: variance_at(problem, information, point) })
  sorted = peaks.sorted_by(peak => -peak.variance)
  Peaks { highest_first: sorted.first_items(options.weak_spots), is_first_exact }
}

fn variance_at(problem: Problem, information: Information, point: Point) -> F64 {
  information.leverage(problem.model.row_at(point)).variance
}

fn can_scan(problem: Problem, max_scan: Size) -> Bool {
  var combinations = 1
  for axis in problem.axes {
    combinations = combinations.checked_mul(axis.offered) else return false
  }

  combinations <= max_scan
}

// Tries every combination, and returns the allowed one with the largest variance.
fn scan(problem: Problem, information: Information) -> Point? {
  var point: Point = List.filled(problem.axes.size, Size(0)), highest: Peak? = none
  loop {
    if problem.region.allows(point) {
      variance = variance_at(problem, information, point)
      if variance > (highest?.variance else 0.0) { highest = Peak { point, variance } }
    }

    if not advance(problem, edit point) { return highest?.point }
  }
}

// Counts like an odometer, and returns false when it rolls over.
fn advance(problem: Problem, edit point: Point) -> Bool {
  for factor, axis in problem.axes {
    point[factor] = (point[factor] + 1) % axis.offered
    if point[factor] != 0 { return true }
  }

  false
}

// Changes one setting at a time to raise the variance, until none does.
fn climb(problem: Problem, information: Information, origin: Point) -> Point {
  var point = copy origin, amounts = List<F64>()
  var row = problem.model.row_at(point)
  var leverage = information.leverage(row)
  loop {
    before = leverage.variance
    for factor, axis in problem.axes {
      columns = problem.model.columns_using[factor]
      current = point[factor]
      var best = current, to_beat = leverage.variance * least_rise
      for level in 0..axis.offered {
        point[factor] = level
        if level == current or not problem.region.still_allows(point, factor) { continue }
        problem.model.differences(point, row, columns, edit amounts)
        variance = information.variance_after(leverage, Shift { columns, amounts })
        if variance > to_beat { (best, to_beat) = (level, variance) }
      }

      point[factor] = best
      if best == current { continue }
      row = problem.model.row_at(point)
      leverage = information.leverage(row)
    }

    if not (leverage.variance > before) { return point }
  }
}
