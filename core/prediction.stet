// Finds the allowed settings at which the fitted model's predictions will be least certain.
part peaks

import parallel
import ./chance
import ./factors { Level, Point, is_offered }
import ./information { Information, Leverage, Shift }
import ./refusal { Refusal }
import ./region { agree_apart_from, one_change }
import ./study { Options, Problem }

// A climb here costs about as much as one run's share of a sheet's, so more of them are cheap.
const climbs_per_start = 4

// Origins are climbed from once this many have gathered, so that more starts take no more memory.
const batch_size = 1000

// A smaller rise than this could be rounding error.
const least_rise = 1.0 + 1e-9

// No allowed change to one setting makes the variance larger.
pub data Peak { point: Point, variance: F64 }

pub data Peaks { highest_first: List<Peak>, is_first_exact: Bool }

pub fn find_peaks(problem: Problem, information: Information, options: Options) -> Peaks {
  claim if succeeds { result.highest_first.size <= options.weak_spots }
  claim if succeeds {
    every peak in result.highest_first {
      is_allowed(problem, peak.point)
        and is_peak(problem, information, peak.point)
        and identical(peak.variance, variance_at(problem, information, peak.point))
    }
  }

  // If the first is said to be exact, no allowed point beats it. There may be no first if none is
  // allowed, or none has a variance above zero.
  claim if succeeds and result.is_first_exact and options.weak_spots > 0 {
    is_upper_bound(problem, information, 0.0)
      or result.highest_first.first() is some(first)
        and is_upper_bound(problem, information, first.variance)
  }

  is_first_exact = can_scan(problem, options.max_scan)
  if options.weak_spots == 0 { return no_peaks(is_first_exact) }
  var scanned = List<Point>()
  if is_first_exact {
    scanned.push(scan(problem, information) else return no_peaks(true))
  }

  // If no run is allowed, there was no scan, or it would have said so.
  origins = with_drawn_origins(problem, information, options, scanned) else return no_peaks(false)
  if origins.is_empty() { fail Refusal.too_many_dead_ends }
  highest_first = highest_peaks(problem, information, origins, options.weak_spots)
  Peaks { highest_first, is_first_exact }
}

// Adds random allowed points to climb from, or returns none if no run is allowed.
fn with_drawn_origins(
  problem: Problem,
  information: Information,
  options: Options,
  scanned: [Point],
) -> List<Point>? {
  proved require scanned.size <= 1 and every origin in scanned { is_allowed(problem, origin) }
  claim if succeeds and result is some(origins) {
    scanned.is_prefix_of(origins) and every origin in origins { is_allowed(problem, origin) }
  }

  var origins = copy scanned, rng = chance.stream(options.seed, :weak_spots)
  for _ in 0..climbs_per_start * options.starts {
    // The scan's point stays first, however often the origins are winnowed.
    invariant scanned.is_prefix_of(origins)

    drawn = problem.region.draw(problem.region.blank, edit rng) catch :too_many_dead_ends {
      continue
    }

    origins.push(try drawn)
    if origins.size > batch_size + options.weak_spots {
      origins = winnowed(problem, information, origins, options.weak_spots)
    }
  }

  origins
}

// Returns the first origin, and the highest peaks that any lead to. A climb from a peak stays
// there, so these lead to the same highest peaks as all the origins do. The first is kept because
// it's the scan's point if there was a scan, and the proof that no point beats the first weak spot
// rests on the last round of climbs starting from it.
fn winnowed(
  problem: Problem,
  information: Information,
  origins: [Point],
  count: Size,
) -> List<Point> {
  proved require origins.size > 0 and every origin in origins { is_allowed(problem, origin) }
  claim result.first() == origins[0] and every point in result { is_allowed(problem, point) }

  origins[..1] + highest_peaks(problem, information, origins, count).map(peak => peak.point)
}

// Climbs from each origin, and returns at most `count` of the peaks, with the highest first.
fn highest_peaks(
  problem: Problem,
  information: Information,
  origins: [Point],
  count: Size,
) -> List<Peak> {
  proved require every origin in origins { is_allowed(problem, origin) }
  claim result.size <= count and every peak in result {
    is_allowed(problem, peak.point)
      and is_peak(problem, information, peak.point)
      and identical(peak.variance, variance_at(problem, information, peak.point))
  }

  // The highest is at least as high as the first origin.
  claim if count > 0 and origins.size > 0 {
    result.first() is some(first)
      and not (variance_at(problem, information, origins[0]) > first.variance)
  }

  tops = parallel.map(origins, origin => climb(problem, information, origin))
  sorted = ranked(problem, information, tops)
  sorted.first_items(count)
}

fn no_peaks(is_first_exact: Bool) -> Peaks { Peaks { highest_first: [], is_first_exact } }

// Returns each of the points once, with the largest variance first.
fn ranked(problem: Problem, information: Information, points: [Point]) -> List<Peak> {
  claim every peak in result {
    points.has(peak.point)
      and identical(peak.variance, variance_at(problem, information, peak.point))
  }

  claim every point in points {
    result.first() is some(first)
      and not (variance_at(problem, information, point) > first.variance)
  }

  distinct = Set.of(points).keys()
  peaks = distinct.map(point => Peak { point, variance: variance_at(problem, information, point) })
  spec unsorted = peaks
  sorted = peaks.sorted_by(peak => -peak.variance)
  prove every peak in sorted { not (peak.variance > sorted[0].variance) }
  prove every at, point in distinct {
    not (variance_at(problem, information, point) > sorted[0].variance)
  } by {
    prove identical(unsorted[at].variance, variance_at(problem, information, point))
  }

  sorted
}

fn variance_at(problem: Problem, information: Information, point: Point) -> F64 {
  information.leverage(problem.model.row_at(point)).variance
}

fn can_scan(problem: Problem, max_scan: Size) -> Bool {
  var combinations = 1
  for axis in problem.axes {
    combinations = combinations.checked_mul(axis.offered) else return false
  }

  combinations <= max_scan
}

// Tries every combination, and returns the allowed one with the largest variance.
fn scan(problem: Problem, information: Information) -> Point? {
  claim if result is some(found) { is_allowed(problem, found) }
  claim if result is some(found) {
    variance_at(problem, information, found) > 0.0
      and is_upper_bound(problem, information, variance_at(problem, information, found))
  } else {
    is_upper_bound(problem, information, 0.0)
  }

  var point: Point = List.filled(problem.axes.size, Size(0)), highest: Peak? = none
  loop {
    invariant if highest is some(peak) {
      is_allowed(problem, peak.point)
        and peak.variance > 0.0
        and identical(peak.variance, variance_at(problem, information, peak.point))
    }

    invariant every other: Point {
      if is_allowed(problem, other) and comes_before(other, point, point.size) {
        exceeds(problem, information, other, highest?.variance else 0.0) != true
      }
    }

    if problem.region.allows(point) {
      variance = variance_at(problem, information, point)
      if variance > (highest?.variance else 0.0) { highest = Peak { point, variance } }
    }

    if not advance(problem, edit point) { return highest?.point }
  }
}

// Whether an odometer shows one point before the other, going by the first `count` factors.
spec fn comes_before(one: [Level], other: [Level], count: Int) -> Bool {
  if not (0 < count <= min(one.size, other.size)) { return false }
  one[count - 1] < other[count - 1]
    or (one[count - 1] == other[count - 1] and comes_before(one, other, count - 1))
}

// Counts like an odometer, and returns false when it rolls over.
fn advance(problem: Problem, edit point: Point) -> Bool {
  proved require is_offered(problem.axes, point)
  claim is_offered(problem.axes, point)

  // It skips no point.
  claim every other: Point {
    if is_offered(problem.axes, other) and (not result or comes_before(other, point, point.size)) {
      other == old point or comes_before(other, old point, point.size)
    }
  }

  for factor, axis in problem.axes {
    invariant point.size == (old point).size and every at, level in old point {
      if at < factor {
        point[at] == 0 and level == problem.axes[at].offered - 1
      } else {
        point[at] == level
      }
    }

    point[factor] = (point[factor] + 1) % axis.offered
    if point[factor] != 0 { return true }
  }

  false
}

// Changes one setting at a time to raise the variance, until none does.
fn climb(problem: Problem, information: Information, origin: Point) -> Point {
  claim if is_allowed(problem, origin) {
    is_allowed(problem, result) and is_peak(problem, information, result)
  }

  claim result == origin
    or variance_at(problem, information, result) > variance_at(problem, information, origin)

  var point = copy origin, amounts = List<F64>()
  var row = problem.model.row_at(point)
  var leverage = information.leverage(row)
  loop {
    invariant is_at(problem, information, origin, point, row, leverage)

    var has_moved = false
    for factor in 0..problem.axes.size {
      invariant if is_allowed(problem, origin) and not has_moved {
        every done in 0..factor { is_peak_in(problem, information, point, done) }
      }

      if not raise(problem, information, edit point, factor, row, leverage, edit amounts) {
        continue
      }

      has_moved = true
      row = problem.model.row_at(point)
      leverage = information.leverage(row)
    }

    if not has_moved { return point }
  }
}

// What stays true during a climb.
spec fn is_at(
  problem: Problem,
  information: Information,
  origin: Point,
  point: Point,
  row: [F64],
  leverage: Leverage,
) -> Bool {
  identical(row, problem.model.row_at(point))
    and identical(leverage, information.leverage(row))
    and (is_allowed(problem, point) or not is_allowed(problem, origin))
    and (point == origin or leverage.variance > variance_at(problem, information, origin))
}

// Gives one factor the level with the largest variance, and returns whether that's a change. `row`
// and `leverage` are the point's, and `amounts` is scratch space.
fn raise(
  problem: Problem,
  information: Information,
  edit point: Point,
  factor: Size,
  row: [F64],
  leverage: Leverage,
  edit amounts: List<F64>,
) -> Bool {
  proved require identical(row, problem.model.row_at(point))
    and identical(leverage, information.leverage(row))
  claim if result {
    variance_at(problem, information, point) > leverage.variance
  } else {
    point == old point
  }

  claim if is_allowed(problem, old point) {
    is_allowed(problem, point) and (result or is_peak_in(problem, information, point, factor))
  }

  spec before = point
  columns = problem.model.columns_using[factor]
  current = point[factor]
  var best = current, to_beat = leverage.variance * least_rise
  for level in 0..problem.axes[factor].offered {
    invariant agree_apart_from(before, point, factor)
    invariant if best == current { identical(to_beat, leverage.variance * least_rise) }
    invariant if best != current {
      variance_at(problem, information, before.with_item_at(factor, best)) > leverage.variance
    }

    invariant if is_allowed(problem, before) {
      is_allowed(problem, before.with_item_at(factor, best))
        and (best != current
          or every tried in 0..level { is_no_rise(problem, information, before, factor, tried) })
    }

    point[factor] = level
    prove point == before.with_item_at(factor, level)
    prove if problem.region.permits(before) {
      problem.region.permits_apart_from(point, factor)
    } by {
      one_change(problem.region, before, point, factor)
    }

    if level == current or not problem.region.still_allows(point, factor) { continue }
    problem.model.differences(point, row, columns, edit amounts)
    variance = information.variance_after(leverage, Shift { columns, amounts })

    // Working it out afresh keeps rounding in the quick figure from leading round in circles.
    if variance > to_beat and variance_at(problem, information, point) > leverage.variance {
      (best, to_beat) = (level, variance)
    }
  }

  point[factor] = best
  prove point == before.with_item_at(factor, best)
  best != current
}
