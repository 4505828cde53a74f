// What it means for a point to be a peak, or the highest of all. Only claims call these functions.
part of prediction

pub spec fn is_allowed(problem: Problem, point: [Level]) -> Bool {
  is_offered(problem.axes, point) and problem.region.permits(point)
}

// Whether no allowed change to one setting raises the variance.
pub spec fn is_peak(problem: Problem, information: Information, point: Point) -> Bool {
  every factor in 0..problem.axes.size { is_peak_in(problem, information, point, factor) }
}

spec fn is_peak_in(problem: Problem, information: Information, point: Point, factor: Int) -> Bool {
  0 <= factor < min(point.size, problem.axes.size)
    and every level in 0..problem.axes[factor].offered {
      is_no_rise(problem, information, point, factor, level)
    }
}

spec fn is_no_rise(
  problem: Problem,
  information: Information,
  point: Point,
  factor: Size,
  level: Level,
) -> Bool {
  factor < point.size
    and (level == point[factor]
      or not problem.region.permits(point.with_item_at(factor, level))
      or rises(problem, information, point, point.with_item_at(factor, level), factor) != true)
}

// A rise has to show in the quick figure, by more than rounding, and in the one that's worked out
// afresh. It's optional so that a proof needn't show that it returns.
fn rises(
  problem: Problem,
  information: Information,
  from: Point,
  to: Point,
  factor: Size,
) -> Bool? {
  (row, columns) = (problem.model.row_at(from), problem.model.columns_using[factor])
  leverage = information.leverage(row)
  var amounts = List<F64>()
  problem.model.differences(to, row, columns, edit amounts)
  information.variance_after(leverage, Shift { columns, amounts })
      > leverage.variance * (1.0 + 1e-9)
    and variance_at(problem, information, to) > leverage.variance
}

// Whether the point's variance is above the limit. It's optional for the same reason.
fn exceeds(problem: Problem, information: Information, point: Point, limit: F64) -> Bool? {
  variance_at(problem, information, point) > limit
}

// Whether no allowed point at all has a variance above the limit.
spec fn is_upper_bound(problem: Problem, information: Information, limit: F64) -> Bool {
  every point: Point {
    if is_allowed(problem, point) { exceeds(problem, information, point, limit) != true }
  }
}
