// What a study's rules mean, and what it takes for a Region's tables to mean the same.
part of region

// Whether a rule forbids the run, by the study's own words. `names` are those of its factors.
pub spec fn forbids(rules: [Rule], names: [Text], run: [Setting]) -> Bool {
  any rule in rules {
    every condition in rule { meets(names, run, condition) }
  }
}

spec fn meets(names: [Text], run: [Setting], condition: Condition) -> Bool {
  match condition {
    :equals(name, setting) => setting_of(names, run, name) == setting
    :above(name, limit) => number_of(names, run, name) > limit
    :below(name, limit) => number_of(names, run, name) < limit
    :at_least(name, limit) => number_of(names, run, name) >= limit
    :at_most(name, limit) => number_of(names, run, name) <= limit
    :sum_above(weights, limit) => least_sum(names, run, weights, 1.0).is_above(limit)
    :sum_below(weights, limit) => least_sum(names, run, weights, -1.0).is_above(-limit)
  }
}

spec fn setting_of(names: [Text], run: [Setting], name: Text) -> Setting? {
  run.get(try names.find(name))
}

spec fn number_of(names: [Text], run: [Setting], name: Text) -> F64 {
  if setting_of(names, run, name) is some(:number(value)) { value } else { 0.0 }
}

// The weighted sum times the sign, with each term lowered by 9.3e-15 of its size.
spec fn least_sum(names: [Text], run: [Setting], weights: [(Text, F64)], sign: F64) -> Total {
  (name, weight) = weights.last() else return Total {}
  term = sign * weight * number_of(names, run, name)
  least_sum(names, run, weights[..weights.size - 1], sign).plus(term - 9.3e-15 * term.abs())
}

pub spec fn names_of(axes: [Axis]) -> [Text] { axes.map(axis => axis.name) }

// Whether the run has exactly the point's settings.
pub spec fn is_run_at(axes: [Axis], point: [Level], run: [Setting]) -> Bool {
  factors.is_point_of(axes, point)
    and run.size == point.size
    and every factor, level in point { identical(run[factor], axes[factor].settings[level]) }
}

// Whether the threshold holds for just the runs that meet the condition.
spec fn Threshold.means(self, axes: [Axis], condition: Condition) -> Bool {
  every point: Point, run: List<Setting> {
    if is_run_at(axes, point, run) { @is_met(point) == meets(names_of(axes), run, condition) }
  }
}

// Whether the region has just the runs that the rules don't forbid.
pub spec fn Region.means(self, axes: [Axis], forbidden: [Rule]) -> Bool {
  @rules.size == forbidden.size and every at, rule in @rules {
    rule.size == forbidden[at].size
      and every inner, threshold in rule { threshold.means(axes, forbidden[at][inner]) }
  }
}

pub proof fn permits_the_unforbidden(
  region: Region,
  axes: [Axis],
  forbidden: [Rule],
  point: Point,
  run: List<Setting>,
) {
  require region.means(axes, forbidden), is_run_at(axes, point, run)
  claim region.permits(point) == not forbids(forbidden, names_of(axes), run)
}
