// The combinations of settings that a new run may use. This file compiles a study's rules, and
// checks a run against them. drawing.stet searches for runs that they allow.
part drawing, limits, meaning, steering

import random
import ./factors { Axis, Level, Point, Setting, find_factor }
import ./matrix { Matrix }
import ./refusal { Refusal }
import ./simplex { Simplex }
import ./total { Total }

// Something that's true or false of a run. Each names its factors.
pub type Condition =
  | equals(Text, Setting)
  | above(Text, F64)
  | below(Text, F64)
  | at_least(Text, F64)
  | at_most(Text, F64)
  // These compare a weighted sum of settings with a limit.
  | sum_above(List<(Text, F64)>, F64)
  | sum_below(List<(Text, F64)>, F64)

// A run is forbidden if it meets every condition of some rule.
pub type Rule = List<Condition>

// Each term of a sum is given this benefit of the doubt, so that 0.1 + 0.2 isn't above 0.3. Users
// are promised at most 1e-14 on paper, and rounding can add 6e-16 to it.
const sum_slack = 9.3e-15

// What one factor adds to a sum, at each level: its weight times its setting, less the slack. One
// more value, the least that a new run can add, stands for a factor that isn't set yet.
data Share { factor: Size, weight: F64, values: List<F64> }

// Every condition is turned into one of these forms.
type Threshold =
  // It holds at the factor's marked levels. One more mark stands for a factor that isn't set yet.
  | switch(factor: Size, marks: List<Bool>)
  // It holds if its shares add up to more than the limit.
  | sum(shares: List<Share>, limit: F64)

inline fn Threshold.holds(self, point: [Level]) -> Bool {
  claim result == @is_met(point)

  match self {
    :switch(factor, marks) => marks[point[factor]]
    :sum(shares, limit) => {
      var total = Total {}
      for at, share in shares {
        invariant identical(total, sum_of(shares[..at], point))

        total = total.plus(share.values[point[share.factor]])
      }

      total.is_above(limit)
    }
  }
}

fn Threshold.factors(self) -> List<Size> {
  match self {
    :switch(factor, _) => [factor]
    :sum(shares, _) => shares.map(share => share.factor)
  }
}

spec fn Threshold.is_met(self, point: [Level]) -> Bool {
  match self {
    :switch(factor, marks) => marks.get(point.get(factor) else 0) else false
    :sum(shares, limit) => sum_of(shares, point).is_above(limit)
  }
}

spec fn sum_of(shares: [Share], point: [Level]) -> Total {
  last = shares.last() else return Total {}
  value = last.values.get(point.get(last.factor) else 0) else 0.0
  sum_of(shares[..shares.size - 1], point).plus(value)
}

spec fn breaks(rule: [Threshold], point: [Level]) -> Bool {
  every threshold in rule { threshold.is_met(point) }
}

spec fn mentions(rule: [Threshold], factor: Int) -> Bool {
  any threshold in rule {
    any each in threshold.factors() { each == factor }
  }
}

// Whether two points have the same level of every factor, apart from one.
pub spec fn agree_apart_from(one: [Level], other: [Level], factor: Int) -> Bool {
  one.size == other.size and every at in 0..one.size { at == factor or one[at] == other[at] }
}

proof fn sum_ignores(shares: [Share], one: [Level], other: [Level], factor: Int) {
  require agree_apart_from(one, other, factor), every share in shares { share.factor != factor }
  claim identical(sum_of(shares, one), sum_of(shares, other))

  if shares.size > 0 { sum_ignores(shares[..shares.size - 1], one, other, factor) }
}

proof fn rule_ignores(rule: [Threshold], one: [Level], other: [Level], factor: Int) {
  require agree_apart_from(one, other, factor), not mentions(rule, factor)
  claim breaks(rule, one) == breaks(rule, other)

  prove every threshold in rule { threshold.is_met(one) == threshold.is_met(other) } by {
    if threshold is :sum(shares, _) { sum_ignores(shares, one, other, factor) }
  }
}

fn share_of(axes: [Axis], factor: Size, weight: F64, take values: List<F64>) -> Share {
  least = values[..axes[factor].offered].min_by(value => value) else panic("an axis has levels")
  Share { factor, weight, values: values + [least] }
}

fn threshold_of(axes: [Axis], condition: Condition) -> Threshold {
  claim if succeeds { result.means(axes, condition) }

  match condition {
    :equals(name, setting) => {
      factor = find_factor(axes, name)
      settings = axes[factor].settings

      // A misspelled setting would forbid nothing, and the run that it meant would go ahead.
      if not settings.has(setting) { fail Refusal.unknown_setting(name, setting.text()) }
      switch(axes, factor, settings.map(other => other == setting))
    }
    :above(name, limit) => comparison(axes, name, limit, value => value > limit)
    :below(name, limit) => comparison(axes, name, limit, value => value < limit)
    :at_least(name, limit) => comparison(axes, name, limit, value => value >= limit)
    :at_most(name, limit) => comparison(axes, name, limit, value => value <= limit)
    :sum_above(weights, limit) => weighted_sum(axes, weights, limit, sign: 1.0)
    :sum_below(weights, limit) => weighted_sum(axes, weights, limit, sign: -1.0)
  }
}

// A threshold that holds at just the marked levels of one factor.
fn switch(axes: [Axis], factor: Size, marks: [Bool]) -> Threshold {
  claim every point: Point {
    if factor < point.size and point[factor] < marks.size {
      result.is_met(point) == marks[point[factor]]
    }
  }

  :switch(factor: factor, marks: marks + [marks[..axes[factor].offered].all(mark => mark)])
}

fn comparison(axes: [Axis], name: Str, limit: F64, holds: fn(F64) -> Bool) -> Threshold {
  if not limit.is_finite() { fail Refusal.rule_not_finite }
  factor = find_factor(axes, name)
  switch(axes, factor, axes[factor].numbers().map(value => holds(value)))
}

spec fn add_up_to(shares: [Share], axes: [Axis], weights: [(Text, F64)], sign: F64) -> Bool {
  every point: Point, run: List<Setting> {
    if is_run_at(axes, point, run) {
      identical(sum_of(shares, point), least_sum(names_of(axes), run, weights, sign))
    }
  }
}

fn weighted_sum(axes: [Axis], weights: [(Text, F64)], limit: F64, sign: F64) -> Threshold {
  claim if succeeds {
    result is :sum(_, signed) and identical(signed, sign * limit)
  }

  claim if succeeds {
    result is :sum(made, _) and add_up_to(made, axes, weights, sign)
  }

  var shares = List<Share>(), magnitude = limit.abs()
  for at, (name, weight) in weights {
    invariant add_up_to(shares, axes, weights[..at], sign)

    factor = find_factor(axes, name)
    terms = axes[factor].numbers().map(value => sign * weight * value)
    for term in terms { magnitude += term.abs() }
    values = terms.map(term => term - sum_slack * term.abs())
    shares.push(share_of(axes, factor, sign * weight, values))
  }

  if not magnitude.is_finite() { fail Refusal.rule_not_finite }
  :sum(shares: shares, limit: sign * limit)
}

pub type Region {
  rules: List<List<Threshold>>,
  // For each factor, the rules that mention it.
  rules_using: List<List<Size>>,
  // For each factor, the others that it's tied to, by a rule or a chain of rules.
  ties: List<List<Size>>,
  limits: Limits,
  rulers: List<Ruler>,
  pub readonly offered: List<Size>,
  // The point in which no factor is set yet.
  pub readonly blank: Point,
  max_dead_ends: Size,
}
  claim @rules_using.size == @blank.size and @offered.size == @blank.size
  claim every factor in 0..@blank.size { @offered[factor] <= @blank[factor] }
  claim @rulers.size == @blank.size
    and every factor, ruler in @rulers { ruler.high < @offered[factor] }
  claim is_index_of(@rules_using, @rules)
  claim every factor, others in @ties { not others.has(factor) }

// Whether each factor's list has every rule that mentions it.
spec fn is_index_of(rules_using: [List<Size>], rules: [List<Threshold>]) -> Bool {
  every factor, listed in rules_using {
    every at, rule in rules {
      if mentions(rule, factor) { listed.has(at) }
    }
  }
}

pub spec fn Region.is_over(self, axes: [Axis]) -> Bool {
  @blank.size == axes.size and every factor, axis in axes {
    @offered[factor] == axis.offered and @blank[factor] == axis.settings.size
  }
}

// Whether the point breaks no rule.
pub spec fn Region.permits(self, point: [Level]) -> Bool {
  opaque
  every rule in @rules { not breaks(rule, point) }
}

// Whether the point breaks no rule that leaves this factor out.
pub spec fn Region.permits_apart_from(self, point: [Level], factor: Int) -> Bool {
  opaque
  every rule in @rules { mentions(rule, factor) or not breaks(rule, point) }
}

// Changing one factor can only break the rules that mention it.
pub proof fn one_change(region: Region, before: [Level], after: [Level], factor: Int) {
  require region.permits(before), agree_apart_from(before, after, factor)
  claim region.permits_apart_from(after, factor)

  prove every rule in region.rules {
    if not mentions(rule, factor) { not breaks(rule, after) }
  } by {
    rule_ignores(rule, before, after, factor)
  }
}

pub fn Region.new(axes: [Axis], forbidden: [Rule], max_dead_ends: Size) -> Region {
  claim if succeeds { result.is_over(axes) and result.means(axes, forbidden) }

  rules = forbidden.map(rule => rule.map(condition => threshold_of(axes, condition)))
  rules_using = List.filled_by(axes.size, factor => rules_mentioning(rules, factor))
  Region {
    ties: List.filled_by(axes.size, factor => ties_of(factor, rules, rules_using)),
    limits: Limits.new(axes, rules),
    rulers: List.filled_by(axes.size, factor => Ruler.new(axes[factor], factor, rules)),
    rules,
    rules_using,
    offered: axes.map(axis => axis.offered),
    blank: axes.map(axis => Size(axis.settings.size)),
    max_dead_ends,
  }
}

fn rules_mentioning(rules: [List<Threshold>], factor: Size) -> List<Size> {
  claim every at, rule in rules {
    if mentions(rule, factor) { result.has(at) }
  }

  List
    .filled_by(rules.size, at => Size(at))
    .filter(at => rules[at].any(threshold => threshold.factors().has(factor)))
}

fn ties_of(factor: Size, rules: [List<Threshold>], rules_using: [List<Size>]) -> List<Size> {
  claim not result.has(factor)

  var reached: List<Size> = [factor], next = 0
  var followed = Set<Size>()
  while next < reached.size {
    for rule in rules_using[reached[next]] {
      if not followed.add(rule) { continue }
      for threshold in rules[rule] {
        for other in threshold.factors() { _ = reached.push_unique(other) }
      }
    }

    next += 1
  }

  reached[1..]
}

pub fn Region.has_ties(self) -> Bool { @ties.any(others => not others.is_empty()) }

// If some factors aren't set, false means that no way of setting them would do.
pub fn Region.allows(self, point: [Level]) -> Bool {
  claim result == @permits(point)

  not @rules.any(rule => rule.all(threshold => threshold.holds(point)))
}

// The same, for a point that was allowed before this factor changed.
pub fn Region.still_allows(self, point: [Level], factor: Size) -> Bool {
  claim if @permits_apart_from(point, factor) { result == @permits(point) }

  not @rules_using[factor].any(rule => @rules[rule].all(threshold => threshold.holds(point)))
}
