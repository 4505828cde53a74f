// The combinations of settings that a new run may use.
import random
import ./factors { Axis, Level, Point, Setting, find_factor }
import ./refusal { Refusal }

// Something that's true or false of a run. Each names its factors.
pub type Condition =
  | equals(Text, Setting)
  | above(Text, F64)
  | below(Text, F64)
  | at_least(Text, F64)
  | at_most(Text, F64)
  // These compare a weighted sum of settings with a limit.
  | sum_above(List<(Text, F64)>, F64)
  | sum_below(List<(Text, F64)>, F64)

// A run is forbidden if it meets every condition of some rule.
pub type Rule = List<Condition>

// Each term of a sum is given this benefit of the doubt, so that 0.1 + 0.2 isn't above 0.3.
const sum_slack = 1e-12

// How many dead ends a draw puts up with before it first starts over.
const first_patience = 16

// What one factor adds to a sum, at each level. One more value, the least that a new run can add,
// stands for a factor that isn't set yet.
data Share { factor: Size, values: List<F64> }

// Every condition is turned into this form. It holds if its shares add up to more than the limit.
data Threshold { shares: List<Share>, limit: F64 }

inline fn Threshold.holds(self, point: [Level]) -> Bool {
  var total = 0.0
  for share in @shares { total += share.values[point[share.factor]] }
  total > @limit
}

fn share_of(axes: [Axis], factor: Size, take values: List<F64>) -> Share {
  least = values[..axes[factor].offered].min_by(value => value) else panic("an axis has levels")
  Share { factor, values: values + [least] }
}

fn threshold_of(axes: [Axis], condition: Condition) -> Threshold {
  match condition {
    :equals(name, setting) => {
      factor = find_factor(axes, name)
      settings = axes[factor].settings

      // A misspelled setting would forbid nothing, and the run that it meant would go ahead.
      if not settings.has(setting) { fail Refusal.unknown_setting(name, setting.text()) }
      switch(axes, factor, settings.map(other => other == setting))
    }
    :above(name, limit) => comparison(axes, name, limit, value => value > limit)
    :below(name, limit) => comparison(axes, name, limit, value => value < limit)
    :at_least(name, limit) => comparison(axes, name, limit, value => value >= limit)
    :at_most(name, limit) => comparison(axes, name, limit, value => value <= limit)
    :sum_above(weights, limit) => weighted_sum(axes, weights, limit, sign: 1.0)
    :sum_below(weights, limit) => weighted_sum(axes, weights, limit, sign: -1.0)
  }
}

// A threshold that holds at just the marked levels of one factor.
fn switch(axes: [Axis], factor: Size, marks: [Bool]) -> Threshold {
  Threshold { shares: [share_of(axes, factor, marks.map(mark => F64(Int(mark))))], limit: 0.0 }
}

fn comparison(axes: [Axis], name: Str, limit: F64, holds: fn(F64) -> Bool) -> Threshold {
  if not limit.is_finite() { fail Refusal.rule_not_finite }
  factor = find_factor(axes, name)
  switch(axes, factor, axes[factor].numbers().map(value => holds(value)))
}

fn weighted_sum(axes: [Axis], weights: [(Text, F64)], limit: F64, sign: F64) -> Threshold {
  var shares = List<Share>(), magnitude = limit.abs()
  for (name, weight) in weights {
    factor = find_factor(axes, name)
    terms = axes[factor].numbers().map(value => sign * weight * value)
    for term in terms { magnitude += term.abs() }
    shares.push(share_of(axes, factor, terms.map(term => term - sum_slack * term.abs())))
  }

  if not magnitude.is_finite() { fail Refusal.rule_not_finite }
  Threshold { shares, limit: sign * limit }
}

pub type Region {
  rules: List<List<Threshold>>,
  // For each factor, the rules that mention it.
  rules_using: List<List<Size>>,
  // For each factor, the others that it's tied to, by a rule or a chain of rules.
  ties: List<List<Size>>,
  offered: List<Size>,
  // The point in which no factor is set yet.
  pub readonly blank: Point,
  max_dead_ends: Size,
}

pub fn Region.new(axes: [Axis], forbidden: [Rule], max_dead_ends: Size) -> Region {
  rules = forbidden.map(rule => rule.map(condition => threshold_of(axes, condition)))
  var rules_using = List.filled(axes.size, List<Size>())
  for at, rule in rules {
    for threshold in rule {
      for share in threshold.shares {
        if rules_using[share.factor].last() != at { rules_using[share.factor].push(at) }
      }
    }
  }

  Region {
    ties: List.filled_by(axes.size, factor => ties_of(factor, rules, rules_using)),
    rules,
    rules_using,
    offered: axes.map(axis => axis.offered),
    blank: axes.map(axis => Size(axis.settings.size)),
    max_dead_ends,
  }
}

fn ties_of(factor: Size, rules: [List<Threshold>], rules_using: [List<Size>]) -> List<Size> {
  var reached: List<Size> = [factor], next = 0
  var followed = Set<Size>()
  while next < reached.size {
    for rule in rules_using[reached[next]] {
      if not followed.add(rule) { continue }
      for threshold in rules[rule] {
        for share in threshold.shares { _ = reached.push_unique(share.factor) }
      }
    }

    next += 1
  }

  reached[1..]
}

pub fn Region.has_ties(self) -> Bool { @ties.any(others => not others.is_empty()) }

// If some factors aren't set, false means that no way of setting them would do.
pub fn Region.allows(self, point: [Level]) -> Bool {
  not @rules.any(rule => rule.all(threshold => threshold.holds(point)))
}

// The same, for a point that was allowed before this factor changed.
pub fn Region.still_allows(self, point: [Level], factor: Size) -> Bool {
  not @rules_using[factor].any(rule => @rules[rule].all(threshold => threshold.holds(point)))
}

// Returns a random allowed run that agrees with `fixed` wherever that's set, or none if there's no
// such run. Drawing until one is allowed wouldn't do, since the allowed runs may be very rare.
pub fn Region.draw(self, fixed: Point, edit rng: random.Rng) -> Point? fails Refusal {
  @draw_within(fixed, @max_dead_ends, edit rng)
}

// Draws the factors that are tied to this one again, apart from the held ones, to make the point
// allowed. It only looks briefly, since the search can do without any one such move.
pub fn Region.make_room(
  self,
  point: Point,
  factor: Size,
  held: [Size],
  edit rng: random.Rng,
) -> Point? {
  var fixed = copy point
  for other in @ties[factor] {
    if not held.has(other) { fixed[other] = @blank[other] }
  }

  @draw_within(fixed, first_patience, edit rng) catch _ { none }
}

fn Region.draw_within(self, fixed: Point, max_dead_ends: Size, edit rng: random.Rng) -> Point? {
  if not @allows(fixed) { return none }
  var point = copy fixed, open = List<Size>()
  for factor, level in fixed {
    if level != @blank[factor] { continue }
    if @rules_using[factor].is_empty() {
      point[factor] = rng.below(@offered[factor])
    } else {
      open.push(factor)
    }
  }

  rng.shuffle(edit open)
  if @fill_in_order(point, open, edit rng) is some(filled) { return filled }

  // An unlucky first choice can take ages to undo, so this starts over, ever more patiently.
  var patience = min(first_patience, max_dead_ends)
  loop {
    var dead_ends_left: Int = patience
    rng.shuffle(edit open)
    if @fill(edit point, open, edit dead_ends_left, edit rng) { return point }
    if dead_ends_left >= 0 { return none }
    if patience == max_dead_ends { fail Refusal.too_many_dead_ends }
    patience = min(2 * patience, max_dead_ends)
  }
}

// Most rules have no dead ends, and this is then several times as fast as `fill`.
fn Region.fill_in_order(self, start: Point, open: [Size], edit rng: random.Rng) -> Point? {
  var point = copy start
  for factor in open {
    levels = @possible_levels(edit point, factor)
    point[factor] = try rng.choice(levels)
  }

  point
}

// Sets the open factors by backtracking, the most restricted one first. If it returns false, the
// point is as it was.
// allow(deep-input): it goes one call deeper for each factor that a rule mentions.
fn Region.fill(
  self,
  edit point: Point,
  open: [Size],
  edit dead_ends_left: Int,
  edit rng: random.Rng,
) -> Bool {
  decreases open.size

  var choices = open.map(factor => @possible_levels(edit point, factor))
  tightest = choices.find_min_by(levels => levels.size) else return true
  var rest = copy open
  factor = rest.swap_remove(tightest)
  var levels = choices.swap_remove(tightest)
  rng.shuffle(edit levels)
  for level in levels {
    point[factor] = level
    if @fill(edit point, rest, edit dead_ends_left, edit rng) { return true }
    dead_ends_left -= 1
    if dead_ends_left < 0 { break }
  }

  point[factor] = @blank[factor]
  false
}

fn Region.possible_levels(self, edit point: Point, factor: Size) -> List<Level> {
  var levels = List<Level>()
  for level in 0..@offered[factor] {
    point[factor] = level
    if @still_allows(point, factor) { levels.push(level) }
  }

  point[factor] = @blank[factor]
  levels
}
