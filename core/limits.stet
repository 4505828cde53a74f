// The rules that put a limit on a sum, in the form that a Simplex works on. Checked one at a time,
// such rules leave many choices open that they rule out together.
part of region

// A Simplex mustn't rule out a run that the rules allow. So its limits are looser, by this share of
// the terms' sizes, which is ten times what a sum may be past its limit by.
const limit_slack = 1e-13

// Where each of a factor's levels lies. Each offered level outside low..=high is forbidden,
// whatever the other settings are.
data Ruler { places: List<F64>, low: Level, high: Level } where low <= high

// A rule that has one sum. It applies to the runs that meet its other conditions, the gates.
data Limit { most: F64, gates: List<Threshold> }

type Limits {
  rules: List<Limit> = [],
  // A row for each of those, with a weight for each factor's place.
  weights: Matrix = [],
  // For each factor, whether it's in one of the sums, and whether it's in a gate.
  is_summed: List<Bool>,
  is_gate: List<Bool>,
}

fn Ruler.new(axis: Axis, factor: Size, rules: [List<Threshold>]) -> Ruler {
  claim result.high < axis.offered

  var is_open = List.filled(axis.offered, true)
  for rule in rules {
    if rule is [:switch(own, marks)] and own == factor {
      for level, edit flag in is_open { flag = flag and not marks[level] }
    }
  }

  // If no level is open, the rules refuse every run before a Simplex sees it.
  Ruler {
    places: axis.places(),
    low: is_open.find(true) else 0,
    high: is_open.find_last_where(flag => flag) else 0,
  }
}

// The first level from `low` to `high` that isn't below the place, or else `high`.
fn Ruler.level_from(self, place: F64) -> Level {
  claim result <= @high

  @low + @places[@low..@high].partition_point(own => own < place - simplex.tolerance)
}

fn Ruler.level_at(self, place: F64) -> Level? {
  claim if result is some(level) { level <= @high }

  level = @level_from(place)
  if (@places[level] - place).abs() <= simplex.tolerance { level } else { none }
}

fn Limits.new(axes: [Axis], rules: [List<Threshold>]) -> Limits {
  unmarked = List.filled(axes.size, false)
  var limits = Limits { is_summed: unmarked, is_gate: unmarked }
  for rule in rules {
    if rule.filter(threshold => threshold is :sum(_, _)) is [:sum(shares, limit)] {
      limits.add(axes, shares, limit, gates: rule.filter(threshold => threshold is :switch(_, _)))
    }
  }

  limits
}

// Restates the sum in terms of its factors' places.
fn Limits.add(edit self, axes: [Axis], shares: [Share], limit: F64, gates: [Threshold]) {
  var weights = List.filled(axes.size, 0.0), most = Total { rounded: limit }
  for share in shares {
    :numeric(center, half_range) = axes[share.factor].scale else panic("only numbers are summed")
    (middle, swing) = (share.weight * center, share.weight * half_range)
    weights[share.factor] += swing
    @is_summed[share.factor] = true
    most = most.plus(limit_slack * (middle.abs() + swing.abs()) - middle)
  }

  scale = weights.sum(weight => weight.abs())
  if scale == 0.0 { return }
  @weights.push(weights.map(weight => weight / scale))
  @rules.push(Limit { most: (most.rounded + most.lost) / scale, gates })
  for factor in gates.flat_map(gate => gate.factors()) { @is_gate[factor] = true }
}

pub fn Region.has_limits(self) -> Bool { not @limits.rules.is_empty() }

pub fn Region.is_tied_to_limit(self, factor: Size) -> Bool {
  @limits.is_summed[factor] or @ties[factor].any(other => @limits.is_summed[other])
}

// The first and last levels that no rule forbids outright.
pub fn Region.ends_of(self, factor: Size) -> (Level, Level) {
  claim result.0 <= result.1 < @offered[factor]

  (@rulers[factor].low, @rulers[factor].high)
}

// Holds the factors that the point has set, and moves the rest to keep the limits that apply. If it
// returns false, no way of setting them would do.
fn Region.fit(self, edit guide: Simplex, point: [Level]) -> Bool {
  @bound(edit guide, point)
  guide.mend()
}

// The same, with one more factor kept between two of its levels.
fn Region.fit_between(
  self,
  edit guide: Simplex,
  point: [Level],
  factor: Size,
  one: Level,
  other: Level,
) -> Bool {
  @bound(edit guide, point)
  places = @rulers[factor].places
  guide.bound_amount(factor, places[min(one, other)], places[max(one, other)])
  guide.mend()
}

fn Region.bound(self, edit guide: Simplex, point: [Level]) {
  for factor, ruler in @rulers {
    (low, high) = @ends_within(point, factor)
    guide.bound_amount(factor, ruler.places[low], ruler.places[high])
  }

  for at, limit in @limits.rules { guide.limit_sum(at, limit.most_at(point)) }
}

fn Limit.most_at(self, point: [Level]) -> F64 {
  if @gates.all(gate => gate.holds(point)) { @most } else { F64.infinity() }
}

// The first and last levels that a factor could have, given those that the point has set.
fn Region.ends_within(self, point: [Level], factor: Size) -> (Level, Level) {
  if point[factor] == @blank[factor] { @ends_of(factor) } else { (point[factor], point[factor]) }
}

// Whether the limits only leave sums that fall between those of the levels, as a total of 100.5
// does with whole parts. If so, no way of setting the point's other factors would do.
fn Region.misses_levels(self, point: [Level]) -> Bool {
  var guide = Simplex.new(@limits.weights, List.filled(point.size, 0.0), [])
  @bound(edit guide, point)
  for at, weights in @limits.weights {
    terms = List.filled_by(point.size, factor => {
      (low, high) = @ends_within(point, factor)
      @rulers[factor].places[low..high + 1].map(place => weights[factor] * place)
    })

    guide.limit_sum(at, rounded_down(@limits.rules[at].most_at(point), terms))
  }

  not guide.mend()
}

// A sum takes one term from each row. This lowers its limit as far as the terms' common step lets
// it, without ruling out any sum that kept the limit.
fn rounded_down(most: F64, terms: Matrix) -> F64 {
  rises = terms.map(row => row.map(term => (term - row[0]).abs()))
  var step = 0.0
  for rise in rises.flat_map(row => row) { step = common_step(rise, step) }
  if step == 0.0 { return most }

  // Rounding may have spoiled the step, so this measures how far a sum can be off it.
  base = terms.sum(row => row[0])
  drift = simplex.tolerance + rises.sum(row => {
    row.map(rise => off_step(rise, step)).max_by(off => off) else panic("a row has a term")
  })

  base + step * ((most - base + drift) / step).floor() + drift
}

// Euclid's algorithm, with a remainder that's only rounding error taken as none.
fn common_step(one: F64, other: F64) -> F64 {
  var larger = one, smaller = other
  while smaller > simplex.tolerance { (larger, smaller) = (smaller, off_step(larger, smaller)) }
  if larger > simplex.tolerance { larger } else { 0.0 }
}

fn off_step(value: F64, step: F64) -> F64 { (value - step * (value / step).round()).abs() }
