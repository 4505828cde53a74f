// The knobs of an experiment, and the settings that they can take.
import ./refusal { Refusal }

pub type Setting = number(F64) | label(Text)

pub Setting is Shown {
  fn text(self) -> Text {
    match self {
      :number(value) => "{value}"
      :label(label) => label
    }
  }
}

// The settings that a new run may use.
pub type Levels = numbers(List<F64>) | labels(List<Text>)

pub data Factor { name: Text, levels: Levels }

// A factor that can be set to any of these numbers.
pub fn Factor.numbers(take name: Text, take values: List<F64>) -> Factor {
  Factor { name, levels: :numbers(values) }
}

// A factor that can be set to `count` evenly spaced numbers, from `low` to `high`.
pub fn Factor.range(take name: Text, low: F64, high: F64, count: Size) -> Factor {
  (steps, scale) = (F64(count - 1), max(low.abs(), high.abs()))

  // Floats hold whole numbers of this size exactly, so then only the division rounds.
  is_exact = low == low.round() and high == high.round() and scale * steps < 9e15
  Factor.numbers(name, List.filled_by(count, step => {
    if step == 0 { return low }
    if step == count - 1 { return high }
    value = (low * (steps - F64(step)) + high * F64(step)) / steps
    if is_exact { value } else { without_noise(value, scale) }
  }))
}

// A factor whose settings have no order, such as suppliers.
pub fn Factor.labels(take name: Text, take labels: List<Text>) -> Factor {
  Factor { name, levels: :labels(labels) }
}

// Rounds to the 14th digit of `scale`, if that only takes off rounding error. Otherwise a range
// would offer 0.30000000000000004 or 0.3333333333333, which a rule about 0.3 or a third would miss.
fn without_noise(value: F64, scale: F64) -> F64 {
  // If either step fails, the range is empty or isn't finite, and is refused when it's used.
  magnitude = scale.log10().floor().to_int() else return value
  digits = (value / F64.from_decimal(1, magnitude - 13)).round().to_int() else return value
  rounded = F64.from_decimal(digits, magnitude - 13)
  if (rounded - value).abs() <= 3.0 * F64.epsilon() * scale { rounded } else { value }
}

// A position in an Axis's settings.
pub type Level = Size

// A level for each factor, in the factors' order.
pub type Point = List<Level>

// How a factor enters the model. Numbers are mapped to -1..1.
pub type Scale = numeric(center: F64, half_range: F64) | categorical

// A factor that has been checked, with its settings numbered.
pub type Axis {
  pub readonly name: Text,
  pub readonly scale: Scale,
  pub readonly settings: List<Setting>,
  // New runs choose among this many settings. Those after them come from completed runs.
  pub readonly offered: Size,
}
  claim 0 < @offered <= @settings.size

// Whether this is the earlier axis, perhaps with more settings that aren't offered.
pub spec fn Axis.extends(self, earlier: Axis) -> Bool {
  @name == earlier.name
    and identical(@scale, earlier.scale)
    and @offered == earlier.offered
    and earlier.settings.size <= @settings.size
    and (@scale is :numeric(_, _) or earlier.settings.size == @settings.size)
    and every level, setting in earlier.settings { identical(@settings[level], setting) }
}

pub spec fn is_point_of(axes: [Axis], point: [Level]) -> Bool {
  point.size == axes.size and every factor, level in point { level < axes[factor].settings.size }
}

pub spec fn is_offered(axes: [Axis], point: [Level]) -> Bool {
  point.size == axes.size and every factor, level in point { level < axes[factor].offered }
}

// Whether the factor lists this setting for new runs.
pub spec fn Factor.offers(self, setting: Setting) -> Bool {
  match @levels {
    :numbers(values) => setting is :number(value) and values.has(value)
    :labels(labels) => setting is :label(label) and labels.has(label)
  }
}

// Whether this is the factor's setting in a center run. A middle number has as many below it as
// above it, or one fewer.
pub spec fn Factor.has_center(self, setting: Setting) -> Bool {
  match @levels {
    :numbers(values) => setting is :number(value)
      and values.has(value)
      and values.count(other => other < value) == (values.size - 1) / 2
    :labels(labels) => setting is :label(label) and labels.first() == label
  }
}

// Whether the axis offers all of the factor's settings, and no others.
pub spec fn Axis.stands_for(self, factor: Factor) -> Bool {
  is_same_kind = match factor.levels {
    :numbers(values) => @scale is :numeric(_, _) and @offered == values.size
    :labels(labels) =>
      @scale is :categorical and @offered == labels.size and @settings.size == labels.size
  }

  has_all = every setting: Setting {
    if factor.offers(setting) {
      any level in 0..@offered { @settings[level] == setting }
    }
  }

  has_all
    and @name == factor.name
    and is_same_kind
    and factor.has_center(@settings[@middle()])
    and every level in 0..@offered { factor.offers(@settings[level]) }
}

pub spec fn stand_for(axes: [Axis], factors: [Factor]) -> Bool {
  axes.size == factors.size and every at, axis in axes { axis.stands_for(factors[at]) }
}

// Whether these are the point's settings. Zero and minus zero count as the same.
pub spec fn has_settings(axes: [Axis], point: [Level], settings: [Setting]) -> Bool {
  is_point_of(axes, point)
    and settings.size == point.size
    and every factor, level in point { axes[factor].settings[level] == settings[factor] }
}

// In a rising list, just the earlier values are below a given one.
proof fn place_is_rank(values: [F64], place: Int) {
  require 0 <= place < values.size
  require every at, value in values { (value < values[place]) == (at < place) }
  claim values.count(other => other < values[place]) == place

  // All those before the place are counted, and none from there on.
  count_join(values[..place], values[place..], other => other < values[place])
}

fn Axis.new(factor: Factor) -> Axis {
  claim if succeeds { result.stands_for(factor) }

  name = factor.name
  match factor.levels {
    :numbers(values) => {
      sorted = values.sorted_by(value => value)
      if values.size < 2 or not are_finite(values) { fail Refusal.bad_levels(name) }
      for at in 1..sorted.size {
        if sorted[at - 1] == sorted[at] { fail Refusal.bad_levels(name) }
      }

      proof place_is_rank(sorted, (sorted.size - 1) / 2)

      // Halving first keeps the largest floats from overflowing.
      (low, high) = (sorted[0] / 2.0, sorted[sorted.size - 1] / 2.0)
      Axis {
        name,
        scale: :numeric(center: low + high, half_range: high - low),
        settings: sorted.map(value => Setting.number(value)),
        offered: values.size,
      }
    }
    :labels(labels) => {
      if labels.size < 2 or Set.of(labels).size < labels.size { fail Refusal.bad_levels(name) }
      Axis {
        name,
        scale: :categorical,
        settings: labels.map(label => Setting.label(label)),
        offered: labels.size,
      }
    }
  }
}

// Returns the level of a completed run's setting, or none if it doesn't suit the factor. Any number
// will do, since real runs miss their targets, and ranges change between rounds.
pub fn Axis.admit(edit self, setting: Setting) -> Level? {
  claim @extends(old self)
  claim if result is some(level) { level < @settings.size and @settings[level] == setting }

  if @settings[..@offered].find(setting) is some(level) { return level }
  :number(value) = setting else return none
  if @scale is :categorical or not value.is_finite() { return none }
  @settings.push(setting)
  @settings.size - 1
}

// The level that a center run has. The offered numbers are in rising order.
pub fn Axis.middle(self) -> Level {
  if @scale is :categorical { 0 } else { (@offered - 1) / 2 }
}

pub fn Axis.numbers(self) -> List<F64> {
  claim if succeeds {
    result.size == @settings.size and every level, setting in @settings {
      setting is :number(value) and identical(result[level], value)
    }
  }

  @settings.map(setting => {
    :number(value) = setting else fail Refusal.not_numeric(@name)
    value
  })
}

// Where each level lies. The offered numbers run from -1 to 1, and labels are counted from 0.
pub fn Axis.places(self) -> List<F64> {
  List.filled_by(@settings.size, level => {
    :numeric(center, half_range) = @scale else return F64(level)
    :number(value) = @settings[level] else panic("a numeric axis has numbers")
    (value - center) / half_range
  })
}

fn are_finite(values: [F64]) -> Bool { values.all(value => value.is_finite()) }

pub fn axes_of(factors: [Factor]) -> List<Axis> {
  claim if succeeds { stand_for(result, factors) }
  claim if succeeds { factors.all_distinct(factor => factor.name) }

  var names = Set<Text>()
  for factor in factors {
    if names.has(factor.name) { fail Refusal.duplicate_factor(factor.name) }
    _ = names.add(factor.name)
  }

  factors.map(factor => Axis.new(factor))
}

pub fn find_factor(axes: [Axis], name: Str) -> Size {
  claim if succeeds { axes.map(axis => axis.name).find(name) == result }

  axes.find_where(axis => axis.name == name) else fail Refusal.unknown_factor(name)
}

pub fn settings_at(axes: [Axis], point: [Level]) -> List<Setting> {
  List.filled_by(axes.size, factor => axes[factor].settings[point[factor]])
}
