import /tests/samples { fixed_total }
import ./factors { Factor, axes_of }

// Each factor's levels are 0, 0.1, 0.2 and so on, up to 1.
fn region_of(count: Size, forbidden: [Rule], max_dead_ends: Size = 1000) -> Region {
  factors = List.filled_by(count, at => Factor.range("x{at}", 0.0, 1.0, 11))
  Region.new(axes_of(factors + [Factor.labels("kind", ["p", "q"])]), forbidden, max_dead_ends)
}

fn all_of(count: Size) -> List<(Text, F64)> { List.filled_by(count, at => ("x{at}", 1.0)) }

fn drawn(region: Region, seed: u32) -> Point? {
  var rng = random.new(seed)
  region.draw(region.blank, edit rng)
}

fn forbidden_levels(condition: Condition) -> List<Int> {
  region = region_of(2, [[condition]])
  List.filled_by(11, level => level).filter(level => not region.allows([level, 1, 0]))
}

test "each condition is exact at its limit" {
  expect forbidden_levels(:equals("x0", :number(0.3))) == [3]
  expect forbidden_levels(:above("x0", 0.7)) == [8, 9, 10]
  expect forbidden_levels(:at_least("x0", 0.7)) == [7, 8, 9, 10]
  expect forbidden_levels(:below("x0", 0.3)) == [0, 1, 2]
  expect forbidden_levels(:at_most("x0", 0.3)) == [0, 1, 2, 3]
  expect forbidden_levels(:sum_above(all_of(2), 0.3)) == [3, 4, 5, 6, 7, 8, 9, 10]
  expect forbidden_levels(:sum_below(all_of(2), 0.8)) == [0, 1, 2, 3, 4, 5, 6]
  expect forbidden_levels(:sum_below([("x0", 1.0), ("x1", -3.0)], 0.0)) == [0, 1, 2]
}

test "a rule forbids only the runs that meet all of its conditions" {
  region = region_of(1, [[:above("x0", 0.5), :equals("kind", :label("q"))]])
  expect region.allows([9, 0]) and region.allows([2, 1]) and not region.allows([9, 1])
}

test "a factor that isn't set meets a condition only if all of its levels do" {
  expect region_of(1, [[:at_most("x0", 0.9)]]).allows([11, 0])
  expect not region_of(1, [[:at_most("x0", 1.0)]]).allows([11, 0])
}

test "a rule that can't be what was meant is refused" {
  expect region_of(1, [[:above("y", 0.0)]]) fails :unknown_factor("y")
  expect region_of(1, [[:equals("kind", :label("Q"))]]) fails :unknown_setting("kind", "Q")
  expect region_of(1, [[:equals("x0", :number(0.25))]]) fails :unknown_setting("x0", "0.25")
  expect region_of(1, [[:below("kind", 1.0)]]) fails :not_numeric("kind")
  expect region_of(1, [[:above("x0", F64.nan())]]) fails :rule_not_finite
  expect region_of(1, [[:sum_above([("x0", F64.infinity())], 1.0)]]) fails :rule_not_finite
}

test "a run is drawn even if hardly any are allowed" (seed: u32) {
  region = region_of(12, fixed_total(all_of(12), 0.2))
  expect drawn(region, seed) is some(point) and point[..12].sum() == 2
}

test "a draw backs out of a choice that leads nowhere" (seed: u32) {
  // No two of the levels add up to 0.95, so the kind has to be q.
  is_p: Rule = [:equals("kind", :label("p"))]
  region = region_of(2, fixed_total(all_of(2), 0.95).map(rule => is_p + rule))
  expect drawn(region, seed) is some(point) and point[2] == 1
}

test "a draw tells having nothing to find from giving up" {
  expect drawn(region_of(1, [[]]), 1) is none
  impossible = fixed_total(all_of(3), 1.55)
  expect drawn(region_of(3, impossible), 1) is none
  expect drawn(region_of(3, impossible, max_dead_ends: 40), 1) fails :too_many_dead_ends
}

type Tenths = Int where -30 <= it <= 30

// The proof adds up a sum just as the code does, so it can't tell if the margin is the right size.
test "a sum of decimals is judged as exact arithmetic would" (one: Tenths, other: Tenths) {
  weights: List<(Text, F64)> = [("x0", F64(one) / 10.0), ("x1", F64(other) / 10.0)]
  hundredths = 3 * one + 7 * other
  limit = F64(hundredths) / 100.0
  above = region_of(2, [[:sum_above(weights, limit)]])
  below = region_of(2, [[:sum_below(weights, limit)]])
  for x0 in 0..11 {
    for x1 in 0..11 {
      expect above.allows([x0, x1, 0]) == (x0 * one + x1 * other <= hundredths)
      expect below.allows([x0, x1, 0]) == (x0 * one + x1 * other >= hundredths)
    }
  }
}

test "a sum that's only just past its limit is forbidden" {
  expect forbidden_levels(:sum_above(all_of(2), 1.1 - 1e-11)) == [10]
  expect forbidden_levels(:sum_below(all_of(2), 0.1 + 1e-12)) == [0]
}

test "making room draws again the factors that a chain of rules reaches" (seed: u32) {
  // If a factor is at 1, the next has to be too. No rule has a sum, so nothing is steered.
  rules: List<Rule> = [
    [:at_least("x0", 1.0), :below("x1", 1.0)],
    [:at_least("x1", 1.0), :below("x2", 1.0)],
  ]

  var rng = random.new(seed)
  region = region_of(4, rules)
  expect region.make_room([10, 0, 0, 4, 1], 0, [], edit rng) == [10, 10, 10, 4, 1]
  expect region.make_room([10, 0, 0, 4, 1], 0, [2], edit rng) is none
}

test "making room steers the factors that a chain of sums reaches" (seed: u32) {
  // Each factor has to be at least the one before it.
  rules = List.filled_by(2, at => {
    rule: Rule = [:sum_above([("x{at}", 1.0), ("x{at + 1}", -1.0)], 0.0)]
    rule
  })

  var rng = random.new(seed)
  region = region_of(4, rules)
  expect region.make_room([10, 0, 0, 4, 1], 0, [], edit rng) == [10, 10, 10, 4, 1]
  expect region.make_room([10, 0, 0, 4, 1], 0, [2], edit rng) is none
}

// Sums of whole tenths, some of which only apply to one kind, and perhaps a cap on one factor.
fn random_limits(edit rng: random.Rng) -> List<Rule> {
  var rules = List<Rule>()
  for _ in 0..rng.between(1, 3) {
    weights = List.filled_by(3, at => ("x{at}", F64(rng.between(-3, 6))))
    least = F64(rng.between(0, 80)) / 20.0
    gate: Rule = if rng.chance(0.3) { [:equals("kind", :label("q"))] } else { [] }
    rules.push(gate + [Condition.sum_below(weights, least)])
    if rng.chance(0.6) {
      rules.push(gate + [Condition.sum_above(weights, least + F64(rng.below(3)) / 10.0)])
    }
  }

  if rng.chance(0.5) { rules.push([:above("x1", rng.float())]) }
  rules
}

test "under several limits, a draw finds a run just when there is one" {
  set_time_limit(120s)
  var found = 0
  for seed in 0..400 {
    var rng = random.new(seed)
    region = region_of(3, random_limits(edit rng), max_dead_ends: 100_000)
    runs = List.filled_by(2662, at => [at % 11, at / 11 % 11, at / 121 % 11, at / 1331].map(Size))
    point = region.draw(region.blank, edit rng)
    expect (point is not none) == runs.any(run => region.allows(run))
    expect point is none or not region.misses_levels(region.blank)
    found += Int(point is not none)
  }

  expect 100 <= found <= 300
}

test "a run is drawn at once where two limits and a total leave only a sliver" (seed: u32) {
  rising = List.filled_by(8, at => ("x{at}", F64(at)))
  steep = List.filled_by(8, at => ("x{at}", F64(at * at)))
  rules = fixed_total(all_of(8), 1.0) + [[:sum_below(rising, 4.5)], [:sum_above(steep, 20.5)]]
  expect drawn(region_of(8, rules, max_dead_ends: 0), seed) is some(point)
    and point[..8] == [0, 0, 0, 0, 5, 5, 0, 0]
  expect drawn(region_of(8, rules + [[:above("x4", 0.4)]], max_dead_ends: 0), seed) is none
}

test "a total is only said to miss the levels if no sum of them is on it" {
  region = region_of(12, fixed_total(all_of(12), 5.55))
  expect region.misses_levels(region.blank) and drawn(region, 1) is none

  // With steps of 0.2 and 0.3, any whole number of tenths will do, until the second part is set.
  weights: List<(Text, F64)> = [("x0", 2.0), ("x1", 3.0)]
  mixed = region_of(2, fixed_total(weights, 1.7))
  expect not mixed.misses_levels(mixed.blank)
  expect [0, 1, 2, 3].map(level => mixed.misses_levels([11, Size(level), 2]))
    == [true, false, true, false]
}
