test "a range has the numbers that a person would write" {
  expect Factor.range("t", 150.0, 200.0, 3).levels == :numbers([150.0, 175.0, 200.0])
  expect Factor.range("x", 0.1, 0.7, 7).levels == :numbers([0.1, 0.2, 0.3, 0.4, 0.5, 0.6, 0.7])
  expect Factor.range("x", -0.1, 0.2, 4).levels == :numbers([-0.1, 0.0, 0.1, 0.2])
  expect Factor.range("x", 1e-20, 4e-20, 4).levels == :numbers([1e-20, 2e-20, 3e-20, 4e-20])
}

test "a range's ends are kept to the last digit" {
  (low, high) = (1.0 / 3.0, 2.0 / 3.0)
  expect Factor.range("x", low, high, 3).levels == :numbers([low, 0.5, high])
}

test "a range that's narrow beside its ends stays between them" {
  expect Factor.range("x", 1e15 + 1.0, 1e15 + 9.0, 3).levels
    == :numbers([1e15 + 1.0, 1e15 + 5.0, 1e15 + 9.0])
}

type End = Int where -1000 <= it <= 1000
type Steps = Int where 1 <= it <= 100
type Places = Int where 0 <= it <= 9

// Whole numbers are exact, so one division gives the nearest float to the true level.
test "between whole numbers, each level is the fraction that it should be" (
  low: End,
  high: End,
  steps: Steps,
  is_far_out: Bool,
) {
  offset = if is_far_out { 10_000_000_000_000 } else { 0 }
  expect Factor.range("x", F64(offset + low), F64(offset + high), steps + 1).levels
    == :numbers(List.filled_by(steps + 1, step => {
      F64((offset + low) * steps + (high - low) * step) / F64(steps)
    }))
}

test "decimal steps give each level as it's written" (
  low: End,
  gap: End,
  steps: Steps,
  places: Places,
) {
  written = List.filled_by(steps + 1, step => F64.from_decimal(low + gap * step, -places))
  expect Factor.range("x", written[0], written[steps], steps + 1).levels == :numbers(written)
}

test "numbers are sorted, and labels keep their order" {
  axes = axes_of([Factor.numbers("t", [30.0, 10.0, 15.0]), Factor.labels("f", ["rye", "oat"])])
  expect axes[0].scale == :numeric(center: 20.0, half_range: 10.0)
  expect settings_at(axes, [1, 0]) == [:number(15.0), :label("rye")]
}

test "levels that can't be used are refused" {
  factor = each(
    Factor.numbers("x", []),
    Factor.numbers("x", [1.0]),
    Factor.numbers("x", [1.0, 2.0, 1.0]),
    Factor.numbers("x", [0.0, -0.0]),
    Factor.numbers("x", [1.0, F64.nan()]),
    Factor.range("x", 0.0, F64.infinity(), 3),
    Factor.range("x", 0.0, 0.0, 3),
    Factor.range("x", 0.0, 1.0, 1),
    Factor.labels("x", ["a"]),
    Factor.labels("x", ["a", "b", "a"]),
  )

  expect axes_of([factor]) fails :bad_levels("x")
}

test "two factors can't share a name" {
  factors = [Factor.labels("x", ["a", "b"]), Factor.numbers("x", [1.0, 2.0])]
  expect axes_of(factors) fails :duplicate_factor("x")
}
