import random
import /tests/algebra

// Three amounts from 0 to 1 that add up to 1, as two limits.
const total: Matrix = [[1.0, 1.0, 1.0], [-1.0, -1.0, -1.0]]

fn mended(weights: Matrix, limits: [F64], amounts: [F64], order: [Size]) -> List<F64>? {
  var simplex = Simplex.new(weights, amounts, order)
  for at, most in limits { simplex.limit_sum(at, most) }
  for at in 0..amounts.size { simplex.bound_amount(at, 0.0, 1.0) }
  if simplex.mend() { List.filled_by(amounts.size, at => simplex.amount(at)) } else { none }
}

test "amounts that keep the limits stay as they are" {
  expect mended(total, [1.0, -1.0], [0.5, 0.25, 0.25], [0, 1, 2]) == [0.5, 0.25, 0.25]
}

test "the first amount in the order moves, and the next only when that one has no room" {
  expect mended(total, [1.0, -1.0], [0.75, 0.25, 0.25], [2, 1, 0]) == [0.75, 0.25, 0.0]
  expect mended(total, [1.0, -1.0], [0.75, 0.5, 0.25], [2, 1, 0]) == [0.75, 0.25, 0.0]
}

test "limits that only conflict when they're all taken together are found out" {
  weights = total + [[-1.0, -0.5, 0.0], [1.0, 0.25, 0.0]]
  expect mended(weights, [1.0, -1.0, -0.75, 0.625], [0.0; 3], [0, 1, 2]) is some(found)
    and algebra.are_close([found], [[0.5, 0.5, 0.0]])
  expect mended(weights, [1.0, -1.0, -0.75, 0.62], [0.0; 3], [0, 1, 2]) is none
}

test "as bounds change, a Simplex keeps every limit, or else no point of a grid could" (seed: u32) {
  var rng = random.new(seed)
  weights = List.filled_by(rng.between(1, 5), _ => {
    List.filled_by(3, _ => F64(rng.between(-4, 4)) / 4.0)
  })

  var simplex = Simplex.new(weights, [rng.float(), rng.float(), rng.float()], [2, 0, 1])
  for _ in 0..10 {
    limits = weights.map(_ => if rng.chance(0.2) { F64.infinity() } else { rng.float() - 0.4 })
    lows = List.filled_by(3, _ => -rng.float())
    for at, most in limits { simplex.limit_sum(at, most) }
    for at, low in lows { simplex.bound_amount(at, low, low + 1.0) }
    if simplex.mend() {
      amounts = List.filled_by(3, at => simplex.amount(at))
      for at, amount in amounts { expect -1e-8 <= amount - lows[at] <= 1.0 + 1e-8 }
      expect excess(weights, limits, amounts) <= 1e-8
    } else {
      for step in 0..125 {
        amounts = List.filled_by(3, at => lows[at] + F64(step / (5).pow(at) % 5) / 4.0)
        expect excess(weights, limits, amounts) > 0.0
      }
    }
  }
}

// The most that a sum is past its limit by.
fn excess(weights: Matrix, limits: [F64], amounts: [F64]) -> F64 {
  var most = -F64.infinity()
  for at, row in weights { most = max(most, math.dot(row, amounts) - limits[at]) }
  most
}
