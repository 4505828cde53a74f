// Moves a few amounts, each within its bounds, until some weighted sums of them keep their limits.
// This is the simplex method with nothing to maximize. Bounds may be tightened or loosened at any
// time, and it carries on from where it was, so a search can backtrack without undoing anything.
import math
import ./matrix { Matrix, add_scaled }

// A smaller excess or slope than this could be rounding error. Amounts and weights have to be
// scaled to about 1.
pub const tolerance = 1e-9

// Going by rank keeps the steps from circling, but only in exact arithmetic.
const max_steps_per_variable = 20

// An amount or a sum. One of a lower rank is mended, and moved, before one of a higher.
data Variable { value: F64, rank: Int, low: F64 = -F64.infinity(), high: F64 = F64.infinity() }

// What it would take to bring the value within its bounds.
fn Variable.correction(self) -> F64 {
  if @value < @low { @low - @value } else if @value > @high { @high - @value } else { 0.0 }
}

fn Variable.can_move(self, direction: F64) -> Bool {
  if direction > 0.0 { @value < @high - tolerance } else { @value > @low + tolerance }
}

pub type Simplex {
  // A row for each sum, with a weight for each amount.
  weights: [List<F64>],
  // The sums, and then the amounts.
  variables: List<Variable>,
  // A row for each variable in `following`, with how it moves with each one in `leading`.
  slopes: Matrix,
  following: List<Size>,
  leading: List<Size>,
}

// Nothing has bounds yet. The amounts that are listed in `order` are moved in that order.
pub fn Simplex.new(weights: [List<F64>], amounts: [F64], order: [Size]) -> Simplex {
  sums = weights.size
  var variables = List.filled_by(sums + amounts.size, at => Variable {
    value: if at < sums { math.dot(weights[at], amounts) } else { amounts[at - sums] },
    rank: at,
  })

  for place, at in order { variables[sums + at].rank = variables.size + place }
  Simplex {
    weights,
    variables,
    slopes: copy weights,
    following: List.filled_by(sums, at => Size(at)),
    leading: List.filled_by(amounts.size, at => Size(sums + at)),
  }
}

pub fn Simplex.amount(self, at: Size) -> F64 { @variables[@weights.size + at].value }

pub fn Simplex.bound_amount(edit self, at: Size, low: F64, high: F64) {
  edit amount = @variables[@weights.size + at]
  (amount.low, amount.high) = (low, high)
}

pub fn Simplex.limit_sum(edit self, at: Size, most: F64) { @variables[at].high = most }

// Returns false only if no amounts would do. If rounding leaves that in doubt, it returns true with
// a limit still broken, so the caller has to check what it's given.
pub fn Simplex.mend(edit self) -> Bool {
  for column in 0..@leading.size {
    change = @variables[@leading[column]].correction()
    if change != 0.0 { @shift(column, change) }
  }

  for _ in 0..max_steps_per_variable * @variables.size {
    row = @first_broken() else break
    change = @variables[@following[row]].correction()
    column = @first_helper(row, change) else return not @shows_conflict(row)
    @shift(column, change / @slopes[row][column])
    @pivot(row, column)
  }

  true
}

// The row of the first variable, by rank, that's out of bounds.
fn Simplex.first_broken(self) -> Size? {
  var found: Size? = none, rank = Int.max_value()
  for row, at in @following {
    variable = @variables[at]
    if variable.rank < rank and variable.correction().abs() > tolerance {
      (found, rank) = (row, variable.rank)
    }
  }

  found
}

// The column of the first variable, by rank, that has room to move the row's the right way.
fn Simplex.first_helper(self, row: Size, change: F64) -> Size? {
  var found: Size? = none, rank = Int.max_value()
  for column, slope in @slopes[row] {
    variable = @variables[@leading[column]]
    if variable.rank < rank and slope.abs() > tolerance and variable.can_move(change * slope) {
      (found, rank) = (column, variable.rank)
    }
  }

  found
}

fn Simplex.shift(edit self, column: Size, change: F64) {
  @variables[@leading[column]].value += change
  for row, at in @following { @variables[at].value += @slopes[row][column] * change }
}

// Has the row's variable lead, and the column's follow.
fn Simplex.pivot(edit self, row: Size, column: Size) {
  var solved = replace(edit @slopes[row], [])
  scale = -1.0 / replace(edit solved[column], -1.0)
  for edit slope in solved { slope *= scale }
  for at, edit other in @slopes {
    if at == row { continue }
    share = replace(edit other[column], 0.0)
    add_scaled(edit other, share, solved)
  }

  @slopes[row] = solved
  swap(edit @following[row], edit @leading[column])
}

// A row that nothing can help suggests a mix of the limits that no amounts could keep. This tries
// that mix on the weights themselves, since rounding builds up in the slopes.
fn Simplex.shows_conflict(self, row: Size) -> Bool {
  sums = @weights.size
  var mix = List.filled_by(sums, at => F64(Int(at == @following[row])))
  for column, slope in @slopes[row] {
    if @leading[column] < sums and slope.abs() > tolerance { mix[@leading[column]] = slope.abs() }
  }

  var least = 0.0, most = 0.0
  for at, weight in matrix.combine(mix, @weights) {
    amount = @variables[sums + at]
    least += min(weight * amount.low, weight * amount.high)
  }

  for at, share in mix {
    if share > 0.0 { most += share * @variables[at].high }
  }

  least > most
}
