import random
import /tests/algebra

fn random_rows(edit rng: random.Rng, height: Size) -> Matrix {
  List.filled_by(height, _ => List.filled_by(5, at => if at == 0 { 1.0 } else { rng.normal() }))
}

fn products_of(rows: Matrix) -> algebra.Grid { algebra.product(algebra.transposed(rows), rows) }

test "a run of cheap updates agrees with starting afresh" (seed: u32) {
  var rng = random.new(seed)
  var rows = random_rows(edit rng, 9)
  var information = Information.of(rows, 5)
  for run in 0..9 {
    columns: List<Size> = [1 + run % 2, 3, 4]
    amounts = columns.map(_ => rng.normal())
    shift = Shift { columns, amounts }
    before = algebra.determinant(products_of(rows))
    var leverage = information.leverage(rows[run])
    ratio = information.ratio_for_shift(leverage, 1.0, shift)
    information.apply_shift(edit leverage, 1.0, shift)

    for at, column in columns { rows[run][column] += amounts[at] }
    after = algebra.determinant(products_of(rows))
    expect algebra.is_close(ratio, after / before)
    expect algebra.is_close(information.score, after.ln())
    expect algebra.are_close(information.inverse, algebra.inverse(products_of(rows)))
    fresh = information.leverage(rows[run])
    expect algebra.are_close(
      [leverage.image + [leverage.variance]],
      [fresh.image + [fresh.variance]],
    )
  }
}

test "fewer runs than columns are singular, unless there's a ridge" (seed: u32) {
  var rng = random.new(seed)
  rows = random_rows(edit rng, 4)
  expect Information.of(rows, 5) fails Singular { .. }
  expect Information.of(rows, 5, ridge: 1e-6).score.is_finite()
}

test "rounding doesn't hide a dependence behind two close columns" (seed: u32) {
  var rng = random.new(seed)
  var rows = random_rows(edit rng, 9)
  for edit row in rows { row[2] = row[1] + 1e-4 * row[4] }
  expect Information.of(rows, 5) fails Singular { .. }
}
