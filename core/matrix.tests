import random
import /tests/algebra

fn random_rows(seed: u32, height: Size, width: Size) -> Matrix {
  var rng = random.new(seed)
  List.filled_by(height, _ => List.filled_by(width, _ => rng.normal()))
}

type Width = Int where 1 <= it <= 9

test "Cholesky gives the textbook's determinant and inverse" (seed: u32, width: Width) {
  rows = random_rows(seed, width + 3, width)
  products = algebra.product(algebra.transposed(rows), rows)
  factors = Cholesky.new(cross_products(rows, width))
  expect algebra.is_close(factors.log_determinant(), algebra.determinant(products).ln())
  expect algebra.are_close(factors.inverse(), algebra.inverse(products))
}

test "rotating the rows in gives the textbook's determinant and inverse" (seed: u32, width: Width) {
  rows = random_rows(seed, width + 3, width)
  products = algebra.product(algebra.transposed(rows), rows)
  factors = Cholesky.of_rows(rows, width)
  expect algebra.is_close(factors.log_determinant(), algebra.determinant(products).ln())
  expect algebra.are_close(factors.inverse(), algebra.inverse(products))
  expect Cholesky.of_rows(rows[..width - 1], width).dependent == [width - 1]
}

test "columns that earlier ones explain are listed" (seed: u32) {
  rows = random_rows(seed, 6, 2).map(row => {
    columns: List<F64> = [1.0, row[0], 0.3 * row[0] - 0.1, 1e-17 * row[1], row[1]]
    columns
  })

  expect Cholesky.new(cross_products(rows, 5)).dependent == [2, 3]
  expect Cholesky.new(cross_products([], 2)).dependent == [0, 1]
}

test "solve agrees with the textbook" (seed: u32, width: Width) {
  square = random_rows(seed, width, width)
  var right = algebra.identity(width)
  expect algebra.is_close(solve(square, edit right), algebra.determinant(square))
  expect algebra.are_close(right, algebra.inverse(square))
}

test "solve reports a singular matrix" {
  var right = algebra.identity(2)
  expect solve([[1.0, 2.0], [2.0, 4.0]], edit right) == 0.0
}
