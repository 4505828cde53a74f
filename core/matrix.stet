// The little dense linear algebra that the search needs.
import math

// A list of rows.
pub type Matrix = List<List<F64>>

pub fn zeros(height: Size, width: Size) -> Matrix { List.filled(height, List.filled(width, 0.0)) }

pub simd fn add_scaled(edit sums: [F64], scale: F64, values: [F64]) {
  require sums.size == values.size

  for at in 0..sums.size { sums[at] += scale * values[at] }
}

pub simd fn add_two_scaled(edit sums: [F64], a: F64, xs: [F64], b: F64, ys: [F64]) {
  require sums.size == xs.size, sums.size == ys.size

  for at in 0..sums.size { sums[at] += a * xs[at] + b * ys[at] }
}

// Returns a row with these amounts in these columns, and zeros in the rest.
pub fn spread(columns: [Size], amounts: [F64], width: Size) -> List<F64> {
  var row = List.filled(width, 0.0)
  for at, column in columns { row[column] = amounts[at] }
  row
}

// Returns the matrix that has, in place of each entry of `outer`, that entry times all of `inner`.
pub fn kronecker(outer: Matrix, inner: Matrix) -> Matrix {
  outer.flat_map(scales => inner.map(row => scales.flat_map(scale => row.map(x => scale * x))))
}

// Returns the row vector `weights` times `rows`. Zero weights cost nothing.
pub fn combine(weights: [F64], rows: Matrix) -> List<F64> {
  require weights.size == rows.size, rows.size > 0

  var sums = List.filled(rows[0].size, 0.0)
  for at, weight in weights {
    if weight != 0.0 { add_scaled(edit sums, weight, rows[at]) }
  }

  sums
}

// Returns the lower triangle of X'X, where X has these rows. The rest is left at zero.
pub fn cross_products(rows: Matrix, width: Size) -> Matrix {
  var products = zeros(width, width)
  for row in rows {
    for at, value in row {
      if value != 0.0 {
        add_scaled(edit products[at][..at + 1], value, row[..at + 1])
      }
    }
  }

  products
}

// Rounding leaves about 1e-16 of a column that the earlier ones explain exactly, and more if they
// are close to one another. A column with less than this share left counts as explained.
pub const least_share = 1e-11

// X'X as L times its transpose. `dependent` lists the columns of X that earlier ones explain.
pub type Cholesky { lower: Matrix, pub readonly dependent: List<Size> }

// Reads only the lower triangle of `products`. A column needs more than `least` of itself left.
pub fn Cholesky.new(take products: Matrix, least: F64 = least_share) -> Cholesky {
  var lower = products, dependent = List<Size>()
  for i in 0..lower.size {
    // The first column is a yardstick too, or a column of pure rounding error would count.
    yardstick = max(lower[i][i], lower[0][0] * lower[0][0])
    for j in 0..i {
      lower[i][j] = if lower[j][j] == 0.0 {
        0.0
      } else {
        (lower[i][j] - math.dot(lower[i][..j], lower[j][..j])) / lower[j][j]
      }
    }

    unexplained = lower[i][i] - math.dot(lower[i][..i], lower[i][..i])
    is_independent = unexplained > least * yardstick
    lower[i][i] = if is_independent { unexplained.sqrt() } else { 0.0 }
    if not is_independent { dependent.push(i) }
  }

  Cholesky { lower, dependent }
}

// The same factors, found by rotating each row of X into them. X'X is never formed, so what a small
// row tells isn't lost in the rounding of a huge one. Only a column with nothing left is dependent.
pub fn Cholesky.of_rows(take rows: Matrix, width: Size) -> Cholesky {
  var upper = zeros(width, width), left = rows
  for edit row in left {
    for at, edit pivots in upper {
      if row[at] == 0.0 { continue }
      length = pivots[at].hypot(row[at])
      (cosine, sine) = (pivots[at] / length, row[at] / length)
      rotate(edit pivots[at..], edit row[at..], cosine, sine)
    }
  }

  Cholesky {
    lower: List.filled_by(width, at => upper.map(row => row[at])),
    dependent: List.filled_by(width, at => Size(at)).filter(at => not (upper[at][at] > 0.0)),
  }
}

simd fn rotate(edit xs: [F64], edit ys: [F64], cosine: F64, sine: F64) {
  require xs.size == ys.size

  for at in 0..xs.size {
    (x, y) = (xs[at], ys[at])
    xs[at] = cosine * x + sine * y
    ys[at] = cosine * y - sine * x
  }
}

pub fn Cholesky.log_determinant(self) -> F64 {
  require @dependent.is_empty()

  var total = 0.0
  for at, row in @lower { total += 2.0 * row[at].ln() }
  total
}

pub fn Cholesky.inverse(self) -> Matrix {
  require @dependent.is_empty()

  // Inverts L by forward substitution. The answer is then that matrix's cross products.
  size = @lower.size
  var rows = Matrix()
  for i, factors in @lower {
    var row = List.filled(size, 0.0)
    row[i] = 1.0 / factors[i]
    for j in 0..i {
      add_scaled(edit row[..j + 1], -factors[j] / factors[i], rows[j][..j + 1])
    }

    rows.push(row)
  }

  var inverse = cross_products(rows, size)
  for i in 0..size {
    for j in 0..i { inverse[j][i] = inverse[i][j] }
  }

  inverse
}

// Replaces `right` by the X for which `square` times X is `right`, and returns the determinant of
// `square`. If that's zero, `right` is left half solved.
pub fn solve(take square: Matrix, edit right: Matrix) -> F64 {
  require right.size == square.size

  var left = square, determinant = 1.0
  for column in 0..left.size {
    var best = column
    for row in column + 1..left.size {
      if left[row][column].abs() > left[best][column].abs() { best = row }
    }

    pivot = left[best][column]
    if pivot == 0.0 { return 0.0 }
    determinant *= if best == column { pivot } else { -pivot }
    left.swap(best, column)
    right.swap(best, column)
    for edit value in left[column] { value /= pivot }
    for edit value in right[column] { value /= pivot }
    for row in 0..left.size {
      if row == column { continue }
      scale = -left[row][column]
      left.edit_two(
        row,
        column,
        (edit target, edit source) => add_scaled(edit target, scale, source),
      )
      right.edit_two(
        row,
        column,
        (edit target, edit source) => add_scaled(edit target, scale, source),
      )
    }
  }

  determinant
}
