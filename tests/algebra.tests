// Textbook linear algebra, which shares no code with the package.

pub type Grid = List<List<F64>>

pub fn transposed(a: Grid) -> Grid { List.filled_by(a[0].size, j => a.map(row => row[j])) }

pub fn product(a: Grid, b: Grid) -> Grid {
  a.map(row => List.filled_by(b[0].size, j => {
    var total = 0.0
    for k, value in row { total += value * b[k][j] }
    total
  }))
}

pub fn identity(size: Size) -> Grid {
  List.filled_by(size, i => List.filled_by(size, j => if i == j { 1.0 } else { 0.0 }))
}

// Gauss-Jordan elimination. Returns the determinant, and the inverse unless that's zero.
fn eliminate(a: Grid) -> (F64, Grid) {
  size = a.size
  unit = identity(size)
  var rows = List.filled_by(size, i => a[i] + unit[i]), total = 1.0
  for j in 0..size {
    best = j + (rows[j..].find_max_by(row => row[j].abs()) else panic("there are rows left"))
    pivot = rows[best][j]
    if pivot.abs() < 1e-12 { return (0.0, []) }
    total *= if best == j { pivot } else { -pivot }
    rows.swap(best, j)
    rows[j] = rows[j].map(value => value / pivot)
    for i in 0..size {
      scale = rows[i][j]
      if i != j {
        rows[i] = List.filled_by(2 * size, k => rows[i][k] - scale * rows[j][k])
      }
    }
  }

  (total, rows.map(row => copy row[size..]))
}

pub fn determinant(a: Grid) -> F64 { eliminate(a).0 }
pub fn inverse(a: Grid) -> Grid { eliminate(a).1 }

pub fn is_close(a: F64, b: F64) -> Bool { (a - b).abs() <= 1e-8 * max(1.0, b.abs()) }

pub fn are_close(a: Grid, b: Grid) -> Bool {
  for i, row in a {
    for j, value in row {
      if not is_close(value, b[i][j]) { return false }
    }
  }

  a.size == b.size
}
