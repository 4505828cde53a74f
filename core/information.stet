// What a sheet tells about the model, and how that changes when a setting does.
//
// The information matrix M is X'WX, where X has a row for each run, and W is the inverse of the
// runs' covariance. Only M's inverse is kept, since with that a change to a few rows can be scored
// and applied without factoring M again.
import math
import ./layout { Block, total_of }
import ./matrix { Cholesky, Matrix, add_scaled, combine, spread }

// The runs can't tell this column from the others.
pub data Singular { column: Size }

pub type Information {
  // The natural logarithm of M's determinant.
  pub readonly score: F64,
  pub readonly inverse: Matrix,
}

// The rows have to be whitened, and start with the intercept. `ridge` adds that share of the
// intercept's information to every column, so that a singular sheet has a score to improve.
pub fn Information.of(rows: Matrix, width: Size, ridge: F64 = 0.0) -> Information fails Singular {
  var products = matrix.cross_products(rows, width)
  unit = products[0][0]
  sizes = List.filled_by(width, at => max(products[at][at], unit))
  for at, edit row in products { row[at] += ridge * unit }

  // With a ridge, no column is too well explained, however small the ridge is beside it.
  least_share = if ridge > 0.0 { 0.0 } else { matrix.least_share }
  factors = Cholesky.new(products, least_share)
  if factors.dependent.first() is some(column) { fail Singular { column } }

  // Rounding can hide a dependence from the factors, but it then shows as an absurd variance.
  // That goes by the column's own size, since blocks can leave the intercept's close to nothing.
  inverse = factors.inverse()
  for column, row in inverse {
    if not (row[column] * sizes[column] * least_share < 1.0) { fail Singular { column } }
  }

  Information { score: factors.log_determinant(), inverse }
}

// The same, with the rows of a prior counted too. That keeps its columns from being singular,
// however well the others explain them, so it's up to the caller to check the rest by `of`.
pub fn Information.with_prior(prior: Matrix, rows: Matrix, ridge: F64) -> Information
    fails Singular {
  (width, unit) = (rows[0].size, rows.sum(row => row[0] * row[0]))

  // The prior has a row for each of its columns, which come last and need no ridge.
  ridges = List.filled_by(width - prior.size, at => spread([at], [(ridge * unit).sqrt()], width))
  factors = Cholesky.of_rows(ridges + prior + rows, width)
  if factors.dependent.first() is some(column) { fail Singular { column } }
  Information { score: factors.log_determinant(), inverse: factors.inverse() }
}

// A change to some entries of a row.
pub data Shift { columns: [Size], amounts: [F64] }

// The part that's in the first `width` columns. They have to be listed in rising order.
pub fn Shift.within(self, width: Size) -> Shift {
  count = @columns.partition_point(column => column < width)
  Shift { columns: @columns[..count], amounts: @amounts[..count] }
}

// A row's products with the inverse, which every shift of that row needs.
pub type Leverage { image: List<F64>, pub readonly variance: F64 }

pub fn Information.leverage(self, row: [F64]) -> Leverage {
  image = combine(row, @inverse)
  Leverage { variance: math.dot(row, image), image }
}

fn Leverage.covariance_with(self, shift: Shift) -> F64 {
  var total = 0.0
  for at, column in shift.columns { total += shift.amounts[at] * @image[column] }
  total
}

fn Information.variance_of(self, shift: Shift) -> F64 {
  var total = 0.0
  for at, column in shift.columns {
    amount = shift.amounts[at]
    if amount == 0.0 { continue }
    row = @inverse[column]
    var earlier = 0.0
    for other in 0..at { earlier += shift.amounts[other] * row[shift.columns[other]] }
    total += amount * (2.0 * earlier + amount * row[column])
  }

  total
}

// Returns the variance of the prediction at the leverage's row, once that's shifted.
pub fn Information.variance_after(self, leverage: Leverage, shift: Shift) -> F64 {
  leverage.variance + 2.0 * leverage.covariance_with(shift) + @variance_of(shift)
}

// Returns what the determinant would be multiplied by if a run's row of X were shifted. The
// leverage is that of its row of WX, and `weight` is its entry on W's diagonal. This is Fedorov's
// formula, and its cost depends only on the size of the shift.
pub fn Information.ratio_for_shift(self, leverage: Leverage, weight: F64, shift: Shift) -> F64 {
  along = 1.0 + leverage.covariance_with(shift)
  along * along + @variance_of(shift) * (weight - leverage.variance)
}

// Makes that shift, and moves the leverage along with its row. The search spends most of its time
// here, so this is `apply` worked out by hand for one run, which passes over the inverse just once.
pub fn Information.apply_shift(edit self, edit leverage: Leverage, weight: F64, shift: Shift) {
  variance = @variance_of(shift)
  (along, spare) = (1.0 + leverage.covariance_with(shift), weight - leverage.variance)
  ratio = along * along + variance * spare

  size = @inverse.size
  row_image = leverage.image
  shift_image = combine(spread(shift.columns, shift.amounts, size), @inverse)
  regained =
    List.filled_by(size, at => (variance * row_image[at] - along * shift_image[at]) / ratio)
  image = List.filled_by(size, at => (along * row_image[at] + spare * shift_image[at]) / ratio)
  for at, edit row in @inverse {
    matrix.add_two_scaled(edit row, row_image[at], regained, -shift_image[at], image)
  }

  @score += ratio.ln()
  leverage = Leverage { image, variance: weight - spare / ratio }
}

// Adds L'R + R'L to M, where L and R have the same few rows.
pub data Update { left: Matrix, right: Matrix }

// The part that's in the first `width` columns.
pub fn Update.within(self, width: Size) -> Update {
  Update { left: @left.map(row => copy row[..width]), right: @right.map(row => copy row[..width]) }
}

// Returns the update that shifts every run of a block, given the block's rows of WX. Each row of
// `amounts` is one run's shift in the given columns.
pub fn Update.for_block(
  block: Block,
  weighted: Matrix,
  columns: [Size],
  amounts: Matrix,
) -> Update {
  width = weighted[0].size
  total = total_of(amounts)
  var midpoints = copy weighted
  for run, edit midpoint in midpoints {
    for at, amount in block.weighted(amounts[run], total) { midpoint[columns[at]] += amount / 2.0 }
  }

  // The same update can be written with a row for each run or a row for each column, and its cost
  // grows quickly with its rows.
  if amounts.size <= columns.size {
    return Update { left: midpoints, right: amounts.map(row => spread(columns, row, width)) }
  }

  Update {
    left: List.filled_by(columns.size, at => combine(amounts.map(row => row[at]), midpoints)),
    right: columns.map(column => spread([column], [1.0], width)),
  }
}

// The two pieces of Woodbury's identity. With Y as the update's left rows above its right ones,
// `images` is Y times the inverse, and `core` is images * Y' + [0 I; I 0].
data Woodbury { images: Matrix, core: Matrix }

fn Information.woodbury(self, take update: Update) -> Woodbury {
  rank = update.left.size
  rows = take update.left + take update.right
  images = rows.map(row => combine(row, @inverse))
  var core = images.map(image => rows.map(row => math.dot(image, row)))
  for at in 0..rank {
    core[at][rank + at] += 1.0
    core[rank + at][at] += 1.0
  }

  Woodbury { images, core }
}

// Returns what the update would multiply the determinant by.
pub fn Information.ratio_for(self, take update: Update) -> F64 {
  core = @woodbury(update).core
  var nothing = matrix.zeros(core.size, 0)
  matrix.solve(core, edit nothing).abs()
}

// The update has to leave M's determinant above zero.
pub fn Information.apply(edit self, take update: Update) {
  Woodbury { images, core } = @woodbury(update)
  var solved = copy images
  @score += matrix.solve(core, edit solved).abs().ln()
  for column, edit row in @inverse {
    for at, image in images { add_scaled(edit row, -image[column], solved[at]) }
  }
}
