// Turns the effects that a user asks for into the columns of a linear model.
import ./factors { Axis, Level, Point, find_factor }
import ./matrix { Matrix }
import ./refusal { Refusal }

pub type Effect =
  | main_effects      // Each factor by itself.
  | interactions      // Each pair of factors.
  | squares           // The square of each factor that has three or more numbers.
  | term(List<Text>)  // The product of the named factors. Repeat a name for a power.

// The factors of a product, in rising order. The intercept has none.
pub type Term = List<Size>

// Returns the intercept, and then each term once, in the order of its first mention.
pub fn terms_of(axes: [Axis], effects: [Effect]) -> List<Term> {
  var terms = Set<Term>()
  _ = terms.add([])
  for effect in effects {
    match effect {
      :main_effects => for factor in 0..axes.size { _ = terms.add([factor]) }
      :interactions => for first in 0..axes.size {
        for second in first + 1..axes.size { _ = terms.add([first, second]) }
      }
      :squares => for factor, axis in axes {
        if axis.scale is :numeric(_, _) and axis.offered >= 3 { _ = terms.add([factor, factor]) }
      }
      :term(names) => _ = terms.add(named_term(axes, names))
    }
  }

  terms.keys()
}

fn named_term(axes: [Axis], names: [Text]) -> Term {
  term = names.map(name => find_factor(axes, name)).sorted()
  for at in 1..term.size {
    axis = axes[term[at]]
    if term[at] == term[at - 1] and axis.scale is :categorical {
      fail Refusal.not_numeric(axis.name)
    }
  }

  term
}

// Counts a model's columns without building them. A count beyond any Int is given as the largest.
pub fn column_count(axes: [Axis], terms: [Term]) -> Int {
  var total = 0
  for term in terms {
    var product = 1
    for factor in term {
      axis = axes[factor]
      if axis.scale is :categorical { product = product.saturating_mul(axis.settings.size - 1) }
    }

    total = total.saturating_add(product)
  }

  total
}

// One factor's share in a column, with its value at each level.
data Part { factor: Size, name: Text, values: List<F64> }

// A column has one coefficient to estimate. Its value in a run is the product of its parts'.
pub type Column { parts: List<Part> }

pub inline fn Column.value_at(self, point: [Level]) -> F64 {
  var product = 1.0
  for part in @parts { product *= part.values[point[part.factor]] }
  product
}

pub fn Column.name(self) -> Text {
  if @parts.is_empty() { "intercept" } else { @parts.map(part => part.name).join("*") }
}

pub fn Column.uses_only(self, factors: [Size]) -> Bool {
  @parts.all(part => factors.has(part.factor))
}

pub type Model {
  pub readonly columns: List<Column>,
  // For each factor, the columns that change with it.
  pub readonly columns_using: List<List<Size>>,
}

pub fn Model.new(axes: [Axis], terms: [Term]) -> Model {
  columns = terms.flat_map(term => columns_of(axes, term))
  var columns_using = List.filled(axes.size, List<Size>())
  for at, column in columns {
    for part in column.parts { columns_using[part.factor].push(at) }
  }

  Model { columns, columns_using }
}

// Returns a run's row of the model matrix.
pub fn Model.row_at(self, point: [Level]) -> List<F64> {
  @columns.map(column => column.value_at(point))
}

pub fn Model.rows_at(self, points: [Point]) -> Matrix { points.map(point => @row_at(point)) }

pub fn Model.all_columns(self) -> List<Size> { List.filled_by(@columns.size, at => Size(at)) }

// Sets `amounts` to how far the point's row is from `row`, in each of the given columns.
pub fn Model.differences(
  self,
  point: [Level],
  row: [F64],
  columns: [Size],
  edit amounts: List<F64>,
) {
  amounts.clear()
  for column in columns { amounts.push(@columns[column].value_at(point) - row[column]) }
}

fn columns_of(axes: [Axis], term: Term) -> List<Column> {
  var columns: List<Column> = [Column { parts: [] }]
  for repeats in term.chunks_by(factor => factor) {
    parts = parts_of(axes[repeats[0]], repeats[0], power: repeats.size)
    columns = columns.flat_map(column => parts.map(part => Column { parts: column.parts + [part] }))
  }

  columns
}

// A number has one part. Labels have one for each but the last, coded so that the labels' effects
// add up to zero.
fn parts_of(axis: Axis, factor: Size, power: Int) -> List<Part> {
  match axis.scale {
    :numeric(center, half_range) => {
      values = axis.numbers().map(value => ((value - center) / half_range).powi(power))
      [Part { factor, name: if power == 1 { axis.name } else { "{axis.name}^{power}" }, values }]
    }
    :categorical => {
      last = axis.settings.size - 1
      List.filled_by(last, label => Part {
        factor,
        name: "{axis.name}[{axis.settings[label]}]",
        values: List.filled_by(last + 1, level => F64(Int(level == label) - Int(level == last))),
      })
    }
  }
}
