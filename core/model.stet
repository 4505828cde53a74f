// Turns the effects that a user asks for into the columns of a linear model.
import ./factors { Axis, Factor, Level, Point, find_factor, stand_for }
import ./matrix { Matrix }
import ./refusal { Refusal }

pub type Effect =
  | main_effects      // Each factor by itself.
  | interactions      // Each pair of factors.
  | squares           // The square of each factor that has three or more numbers.
  | term(List<Text>)  // The product of the named factors. Repeat a name for a power.

// The factors of a product, in rising order. The intercept has none.
pub type Term = List<Size>

// Whether the effects have this many coefficients. Each term that they ask for is counted once,
// and so is the intercept.
pub spec fn have_coefficients(factors: [Factor], effects: [Effect], count: Int) -> Bool {
  any terms: List<Term> {
    are_terms_of(factors, effects, terms) and count == terms.sum(term => width_of(factors, term))
  }
}

pub spec fn are_terms_of(factors: [Factor], effects: [Effect], terms: [Term]) -> Bool {
  terms.all_distinct(term => term) and every term: Term {
    terms.has(term)
      == (term.is_empty() or any effect in effects { asks_for(factors, effect, term) })
  }
}

spec fn asks_for(factors: [Factor], effect: Effect, term: [Size]) -> Bool {
  match effect {
    :main_effects => term.size == 1 and term[0] < factors.size
    :interactions => term.size == 2 and term[0] < term[1] < factors.size
    :squares => term.size == 2
      and term[0] == term[1]
      and term[0] < factors.size
      and factors[term[0]].levels is :numbers(values)
      and values.size >= 3
    :term(names) => term == names.map(name => position_of(factors, name)).sorted()
  }
}

spec fn position_of(factors: [Factor], name: Text) -> Size {
  factors.map(factor => factor.name).find(name) else 0
}

// A term's number of coefficients. Each factor with labels multiplies it by one fewer than it has.
pub spec fn width_of(factors: [Factor], term: [Size]) -> Int {
  last = term.last() else return 1
  rest = term[..term.size - 1]
  if factors.get(last) is some(factor) and factor.levels is :labels(labels) and not rest.has(last) {
    width_of(factors, rest) * (labels.size - 1)
  } else {
    width_of(factors, rest)
  }
}

// Returns the intercept, and then each term once, in the order of its first mention.
pub fn terms_of(axes: [Axis], effects: [Effect]) -> List<Term> {
  claim every factors: List<Factor> {
    if succeeds and stand_for(axes, factors) { are_terms_of(factors, effects, result) }
  }

  var terms = Set<Term>()
  _ = terms.add([])
  for at, effect in effects {
    invariant every factors: List<Factor>, term: Term {
      if stand_for(axes, factors) {
        terms.has(term)
          == (term.is_empty() or any done in effects[..at] { asks_for(factors, done, term) })
      }
    }

    terms.extend(expand(axes, effect))
  }

  terms.keys()
}

fn expand(axes: [Axis], effect: Effect) -> List<Term> {
  claim every factors: List<Factor>, term: Term {
    if succeeds and stand_for(axes, factors) { result.has(term) == asks_for(factors, effect, term) }
  }

  var terms = List<Term>()
  match effect {
    :main_effects => for factor in 0..axes.size {
      invariant every term: Term { terms.has(term) == (term.size == 1 and term[0] < factor) }

      terms.push([factor])
    }
    :interactions => for first in 0..axes.size {
      for second in first + 1..axes.size {
        invariant every term: Term {
          terms.has(term) == is_pair_before(term, axes.size, first, second)
        }

        terms.push([first, second])
      }
    }
    :squares => for factor, axis in axes {
      invariant every term: Term {
        terms.has(term)
          == (term.size == 2
            and term[0] == term[1]
            and term[0] < factor
            and can_curve(axes[term[0]]))
      }

      if can_curve(axis) { terms.push([factor, factor]) }
    }
    :term(names) => terms.push(named_term(axes, names))
  }

  terms
}

spec fn is_pair_before(term: [Size], count: Int, first: Int, second: Int) -> Bool {
  term.size == 2
    and term[0] < term[1] < count
    and (term[0] < first or (term[0] == first and term[1] < second))
}

fn can_curve(axis: Axis) -> Bool { axis.scale is :numeric(_, _) and axis.offered >= 3 }

fn named_term(axes: [Axis], names: [Text]) -> Term {
  claim every factors: List<Factor> {
    if succeeds and stand_for(axes, factors) {
      result == names.map(name => position_of(factors, name)).sorted()
    }
  }

  positions = names.map(name => find_factor(axes, name))
  prove every factors: List<Factor> {
    if stand_for(axes, factors) { positions == names.map(name => position_of(factors, name)) }
  }

  term = positions.sorted()
  for at in 1..term.size {
    axis = axes[term[at]]
    if term[at] == term[at - 1] and axis.scale is :categorical {
      fail Refusal.not_numeric(axis.name)
    }
  }

  term
}

// Counts a model's columns without building them. A count beyond any Int is given as the largest.
pub fn column_count(axes: [Axis], terms: [Term]) -> Int {
  var total = 0
  for term in terms {
    var product = 1
    for factor in term {
      axis = axes[factor]
      if axis.scale is :categorical { product = product.saturating_mul(axis.settings.size - 1) }
    }

    total = total.saturating_add(product)
  }

  total
}

// One factor's share in a column, with its value at each level.
data Part { factor: Size, name: Text, values: List<F64> }

// A column has one coefficient to estimate. Its value in a run is the product of its parts'.
pub type Column { parts: List<Part> }

pub inline fn Column.value_at(self, point: [Level]) -> F64 {
  var product = 1.0
  for part in @parts { product *= part.values[point[part.factor]] }
  product
}

pub fn Column.name(self) -> Text {
  if @parts.is_empty() { "intercept" } else { @parts.map(part => part.name).join("*") }
}

pub fn Column.uses_only(self, factors: [Size]) -> Bool {
  @parts.all(part => factors.has(part.factor))
}

pub type Model {
  pub readonly columns: List<Column>,
  // For each factor, the columns that change with it.
  pub readonly columns_using: List<List<Size>>,
}

pub fn Model.new(axes: [Axis], terms: [Term]) -> Model {
  claim every factors: List<Factor> {
    if stand_for(axes, factors) {
      result.columns.size == terms.sum(term => width_of(factors, term))
    }
  }

  var columns = List<Column>()
  for term in terms { columns.append(columns_of(axes, term)) }

  var columns_using = List.filled(axes.size, List<Size>())
  for at, column in columns {
    for part in column.parts { columns_using[part.factor].push(at) }
  }

  Model { columns, columns_using }
}

// A factor's name or label can spell another coefficient's name, as "a*b" does a product's. The
// user would then have no way to tell their figures apart.
pub fn Model.check_names(self) {
  var names = Set<Text>()
  for column in @columns {
    if not names.add(column.name()) { fail Refusal.duplicate_coefficient(column.name()) }
  }
}

// Returns a run's row of the model matrix.
pub fn Model.row_at(self, point: [Level]) -> List<F64> {
  @columns.map(column => column.value_at(point))
}

pub fn Model.rows_at(self, points: [Point]) -> Matrix { points.map(point => @row_at(point)) }

pub fn Model.all_columns(self) -> List<Size> { List.filled_by(@columns.size, at => Size(at)) }

// Sets `amounts` to how far the point's row is from `row`, in each of the given columns.
pub fn Model.differences(
  self,
  point: [Level],
  row: [F64],
  columns: [Size],
  edit amounts: List<F64>,
) {
  amounts.clear()
  for column in columns { amounts.push(@columns[column].value_at(point) - row[column]) }
}

fn columns_of(axes: [Axis], term: Term) -> List<Column> {
  claim every factors: List<Factor> {
    if stand_for(axes, factors) { result.size == width_of(factors, term) }
  }

  var columns: List<Column> = [Column { parts: [] }]
  for at, factor in term {
    if term[..at].has(factor) { continue }
    parts = parts_of(axes[factor], factor, power: term.count(other => other == factor))
    columns = crossed(columns, parts)
  }

  columns
}

fn crossed(columns: [Column], parts: [Part]) -> List<Column> {
  claim result.size == columns.size * parts.size

  var products = List<Column>()
  for column in columns {
    products.append(parts.map(part => Column { parts: column.parts + [part] }))
  }

  products
}

// A number has one part. Labels have one for each but the last, coded so that the labels' effects
// add up to zero.
fn parts_of(axis: Axis, factor: Size, power: Int) -> List<Part> {
  match axis.scale {
    :numeric(_, _) => {
      values = axis.places().map(place => place.powi(power))
      [Part { factor, name: if power == 1 { axis.name } else { "{axis.name}^{power}" }, values }]
    }
    :categorical => {
      last = axis.settings.size - 1
      List.filled_by(last, label => Part {
        factor,
        name: "{axis.name}[{axis.settings[label]}]",
        values: List.filled_by(last + 1, level => F64(Int(level == label) - Int(level == last))),
      })
    }
  }
}
