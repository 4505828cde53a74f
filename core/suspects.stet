// Effects that a user suspects, but can't afford to require.
import ./factors { Axis }
import ./matrix { Matrix }
import ./model { Effect, Model, Term }
import ./refusal { Refusal }

// `size` is how large the effect's coefficients are expected to be, in units of one run's noise.
pub data Suspicion { effect: Effect, size: F64 }

// Runs don't limit the suspected coefficients, but memory does: this many take about 1 GB.
const max_columns = 2_000

pub type Suspects {
  // The required columns, and then the suspected ones.
  pub readonly whole_model: Model,
  // The columns of each suspected term.
  pub readonly terms: List<List<Size>>,
  // What the sizes tell before any run is made, as rows that could have come from runs.
  pub readonly prior: Matrix,
}

// Returns each term that's suspected and isn't required, in the order of its first mention, with
// its largest size.
pub fn sizes_of(axes: [Axis], required: [Term], suspected: [Suspicion]) -> Map<Term, F64> {
  is_required = Set.of(required)
  var sizes = Map<Term, F64>()
  for suspicion in suspected {
    if not (0.01 <= suspicion.size <= 100.0) { fail Refusal.bad_suspected_size }
    for term in model.terms_of(axes, [suspicion.effect]) {
      if is_required.has(term) { continue }
      edit size = sizes.get_or_insert(term, suspicion.size)
      size = max(size, suspicion.size)
    }
  }

  if model.column_count(axes, sizes.keys()) > max_columns { fail Refusal.too_many_suspected }
  sizes
}

pub fn Suspects.new(axes: [Axis], required: [Term], sizes: Map<Term, F64>) -> Suspects {
  whole = Model.new(axes, required + sizes.keys())
  var terms = List<List<Size>>(), prior = Matrix(), from = model.column_count(axes, required)
  for term, size in sizes {
    rows = prior_of(axes, term, size)
    columns = List.filled_by(rows.size, at => Size(from + at))
    for row in rows { prior.push(matrix.spread(columns, row, whole.columns.size)) }
    terms.push(columns)
    from += rows.size
  }

  Suspects { whole_model: whole, terms, prior }
}

pub fn Suspects.is_empty(self) -> Bool { @terms.is_empty() }

// Returns a square matrix whose cross products are 1/size² times the mean, over all combinations of
// the term's labels, of the products of its label codes.
fn prior_of(axes: [Axis], term: Term, size: F64) -> Matrix {
  var rows: Matrix = [[1.0 / size]]
  for factor in term {
    axis = axes[factor]
    if axis.scale is :categorical { rows = matrix.kronecker(rows, label_root(axis.offered)) }
  }

  rows
}

// Over one factor's labels, that mean is (I + 11') / count. This is its square root.
fn label_root(count: Size) -> Matrix {
  root = F64(count).sqrt()
  List.filled_by(count - 1, i => {
    List.filled_by(count - 1, j => (F64(Int(i == j)) + 1.0 / (root + 1.0)) / root)
  })
}
