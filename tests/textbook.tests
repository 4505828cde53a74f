// What a sheet is worth, worked out the slow way from a study's own words.
import doptimal { Condition, Factor, Setting, Study }
import ./plain { Grid }
import ./samples { number_of }

pub type Settings = List<Setting>

pub fn levels_of(factor: Factor) -> Settings {
  match factor.levels {
    :numbers(values) => values.map(value => Setting.number(value))
    :labels(labels) => labels.map(label => Setting.label(label))
  }
}

pub fn position(study: Study, name: Str) -> Size {
  study.factors.find_where(factor => factor.name == name) else panic("no such factor")
}

fn meets(study: Study, run: Settings, condition: Condition) -> Bool {
  // These tests use whole numbers, so sums are exact.
  match condition {
    :equals(name, setting) => run[position(study, name)] == setting
    :above(name, limit) => weighted(study, run, [(name, 1.0)]) > limit
    :below(name, limit) => weighted(study, run, [(name, 1.0)]) < limit
    :at_least(name, limit) => weighted(study, run, [(name, 1.0)]) >= limit
    :at_most(name, limit) => weighted(study, run, [(name, 1.0)]) <= limit
    :sum_above(weights, limit) => weighted(study, run, weights) > limit
    :sum_below(weights, limit) => weighted(study, run, weights) < limit
  }
}

fn weighted(study: Study, run: Settings, weights: [(Text, F64)]) -> F64 {
  var total = 0.0
  for (name, weight) in weights { total += weight * number_of(run[position(study, name)]) }
  total
}

pub fn is_forbidden(study: Study, run: Settings) -> Bool {
  study.forbidden.any(rule => rule.all(condition => meets(study, run, condition)))
}

pub fn allowed_runs(study: Study) -> List<Settings> {
  var runs: List<Settings> = [[]]
  for factor in study.factors {
    runs = runs.flat_map(run => levels_of(factor).map(setting => run + [setting]))
  }

  runs.filter(run => not is_forbidden(study, run))
}

fn coded(factor: Factor, setting: Setting) -> List<F64> {
  levels = levels_of(factor)
  match factor.levels {
    :numbers(values) => {
      (low, high) = (values[0], values[values.size - 1])
      [2.0 * (number_of(setting) - low) / (high - low) - 1.0]
    }
    :labels(_) => levels[..levels.size - 1].map(level => {
      if setting == level { 1.0 } else if setting == levels[levels.size - 1] { -1.0 } else { 0.0 }
    })
  }
}

// The study's effects have to be distinct terms.
pub fn row_of(study: Study, run: Settings) -> List<F64> {
  var row: List<F64> = [1.0]
  for effect in study.effects {
    :term(names) = effect else panic("expected a term")
    var values: List<F64> = [1.0]
    for name in names {
      codes = coded(study.factors[position(study, name)], run[position(study, name)])
      values = values.flat_map(value => codes.map(code => value * code))
    }

    row.append(values)
  }

  row
}

// Each run's block, numbered from 1.
pub fn blocks_of(study: Study) -> List<Int?> {
  List.filled_by(study.runs, run => match study.blocks {
    :unblocked => none
    :of_size(size) => some(run / size + 1)
    :sizes(_) => panic("expected even blocks")
  })
}

// The inverse of the runs' covariance.
pub fn weights_of(study: Study) -> Grid {
  blocks = blocks_of(study)
  var covariance = plain.identity(study.runs)
  for i, block in blocks {
    for j, other in blocks {
      if block is not none and block == other { covariance[i][j] += study.block_variance }
    }
  }

  plain.inverse(covariance)
}

pub fn information_of(study: Study, weights: Grid, runs: [Settings]) -> Grid {
  rows = runs.map(run => row_of(study, run))
  plain.product(plain.transposed(rows), plain.product(weights, rows))
}

pub fn variance_at(study: Study, inverse: Grid, run: Settings) -> F64 {
  row: Grid = [row_of(study, run)]
  plain.product(plain.product(row, inverse), plain.transposed(row))[0][0]
}
