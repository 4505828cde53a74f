// What a sheet is worth, worked out the slow way from a study's own words.
import doptimal { Condition, Effect, Factor, Setting, Study }
import ./algebra { Grid }
import ./samples { number_of }

pub type Settings = List<Setting>

pub fn levels_of(factor: Factor) -> Settings {
  match factor.levels {
    :numbers(values) => values.map(value => Setting.number(value))
    :labels(labels) => labels.map(label => Setting.label(label))
  }
}

pub fn position(study: Study, name: Str) -> Size {
  study.factors.find_where(factor => factor.name == name) else panic("no such factor")
}

fn meets(study: Study, run: Settings, condition: Condition) -> Bool {
  // These tests use whole numbers, so sums are exact.
  match condition {
    :equals(name, setting) => run[position(study, name)] == setting
    :above(name, limit) => weighted(study, run, [(name, 1.0)]) > limit
    :below(name, limit) => weighted(study, run, [(name, 1.0)]) < limit
    :at_least(name, limit) => weighted(study, run, [(name, 1.0)]) >= limit
    :at_most(name, limit) => weighted(study, run, [(name, 1.0)]) <= limit
    :sum_above(weights, limit) => weighted(study, run, weights) > limit
    :sum_below(weights, limit) => weighted(study, run, weights) < limit
  }
}

fn weighted(study: Study, run: Settings, weights: [(Text, F64)]) -> F64 {
  var total = 0.0
  for (name, weight) in weights { total += weight * number_of(run[position(study, name)]) }
  total
}

pub fn is_forbidden(study: Study, run: Settings) -> Bool {
  study.forbidden.any(rule => rule.all(condition => meets(study, run, condition)))
}

pub fn allowed_runs(study: Study) -> List<Settings> { next_runs(study, []) }

// Every run that may follow these on the sheet.
pub fn next_runs(study: Study, earlier: [Settings]) -> List<Settings> {
  (blocks, at) = (blocks_of(study), earlier.size)
  continues_block = at > 0 and blocks[at] == blocks[at - 1]
  var runs: List<Settings> = [[]]
  for column, factor in study.factors {
    is_held = continues_block and study.hard_to_change.has(factor.name)
    choices: Settings = if is_held { [earlier[at - 1][column]] } else { levels_of(factor) }
    runs = runs.flat_map(run => choices.map(setting => run + [setting]))
  }

  runs.filter(run => not is_forbidden(study, run))
}

fn coded(factor: Factor, setting: Setting) -> List<F64> {
  levels = levels_of(factor)
  match factor.levels {
    :numbers(values) => {
      sorted = values.sorted_by(value => value)
      (low, high) = (sorted[0], sorted[sorted.size - 1])
      [2.0 * (number_of(setting) - low) / (high - low) - 1.0]
    }
    :labels(_) => levels[..levels.size - 1].map(level => {
      if setting == level { 1.0 } else if setting == levels[levels.size - 1] { -1.0 } else { 0.0 }
    })
  }
}

// The products that the effects stand for, each once, with their factors in the study's order.
fn terms_of(study: Study) -> List<List<Factor>> {
  var terms: List<List<Factor>> = [[]]
  for effect in study.effects {
    match effect {
      :main_effects => for factor in study.factors { _ = terms.push_unique([factor]) }
      :interactions => for at, factor in study.factors {
        for later in study.factors[at + 1..] { _ = terms.push_unique([factor, later]) }
      }
      :squares => for factor in study.factors {
        if factor.levels is :numbers([_, _, _, ..]) { _ = terms.push_unique([factor, factor]) }
      }
      :term(names) => {
        positions = names.map(name => position(study, name)).sorted()
        _ = terms.push_unique(positions.map(at => study.factors[at]))
      }
    }
  }

  terms
}

pub fn row_of(study: Study, run: Settings) -> List<F64> {
  terms_of(study).flat_map(term => {
    var values: List<F64> = [1.0]
    for factor in term {
      codes = coded(factor, run[position(study, factor.name)])
      values = values.flat_map(value => codes.map(code => value * code))
    }

    values
  })
}

// What each entry of a row is called. No term may have a power above two.
pub fn names_of(study: Study) -> List<Text> {
  terms_of(study).flat_map(term => {
    var names: List<Text> = [""]
    for at, factor in term {
      parts: List<Text> = match factor.levels {
        :numbers(_) => [if term[..at].has(factor) { "^2" } else { "*{factor.name}" }]
        :labels(labels) => labels[..labels.size - 1].map(label => "*{factor.name}[{label}]")
      }

      names = names.flat_map(name => parts.map(part => name + part))
    }

    names.map(name => "{name.strip_prefix("*") else "intercept"}")
  })
}

// Each run's block, numbered from 1.
pub fn blocks_of(study: Study) -> List<Int?> {
  match study.blocks {
    :unblocked => List.filled(study.runs, none)
    :of_size(size) => List.filled_by(study.runs, run => some(run / size + 1))
    :sizes(sizes) => {
      var blocks = List<Int?>()
      for at, size in sizes { blocks.grow_by(size, at + 1) }
      blocks
    }
  }
}

// The inverse of the runs' covariance.
pub fn weights_of(study: Study) -> Grid {
  blocks = blocks_of(study)
  var covariance = algebra.identity(study.runs)
  for i, block in blocks {
    for j, other in blocks {
      if block is not none and block == other { covariance[i][j] += study.block_variance }
    }
  }

  algebra.inverse(covariance)
}

pub fn information_of(study: Study, weights: Grid, runs: [Settings]) -> Grid {
  rows = runs.map(run => row_of(study, run))
  algebra.product(algebra.transposed(rows), algebra.product(weights, rows))
}

pub fn variance_at(study: Study, inverse: Grid, run: Settings) -> F64 {
  row: Grid = [row_of(study, run)]
  algebra.product(algebra.product(row, inverse), algebra.transposed(row))[0][0]
}

// The products that are suspected and aren't required, each once, with its largest size.
pub fn suspects_of(study: Study) -> List<(Effect, F64)> {
  var terms = List<List<Factor>>()
  for suspicion in study.suspected {
    for term in terms_of(Study { ..study, effects: [suspicion.effect] }) {
      if not terms_of(study).has(term) { _ = terms.push_unique(term) }
    }
  }

  terms.map(term => {
    var size = 0.0
    for suspicion in study.suspected {
      if terms_of(Study { ..study, effects: [suspicion.effect] }).has(term) {
        size = max(size, suspicion.size)
      }
    }

    (Effect.term(term.map(factor => factor.name)), size)
  })
}

pub fn requiring(study: Study, effects: [Effect]) -> Study {
  Study { ..study, effects: study.effects + effects }
}

// The mean, over all combinations of the effect's labels, of the products of its label codes.
fn mean_products(study: Study, effect: Effect) -> Grid {
  var rows: Grid = [[1.0]]
  for factor in terms_of(Study { ..study, effects: [effect] })[1] {
    if factor.levels is :numbers(_) { continue }
    rows = rows.flat_map(row => levels_of(factor).map(label => {
      row.flat_map(value => coded(factor, label).map(code => value * code))
    }))
  }

  algebra.product(algebra.transposed(rows), rows).map(row => row.map(sum => sum / F64(rows.size)))
}

// The determinant whose logarithm is the score.
pub fn determinant_of(study: Study, weights: Grid, runs: [Settings]) -> F64 {
  suspects = suspects_of(study)
  var information = information_of(requiring(study, suspects.map(each => each.0)), weights, runs)
  var from = row_of(study, runs[0]).size
  for (effect, size) in suspects {
    means = mean_products(study, effect)
    for i, row in means {
      for j, mean in row { information[from + i][from + j] += mean / (size * size) }
    }

    from += means.size
  }

  algebra.determinant(information)
}

// A middle number has as many below it as above it, or one fewer.
pub fn center_of(study: Study) -> Settings {
  study.factors.map(factor => match factor.levels {
    :labels(labels) => Setting.label(labels[0])
    :numbers(values) => Setting.number(
      values.first_where(value => {
        values.count(other => other > value) - values.count(other => other < value) is 0 | 1
      }) else panic("one is in the middle")
    )
  })
}

// How many center runs each block has, from the fewest up, with no more new ones counted than were
// asked for. The greater list is the more even. It's none if the sheet has too few.
pub fn evenness_of(study: Study, runs: [Settings]) -> List<Int>? {
  (center, blocks) = (center_of(study), blocks_of(study))
  var counts = Map<Int, Int>(), new = List<Int>()
  for at, run in runs {
    block = blocks[at] else 0
    counts.get_or_insert(block, 0) += Int(run == center)
    if run == center and at >= study.completed.size { new.push(block) }
  }

  if counts.values().sum() < study.center_runs { return none }
  while counts.values().sum() > study.center_runs {
    fullest = new.find_max_by(block => counts.get(block) else 0) else break
    counts.get_or_insert(new.remove(fullest), 0) -= 1
  }

  counts.values().sorted()
}
