// Draws blends with a fixed total and a few limits, all built around runs that are allowed.
import doptimal { Condition, Effect, Factor, Options, Study, plan }
import random { Rng }
import ./algebra
import ./samples { fixed_total, number_of, numbers, unweighted }
import ./textbook

// `known` is an allowed run, and it still is if one step of any part is traded for another part.
data Blend { study: Study, known: List<F64> }

// The total is 600. Some parts may be measured in coarser steps than the rest, and some are capped.
fn random_blend(edit rng: Rng) -> Blend {
  count = rng.between(4, 8)
  names = List.filled_by(count, at => "x{at}")
  coarse = rng.between(0, count - 2)
  steps = List.filled_by(count, at => if at < coarse { 20 } else { 5 })
  var known = List.filled(count, 20.0)
  for _ in count..30 { known[rng.below(count)] += 20.0 }

  parts = List.filled_by(count, at => Factor.range(names[at], 0.0, 600.0, 600 / steps[at] + 1))
  var forbidden = fixed_total(unweighted(parts), 600.0)
  for _ in 0..rng.between(1, 4) { forbidden.push([random_limit(edit rng, names, known)]) }
  for at, name in names {
    if rng.chance(0.2) { forbidden.push([:above(name, known[at] + 60.0)]) }
  }

  study = Study {
    factors: parts,
    effects: names[1..].map(name => Effect.term([name])),
    runs: rng.between(count, 3 * count),
    forbidden,
  }

  Blend { study, known }
}

fn random_limit(edit rng: Rng, names: [Text], known: [F64]) -> Condition {
  weights = names.map(name => (name, F64(rng.between(1, 50))))
  sum = List.filled_by(names.size, at => weights[at].1 * known[at]).sum()
  if rng.chance(0.5) {
    :sum_above(weights, sum + 1000.0)
  } else {
    :sum_below(weights, sum - 1000.0)
  }
}

// The most that trading some of one part for another, in one run, multiplies the determinant by.
fn best_trade(study: Study, runs: [textbook.Settings]) -> F64 {
  inverse = algebra.inverse(textbook.information_of(study, algebra.identity(runs.size), runs))
  levels = study.factors.map(factor => textbook.levels_of(factor))
  var best = 1.0
  for run in runs {
    for traded in trades_of(levels, run).filter(each => not textbook.is_forbidden(study, each)) {
      rows = [run, traded].map(each => textbook.row_of(study, each))
      cross = algebra.product(algebra.product(rows, inverse), algebra.transposed(rows))
      best = max(best, (1.0 - cross[0][0]) * (1.0 + cross[1][1]) + cross[0][1] * cross[1][0])
    }
  }

  best
}

fn trades_of(levels: [textbook.Settings], run: textbook.Settings) -> List<textbook.Settings> {
  var trades = List<textbook.Settings>()
  for one in 0..run.size {
    for other in 0..one {
      for setting in levels[one] {
        var traded = copy run
        traded[one] = setting
        traded[other] = :number(number_of(run[one]) + number_of(run[other]) - number_of(setting))
        if levels[other].has(traded[other]) { trades.push(traded) }
      }
    }
  }

  trades
}

// A start is given a hundredth of its usual patience, and there's only one.
test "a blend with plenty of allowed runs gets a sheet, and none of its runs is forbidden" {
  set_time_limit(120s)
  for seed in 0..60 {
    var rng = random.new(seed)
    Blend { study, known } = random_blend(edit rng)
    expect not textbook.is_forbidden(study, numbers(known))
    design = plan(study, Options { starts: 1, seed, max_dead_ends: 1000 })
    expect not design.runs.any(run => textbook.is_forbidden(study, run.settings))
  }
}

test "no trade between two parts would add 1% to each coefficient's information" {
  set_time_limit(120s)
  for seed in 0..8 {
    var rng = random.new(seed)
    study = random_blend(edit rng).study
    design = plan(study, Options { starts: 4, seed })
    gain = best_trade(study, design.runs.map(run => run.settings))
    expect gain.pow(1.0 / F64(design.precisions.size)) < 1.01
  }
}

test "a blend gets a sheet with a part that's hard to change, or a limit for only one kind" {
  set_time_limit(120s)
  for seed in 0..20 {
    var rng = random.new(seed)
    var study = random_blend(edit rng).study
    study.factors.push(Factor.labels("kind", ["mash", "pellet"]))
    study.effects.push(:term(["kind"]))
    study.forbidden[rng.below(3)].push(:equals("kind", :label("pellet")))
    study = Study { ..study, runs: 16, blocks: :of_size(4), hard_to_change: ["x1"] }
    design = plan(study, Options { starts: 1, seed, max_dead_ends: 1000 })
    expect not design.runs.any(run => textbook.is_forbidden(study, run.settings))
  }
}
