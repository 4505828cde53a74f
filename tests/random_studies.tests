// Plans small studies that mix every feature, and checks each answer against the textbook.
import doptimal { Condition, Design, Effect, Factor, Options, Study, plan }
import random { Rng }
import ./plain { is_close }
import ./textbook { Settings }

fn pick<T: Copy>(edit rng: Rng, items: [T]) -> T { rng.choice(items) else panic("no items") }

fn random_condition(edit rng: Rng) -> Condition {
  name = pick<Text>(edit rng, ["a", "b"])
  limit = F64(rng.between(0, 4))
  weights: List<(Text, F64)> = [("a", 1.0), ("b", pick(edit rng, [1.0, -2.0]))]
  pick<Condition>(edit rng, [
    :equals("kind", :label(pick<Text>(edit rng, ["x", "y", "z"]))),
    :equals("a", :number(1.0)),
    :above(name, limit),
    :below(name, limit),
    :at_least(name, limit),
    :at_most(name, limit),
    :sum_above(weights, limit),
    :sum_below(weights, limit),
  ])
}

fn random_study(edit rng: Rng) -> Study {
  terms: List<List<Text>> = [["a"], ["b"], ["kind"], ["a", "a"], ["a", "b"], ["b", "kind"]]
  names: List<Text> = ["a", "b", "kind"]
  var study = Study {
    factors: [
      Factor.numbers("a", [0.0, 1.0, 2.0, 4.0]),
      Factor.range("b", 1.0, 3.0, 3),
      Factor.labels("kind", ["x", "y", "z"]),
    ],
    effects: terms.filter(_ => rng.chance(0.7)).map(term => Effect.term(term)),
    runs: rng.between(5, 13),
  }

  if rng.chance(0.6) {
    study.blocks = :of_size(rng.between(1, 4))
    study.block_variance = pick(edit rng, [0.0, 0.5, 1.0, 10.0])
    study.hard_to_change = names.filter(_ => rng.chance(0.35))
  }

  // The completed runs come before the rules, so they may break them.
  study.completed = random_sheet(study, edit rng)?.first_items(rng.below(5)) else []
  for _ in 0..rng.below(3) {
    study.forbidden.push(List.filled_by(rng.between(1, 3), _ => random_condition(edit rng)))
  }

  study
}

fn agree_on_hard(study: Study, run: Settings, other: Settings) -> Bool {
  study.hard_to_change.all(name => {
    factor = textbook.position(study, name)
    run[factor] == other[factor]
  })
}

// Returns none if the rules leave no way to fill the sheet.
fn random_sheet(study: Study, edit rng: Rng) -> List<Settings>? {
  (allowed, blocks) = (textbook.allowed_runs(study), textbook.blocks_of(study))
  var runs = copy study.completed
  for at in runs.size..study.runs {
    is_first = at == 0 or blocks[at] != blocks[at - 1]
    runs.push(
      try rng.choice(allowed.filter(run => is_first or agree_on_hard(study, run, runs[at - 1])))
    )
  }

  runs
}

fn expect_rules_kept(study: Study, design: Design) {
  (allowed, blocks) = (textbook.allowed_runs(study), textbook.blocks_of(study))
  expect design.runs.size == study.runs
  expect design.runs.map(run => run.block) == blocks
  for at, run in design.runs {
    expect run.is_completed == (at < study.completed.size)
    if run.is_completed {
      expect run.settings == study.completed[at]
    } else {
      expect allowed.has(run.settings)
    }

    if at > 0 and blocks[at] == blocks[at - 1] {
      expect agree_on_hard(study, run.settings, design.runs[at - 1].settings)
    }
  }
}

fn expect_true_figures(study: Study, design: Design) {
  runs = design.runs.map(run => run.settings)
  information = textbook.information_of(study, textbook.weights_of(study), runs)
  inverse = plain.inverse(information)
  expect is_close(design.score, plain.determinant(information).ln())
  expect design.precisions.size == inverse.size
  for at, precision in design.precisions {
    expect is_close(precision.standard_error, inverse[at][at].sqrt())
  }
}

fn expect_true_weak_spots(study: Study, design: Design) {
  runs = design.runs.map(run => run.settings)
  inverse = plain.inverse(textbook.information_of(study, textbook.weights_of(study), runs))
  allowed = textbook.allowed_runs(study)
  errors = allowed.map(run => textbook.variance_at(study, inverse, run).sqrt())
  spots = design.weak_spots
  expect spots.is_empty() == allowed.is_empty()
  for rank, spot in spots {
    expect allowed.find(spot.settings) is some(at) and is_close(spot.standard_error, errors[at])
    expect spots[..rank].all(earlier => {
      earlier.standard_error >= spot.standard_error and earlier.settings != spot.settings
    })

    for at, run in allowed {
      is_rival = changes_between(run, spot.settings) == 1 or (rank == 0 and design.is_weakest_exact)
      if is_rival { expect errors[at] <= spot.standard_error + 1e-8 }
    }
  }
}

fn changes_between(run: Settings, other: Settings) -> Int {
  List.filled_by(run.size, factor => Int(run[factor] != other[factor])).sum()
}

fn expect_no_exchange_helps(study: Study, design: Design) {
  weights = textbook.weights_of(study)
  for at, run in design.runs {
    for factor, knob in study.factors {
      is_hard = study.hard_to_change.has(knob.name)
      moved = List.filled_by(study.runs, other => other).filter(other => {
        other == at or (is_hard and design.runs[other].block == run.block)
      })

      if moved[0] != at or run.is_completed { continue }
      for setting in textbook.levels_of(knob) {
        var runs = design.runs.map(each => each.settings)
        for other in moved { runs[other][factor] = setting }
        if moved.any(other => textbook.is_forbidden(study, runs[other])) { continue }
        determinant = plain.determinant(textbook.information_of(study, weights, runs))
        expect determinant <= design.score.exp() * (1.0 + 1e-7)
      }
    }
  }
}

test "a design keeps the rules, tells the truth and can't be bettered by one exchange" (seed: u32) {
  set_time_limit(120s)
  var rng = random.new(seed)
  study = random_study(edit rng)
  design = plan(study, Options { starts: 10, seed }) catch _ {
    // A refusal is wrong if luck can find a sheet.
    weights = textbook.weights_of(study)
    for _ in 0..5 {
      runs = random_sheet(study, edit rng) else return
      expect plain.determinant(textbook.information_of(study, weights, runs)) < 1e-9
    }

    return
  }

  expect_rules_kept(study, design)
  expect_true_figures(study, design)
  expect design.is_weakest_exact
  expect_true_weak_spots(study, design)
  expect_no_exchange_helps(study, design)
}

// With one start there are too few climbs to stumble on the weakest spot, so the scan has to find
// it. The seeds are fixed, so that a quick run tries as many studies as a thorough one.
test "each weak spot is a local peak, and the first is the weakest if that's promised" {
  set_time_limit(120s)
  max_scan = each(0, 1000)
  var planned = 0
  for seed in 0..150 {
    var rng = random.new(seed)
    study = random_study(edit rng)
    design = plan(study, Options { starts: 1, seed, weak_spots: 100, max_scan }) catch _ {
      continue
    }

    expect design.is_weakest_exact == (max_scan > 0)
    expect_true_weak_spots(study, design)
    planned += 1
  }

  expect planned >= 75
}
