// A study gets a sheet just when its effects can be told apart.
import doptimal { Effect, Factor, Options, Setting, Study, plan }
import random
import ./drawn { tight_study }
import ./samples { fixed_total, knobs, numbers, unweighted, varieties }

test "a trace ingredient can't be told from the rest of a mixture, whatever the blocks" {
  set_time_limit(120s)
  parts = [
    Factor.numbers("water", [0.0, 0.1, 29.9, 30.0, 69.9, 70.0, 99.9, 100.0]),
    Factor.numbers("oil", [0.0, 30.0, 70.0, 100.0]),
    Factor.numbers("dye", [0.0, 0.1]),
  ]

  study = Study {
    factors: parts,
    runs: 8,
    forbidden: fixed_total(unweighted(parts), 100.0),
    blocks: :of_size(4),
    block_variance: each(1.0, 1e4, 1e9),
  }

  expect plan(study) fails :cannot_estimate(_)
}

// The parts are whole numbers that add up to the total, so any two determine the third exactly.
test "of a mixture's three parts, two can be estimated and three can't" {
  set_time_limit(120s)
  block_variance = each(0.0, 1.0, 100.0, 1e4, 1e9)
  for seed in 0..60 {
    var rng = random.new(seed)
    total = (10).pow(rng.between(1, 5))
    runs = 8 * (5).pow(rng.below(4))
    completed = List.filled_by(runs, at => {
      (water, dye) = (if at < 2 { 0 } else { rng.between(1, total - 1) }, at % 2)
      numbers([F64(water), F64(total - water - dye), F64(dye)])
    })

    study = Study {
      factors: [
        Factor.numbers("water", [0.0, F64(total)]),
        Factor.numbers("oil", [0.0, F64(total)]),
        Factor.numbers("dye", [0.0, 1.0]),
      ],
      runs,
      completed,
      blocks: :of_size(runs / 2),
      block_variance,
    }

    expect is_estimable(Study { ..study, effects: [:term(["oil"]), :term(["dye"])] })
    expect not is_estimable(study)
  }
}

fn is_estimable(study: Study) -> Bool {
  _ = plan(study, Options { starts: 1 }) catch e {
    expect e is :cannot_estimate(_) | :too_few_runs(_)
    return false
  }

  true
}

test "a curve is estimated from the narrow strip that a rule leaves" {
  set_time_limit(120s)
  study = Study {
    factors: [Factor.range("heat", 0.0, 1000.0, 101), varieties(15)],
    effects: [:main_effects, :squares],
    runs: 18,
    forbidden: [[:above("heat", 30.0)]],
  }

  expect plan(study).runs.size == 18
}

// Of all the ridges, only the smallest lets a start see so faint a curve.
test "a curve is estimated from a hundredth of its range, with no run to spare" {
  set_time_limit(120s)
  study = Study {
    factors: [Factor.numbers("heat", [0.0, 5.0, 10.0, 1000.0]), varieties(15)],
    effects: [:main_effects, :squares],
    runs: 17,
    forbidden: [[:above("heat", 10.0)]],
  }

  expect plan(study).score.to_fixed(3) == "-20.829"
}

test "doses that are too bunched for a fourth power are refused, but their logarithms aren't" {
  doses: List<F64> = [0.001, 0.01, 0.1, 1.0, 10.0]
  study = Study {
    factors: [Factor.numbers("dose", doses)],
    effects: List.filled_by(4, at => Effect.term(List.filled(at + 1, "dose"))),
    runs: each(5, 20),
  }

  expect plan(study) fails :cannot_estimate(_)
  logarithms = Factor.numbers("dose", doses.map(dose => dose.log10()))
  expect plan(Study { ..study, factors: [logarithms] }).runs.size == study.runs
}

test "a completed run far outside its range doesn't stop a singular start from being repaired" {
  study = Study {
    factors: knobs(1, 3) + [varieties(8)],
    effects: [:main_effects, :interactions, :squares, :term(["a", "a", "seed"])],
    runs: 24,
    completed: [[:number(100.0), :label("no. 7")]],
  }

  expect plan(study).runs.size == 24
}

const brief = Options { starts: 3, weak_spots: 0, max_scan: 0 }

// A sheet for even levels serves for any, once its middle settings are moved. So there is one.
test "a sheet is found if there is one, however uneven the levels and the completed runs" {
  set_time_limit(120s)
  (middle, far) = each((0.01, none), (1e-4, none), (0.5, some(50.0)), (0.1, some(-20.0)))
  for seed in 0..40 {
    var rng = random.new(seed)
    var study = tight_study(edit rng)
    known = plan(study, brief).runs.map(run => run.settings.map(setting => {
      if setting == :number(0.5) { Setting.number(middle) } else { setting }
    }))

    for edit factor in study.factors {
      if factor.levels is :numbers(_) { factor.levels = :numbers([0.0, middle, 1.0]) }
    }

    if far is some(value) {
      study.completed.push([:number(value)] + known[0][1..])
      study.runs += 1
    }

    expect is_estimable(Study { ..study, completed: study.completed + known })
    expect plan(study, brief).runs.size == study.runs
  }
}
