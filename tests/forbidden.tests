import doptimal { Factor, Options, Study, plan }
import ./samples { column, knobs, numbers }

const quick = Options { starts: 10 }

test "a square that has lost a corner is explored from the other three" {
  study = Study { factors: knobs(2, 2), runs: 3, forbidden: [[:above("a", 0.0), :above("b", 0.0)]] }

  runs = plan(study, quick).runs.map(run => run.settings)
  expect [[-1.0, -1.0], [-1.0, 1.0], [1.0, -1.0]].all(corner => runs.has(numbers(corner)))
}

test "a budget is spent right up to its limit" {
  study = Study {
    factors: [Factor.range("salt", 0.0, 1.0, 11), Factor.range("sugar", 0.0, 1.0, 11)],
    runs: 3,
    forbidden: [[:sum_above([("salt", 1.0), ("sugar", 2.0)], 0.6)]],
  }

  runs = plan(study, quick).runs.map(run => run.settings)
  expect [[0.0, 0.0], [0.6, 0.0], [0.0, 0.3]].all(corner => runs.has(numbers(corner)))
}

test "a completed run stays even though it's now forbidden" {
  study = Study {
    factors: knobs(1, 3),
    runs: 4,
    forbidden: [[:above("a", 0.5)]],
    completed: [numbers([1.0])],
  }

  expect column(plan(study, quick), 0) == [1.0, -1.0, -1.0, -1.0]
}

test "rules that leave nothing to run are refused" {
  study = Study {
    factors: knobs(2, 3),
    runs: 6,
    forbidden: [[:above("b", 0.0)], [:at_most("b", 0.0)]],
  }

  expect plan(study, quick) fails :everything_forbidden
}

test "rules that hide an effect are refused, naming the effect" {
  study = Study {
    factors: knobs(2, 2),
    effects: [:main_effects, :interactions],
    runs: 8,
    forbidden: [[:above("a", 0.0), :above("b", 0.0)]],
  }

  expect plan(study, quick) fails :cannot_estimate("a*b")
}
