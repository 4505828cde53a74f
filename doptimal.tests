import /tests/samples { knobs }

const quick = Options { starts: 5 }

test "one run fewer than the coefficients is refused" {
  asked = Study {
    factors: knobs(3, 3),
    effects: [:main_effects, :interactions, :squares],
    runs: 10,
  }

  expect plan(asked, quick).runs.size == 10
  expect plan(Study { ..asked, runs: each(0, 9) }, quick) fails :too_few_runs(needed: 10)
}

test "a model too large to build is refused" {
  names = List.filled_by(70, at => "f{at}")
  choices = names.map(name => Factor.labels(name, ["x", "y", "z"]))
  expect plan(Study { factors: choices, effects: [:term(names)], runs: 18 }) fails :too_few_runs(
    needed: Int.max_value()
  )
}

test "two levels can't show a curve, however many runs there are" {
  asked = Study { factors: knobs(2, 2), effects: [:main_effects, :term(["b", "b"])], runs: 12 }
  expect plan(asked, quick) fails :cannot_estimate("b^2")
}

test "a seed repeats its design, and more starts never do worse" {
  asked = Study { factors: knobs(4, 2), effects: [:main_effects, :interactions], runs: 12 }
  expect plan(asked, quick) == plan(asked, quick)
  expect plan(asked, quick).runs != plan(asked, Options { ..quick, seed: 2 }).runs
  scores = [1, 2, 5, 70].map(starts => plan(asked, Options { starts }).score)
  expect scores == scores.sorted_by(score => score)
}

test "a later start that only ties doesn't replace the sheet" {
  asked = Study {
    factors: knobs(2, 3),
    effects: [:main_effects, :squares],
    runs: 9,
    blocks: :of_size(3),
    hard_to_change: ["a"],
  }

  seed = each(1..4)
  designs = List.filled_by(20, at => plan(asked, Options { starts: at + 1, seed }))
  for at in 1..designs.size {
    (fewer, more) = (designs[at - 1], designs[at])
    expect more.runs == fewer.runs or more.score > fewer.score + 1e-6
  }
}
