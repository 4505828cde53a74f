import doptimal { Factor, Options, Rule, Setting, Study, plan }
import random
import ./samples { column, fixed_total, knobs, numbers, unweighted }

const quick = Options { starts: 10 }

test "a square that has lost a corner is explored from the other three" {
  study = Study { factors: knobs(2, 2), runs: 3, forbidden: [[:above("a", 0.0), :above("b", 0.0)]] }

  runs = plan(study, quick).runs.map(run => run.settings)
  expect [[-1.0, -1.0], [-1.0, 1.0], [1.0, -1.0]].all(corner => runs.has(numbers(corner)))
}

test "a budget is spent right up to its limit" {
  study = Study {
    factors: [Factor.range("salt", 0.0, 1.0, 11), Factor.range("sugar", 0.0, 1.0, 11)],
    runs: 3,
    forbidden: [[:sum_above([("salt", 1.0), ("sugar", 2.0)], 0.6)]],
  }

  runs = plan(study, quick).runs.map(run => run.settings)
  expect [[0.0, 0.0], [0.6, 0.0], [0.0, 0.3]].all(corner => runs.has(numbers(corner)))
}

test "a completed run stays even though it's now forbidden" {
  study = Study {
    factors: knobs(1, 3),
    runs: 4,
    forbidden: [[:above("a", 0.5)]],
    completed: [numbers([1.0])],
  }

  expect column(plan(study, quick), 0) == [1.0, -1.0, -1.0, -1.0]
}

test "rules that leave nothing to run are refused" {
  study = Study {
    factors: knobs(2, 3),
    runs: 6,
    forbidden: [[:above("b", 0.0)], [:at_most("b", 0.0)]],
  }

  expect plan(study, quick) fails :everything_forbidden
}

test "rules that hide an effect are refused, naming the effect" {
  study = Study {
    factors: knobs(2, 2),
    effects: [:main_effects, :interactions],
    runs: 8,
    forbidden: [[:above("a", 0.0), :above("b", 0.0)]],
  }

  expect plan(study, quick) fails :cannot_estimate("a*b")
}

// These factors have the same twelve labels, and each has to match the one before it. So none can
// ever be changed alone. Only the first one's effect is required.
fn matched(names: [Text]) -> Study {
  labels = List.filled_by(12, at => "no. {at}")
  var forbidden = List<Rule>()
  for at in 1..names.size {
    for one in labels {
      for other in labels.filter(label => label != one) {
        forbidden.push([:equals(names[at - 1], :label(one)), :equals(names[at], :label(other))])
      }
    }
  }

  Study {
    factors: names.map(name => Factor.labels(name, labels)),
    effects: [:term([names[0]])],
    runs: 12,
    forbidden,
  }
}

fn machines_and_tools() -> Study { matched(["machine", "tool"]) }

test "settings that the rules tie together are changed together" {
  hard: List<List<Text>> = [[], ["machine"], ["machine", "tool"]]
  study = Study { ..machines_and_tools(), blocks: :of_size(1), hard_to_change: hard[each(0..3)] }
  design = plan(study, Options { starts: 1 })
  expect Set.of(design.runs.map(run => "{run.settings[0]}")).size == 12
}

test "settings that only a chain of rules ties together are changed together" {
  design = plan(matched(["machine", "tool", "bit"]), Options { starts: 1, seed: each(1..=3) })
  runs = design.runs.map(run => run.settings)
  expect runs.all(run => run[0] == run[1] and run[1] == run[2])
  expect Set.of(runs.map(run => "{run[0]}")).size == 12 and design.score.to_fixed(3) == "4.970"
}

test "a mixture whose parts add up to one is explored from its pure ingredients" {
  parts = ["a", "b", "c", "d"].map(name => Factor.range(name, 0.0, 1.0, 11))
  study = Study {
    factors: parts,
    effects: [:term(["a"]), :term(["b"]), :term(["c"])],
    runs: 8,
    forbidden: fixed_total(unweighted(parts), 1.0),
  }

  design = plan(study, quick)
  for part in 0..4 {
    expect column(design, part).count(share => share == 1.0) == 2
  }
}

test "hard factors that are tied together are changed in all of a block's runs" {
  study = Study {
    ..machines_and_tools(),
    runs: 24,
    blocks: :of_size(2),
    hard_to_change: ["machine", "tool"],
  }

  runs = plan(study, Options { starts: 1 }).runs.map(run => run.settings)
  expect runs.chunks(2).all(pair => pair[0] == pair[1] and pair[0][0] == pair[0][1])
  expect Set.of(runs.map(run => "{run[0]}")).size == 12
}

test "a started block keeps its hard settings, though tied ones would be more informative" {
  first: List<Setting> = [:label("no. 0"), :label("no. 0")]
  study = Study {
    ..machines_and_tools(),
    runs: 15,
    completed: [first, first, first],
    blocks: :sizes([2, 2] + List.filled(11, Size(1))),
    hard_to_change: ["machine", "tool"],
  }

  expect plan(study, quick).runs[3].settings == first
}

test "max_dead_ends limits how long an allowed run is looked for" {
  parts = ["a", "b", "c"].map(name => Factor.range(name, 0.0, 1.0, 11))
  study = Study { factors: parts, runs: 4, forbidden: fixed_total(unweighted(parts), 1.55) }

  expect plan(study, quick) fails :everything_forbidden
  expect plan(study, Options { ..quick, max_dead_ends: 40 }) fails :too_many_dead_ends
}

// Fourteen extras whose prices have to add up to just the budget.
fn exact_budget(edit rng: random.Rng, budget: F64 = 300.0) -> Study {
  extras = List.filled_by(14, at => Factor.range("x{at}", 0.0, 1.0, 2))
  prices = extras.map(extra => (extra.name, F64(rng.between(10, 99))))
  Study {
    factors: extras,
    effects: [:term(["x0"])],
    runs: 2,
    forbidden: fixed_total(prices, budget),
  }
}

test "one unlucky draw doesn't cost the sheet that other starts have found" {
  set_time_limit(120s)
  var rng = random.new(5)
  study = exact_budget(edit rng)
  expect plan(study, Options { starts: each(1, 200), max_dead_ends: 200 }).runs.size == 2
}

test "however soon draws give up, more starts never do worse, and there's a weakest spot" {
  set_time_limit(120s)
  (max_dead_ends, max_scan) = each((60, 20_000), (100, 20_000), (100, 0))
  var planned = 0
  for seed in 0..12 {
    var rng = random.new(seed)
    study = exact_budget(edit rng)
    var best: F64? = none
    for starts in [1, 3, 10] {
      design = plan(study, Options { starts, seed, max_dead_ends, max_scan }) catch _ {
        expect best is none
        continue
      }

      expect design.score >= (best else design.score) - 1e-9 and design.weak_spots.size > 0
      best = design.score
    }

    planned += Int(best is not none)
  }

  expect planned >= 3
}

test "a sheet is scored without a draw, if no weak spot is asked for" {
  var rng = random.new(5)
  completed = [0.0, 1.0].map(value => numbers(List.filled(14, value)))

  // No whole prices add up to this, so every draw gives up, unless it may look long enough to know.
  study = Study { ..exact_budget(edit rng, budget: 300.5), completed }
  options = Options { max_dead_ends: 0, max_scan: 0 }
  expect plan(study, options) fails :too_many_dead_ends
  expect plan(study, Options { ..options, weak_spots: 0 }).runs.size == 2
  expect plan(study, Options { max_scan: 0 }).weak_spots.is_empty()
}

test "a rule about a third holds at a range's third" {
  study = Study {
    factors: [Factor.range("share", 0.0, 1.0, 7)],
    runs: 2,
    forbidden: [[:at_least("share", 1.0 / 3.0)]],
  }

  expect column(plan(study, quick), 0).sorted_by(share => share) == [0.0, 1.0 / 6.0]
}
