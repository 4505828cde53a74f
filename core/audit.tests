import random
import /tests/paper

fn passes(condition: Condition, heat: F64, flour: Str, block: Int) -> Bool {
  asked = Study {
    factors: [Factor.numbers("heat", [0.1, 0.2, 0.3]), Factor.labels("flour", ["rye", "oat"])],
    runs: 2,
    forbidden: [[condition, :equals("flour", :label("rye"))]],
    hard_to_change: ["heat"],
  }

  done = Run { settings: [:number(0.25), :label("oat")], block: 1, is_completed: true }
  new = Run { settings: [:number(heat), :label(flour)], block, is_completed: false }
  may_add(asked, [done, new], 1)
}

const no_rule = Condition.above("heat", 9.0)

test "a forbidden run is caught, right up to the limit" {
  verdicts = [
    (Condition.equals("heat", :number(0.2)), [true, false, true]),
    (Condition.above("heat", 0.2), [true, true, false]),
    (Condition.at_least("heat", 0.2), [true, false, false]),
    (Condition.below("heat", 0.2), [false, true, true]),
    (Condition.at_most("heat", 0.2), [false, false, true]),
    (Condition.sum_above([("heat", 3.0)], 0.6), [true, true, false]),
    (Condition.sum_below([("heat", -3.0)], -0.6), [true, true, false]),
  ]

  for (condition, expected) in verdicts {
    for at, heat in [0.1, 0.2, 0.3] {
      expect passes(condition, heat, "rye", block: 2) == expected[at]
      expect passes(condition, heat, "oat", block: 2)
    }
  }
}

test "a setting that wasn't offered is caught" {
  expect not passes(no_rule, 0.25, "rye", block: 2)
  expect not passes(no_rule, 0.1, "corn", block: 2)
}

test "a hard factor that changes inside a block is caught" {
  expect passes(no_rule, 0.25, "rye", block: 1)
  expect not passes(no_rule, 0.2, "rye", block: 1)
}

test "a sum is caught just when it's forbidden on paper" {
  terms = each(1, 2, 3, 10, 100, 3000)
  for seed in 0..1000 {
    var rng = random.new(seed)
    case = paper.random_case(edit rng, terms)
    run = Run { settings: case.run, block: none, is_completed: false }
    if case.is_allowed() is some(is_allowed) { expect may_add(case.study, [run], 0) == is_allowed }
  }
}
