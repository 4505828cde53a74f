// What a given sheet is worth when some effects are suspected, and which suspicions are refused.
import doptimal { Effect, Factor, Options, Refusal, Setting, Study, plan }
import ./algebra { is_close }
import ./samples { knobs, numbers, pairs_suspected, suspect, varieties }

const quick = Options { starts: 5 }

fn half_fraction() -> Study {
  completed: List<List<F64>> = [
    [-1.0, -1.0, 1.0],
    [-1.0, 1.0, -1.0],
    [1.0, -1.0, -1.0],
    [1.0, 1.0, 1.0],
  ]
  Study { ..pairs_suspected(3, 4), completed: completed.map(run => numbers(run)) }
}

fn resins(labels: [Text]) -> Study {
  done: List<(F64, Text)> = [
    (-1.0, "p"),
    (1.0, "p"),
    (-1.0, "q"),
    (1.0, "q"),
    (1.0, "q"),
    (1.0, "r"),
  ]
  Study {
    factors: [Factor.numbers("x", [-1.0, 1.0]), Factor.labels("resin", labels)],
    runs: 6,
    completed: done.map(((x, resin)) => numbers([x]) + [Setting.label(resin)]),
    suspected: [suspect(:term(["x", "resin"]), 0.5)],
  }
}

test "suspected effects count in the score, but not in the precisions" {
  design = plan(half_fraction(), quick)
  expect design.score.to_fixed(3) == "5.545"
  expect design.precisions.map(each => each.standard_error) == [0.5, 0.5, 0.5, 0.5]
}

test "the printed design ends with the suspected effects, and the CSV keeps its form" {
  design = plan(half_fraction(), quick)
  expect "{design}".ends_with("""


    Suspected effects (efficiency 1.000)
    effect  std error  leaks into  leak
    a*b     -          c           1.000
    a*c     -          b           1.000
    b*c     -          a           1.000

    """)

  expect design.csv() == plan(Study { ..half_fraction(), suspected: [] }, quick).csv()
}

test "an effect with labels has no standard errors unless all of it could be estimated" {
  suspects = plan(resins(["p", "q", "r"]), quick).suspects
  expect suspects.map(each => each.effect) == ["x*resin[p]", "x*resin[q]"]
  expect suspects.all(each => each.standard_error is none)
  expect suspects[0].leaks.map(leak => "{leak.into} {leak.amount.to_fixed(3)}")
    == ["intercept -0.524", "x 0.429", "resin[p] 0.524", "resin[q] 0.381"]
}

test "the order of the labels doesn't change a sheet's score" {
  score = plan(resins(["p", "q", "r"]), quick).score
  expect score.to_fixed(3) == "8.202"
  expect is_close(plan(resins(["r", "q", "p"]), quick).score, score)
  expect is_close(plan(resins(["q", "r", "p"]), quick).score, score)
}

test "only required effects count toward too few runs" {
  expect plan(pairs_suspected(6, 7), quick).runs.size == 7
  expect plan(pairs_suspected(6, 6), quick) fails :too_few_runs(needed: 7)
}

test "a size has to be from 0.01 to 100, even if its effect is required" {
  expect plan(pairs_suspected(6, 18, each(0.01, 100.0)), quick).runs.size == 18
  size = each(0.0, 0.0099, 100.01, 101.0, -1.0, F64.nan(), F64.infinity())
  suspected = [suspect(each(Effect.interactions, Effect.main_effects), size)]
  expect plan(Study { ..pairs_suspected(6, 18), suspected }, quick) fails :bad_suspected_size
}

test "a least efficiency has to be from 0 to 1, even with nothing suspected" {
  expect plan(Study { ..pairs_suspected(6, 18), least_efficiency: each(0.0, 1.0) }, quick).runs.size
    == 18
  asked = Study { ..pairs_suspected(6, 18), least_efficiency: each(-0.01, 1.01, F64.nan()) }
  expect plan(asked, quick) fails :bad_least_efficiency
  expect plan(Study { ..asked, suspected: [] }, quick) fails :bad_least_efficiency
}

test "a misnamed suspected effect is refused like a required one" {
  asked = Study { ..pairs_suspected(6, 18), suspected: [suspect(:term(["a", "zz"]))] }
  expect plan(asked, quick) fails :unknown_factor("zz")
  squared = Study { ..resins(["p", "q", "r"]), suspected: [suspect(:term(["resin", "resin"]))] }
  expect plan(squared, quick) fails :not_numeric("resin")
}

test "an effect that's suspected twice takes the larger size" {
  (small, large) = (suspect(:interactions, 0.1), suspect(:interactions, 1.0))
  design = plan(pairs_suspected(6, 18), quick)
  expect plan(Study { ..pairs_suspected(6, 18), suspected: [small, large] }, quick) == design
  expect plan(Study { ..pairs_suspected(6, 18), suspected: [large, small] }, quick) == design
}

test "a suspected effect that's also required is only required" {
  asked = Study { factors: knobs(6, 2), runs: 18 }
  design = plan(Study { ..asked, suspected: [suspect(:main_effects), suspect(:term([]))] })
  expect design == plan(asked) and "{design}" == "{plan(asked)}"
}

test "suspected effects that no memory could hold are refused, but not for too few runs" {
  names = List.filled_by(70, at => "f{at}")
  factors = names.map(name => Factor.labels(name, ["x", "y", "z"]))
  asked = Study { factors, runs: 200, suspected: [suspect(:term(names))] }
  expect plan(asked) fails :too_many_suspected
}

test "the 2,016 pairs of 64 switches are refused, with a sentence that gives the limit" {
  factors = List.filled_by(64, at => Factor.numbers("x{at}", [-1.0, 1.0]))
  asked = Study { factors, runs: 70, suspected: [suspect(:interactions)] }
  expect plan(asked) fails :too_many_suspected
  expect "{Refusal.too_many_suspected}"
    == "the suspected effects have more than the limit of 2,000 coefficients"
}

// A study within the limit goes on to have its runs counted, which saves planning it.
test "the limit is 2,000 suspected coefficients, each counted once, and none of them required" {
  at_limit = Study {
    factors: knobs(1, 2) + [varieties(2001)],
    effects: [:term(["a"])],
    runs: 1,
    suspected: [suspect(:main_effects), suspect(:term(["seed"]))],
  }

  expect plan(at_limit) fails :too_few_runs(needed: 2)
  expect plan(Study { ..at_limit, effects: [] }) fails :too_many_suspected
}

// The two runs can't tell the square from the cube, so only the sizes do.
test "a completed run far out of range doesn't drown out the sizes, unless it overflows" {
  far = each(1e3, 1e6, 1e30, 1e100)
  asked = Study {
    factors: knobs(1, 3),
    effects: [],
    runs: 2,
    completed: [numbers([0.0]), numbers([far])],
    suspected: [suspect(:squares, 100.0), suspect(:term(["a", "a", "a"]), 100.0)],
  }

  if far == 1e100 {
    expect plan(asked, quick) fails :bad_completed_run(run: 2)
  } else {
    expect is_close(plan(asked, quick).score, (2e-8 + 1e-4 * (far.powi(4) + far.powi(6))).ln())
  }
}
