// Studies whose best sheet is known from theory or from the literature.
import doptimal { Effect, Factor, Options, Study, plan }
import ./algebra { is_close }
import ./samples { column, errors, fixed_total, knobs, number_of, refusal_of, unweighted }

const quick = Options { starts: 20 }

test "a study with no factors estimates just the mean" {
  design = plan(Study { factors: [], runs: 2 })
  expect design.score.to_fixed(3) == "0.693" and errors(design) == ["0.707"]
  expect design.csv() == "run,status\n1,new\n2,new\n"
}

test "a line is best estimated from its ends" {
  design = plan(Study { factors: [Factor.range("dose", 10.0, 50.0, 9)], runs: 4 }, quick)
  expect column(design, 0).sorted_by(dose => dose) == [10.0, 10.0, 50.0, 50.0]
  expect design.precisions.map(each => each.effect) == ["intercept", "dose"]
  expect design.precisions.all(each => is_close(each.standard_error, 0.5))
}

test "a cubic is best estimated from its ends and from one over root five" {
  cubic = Study {
    factors: knobs(1, 41),
    effects: [:main_effects, :squares, :term(["a", "a", "a"])],
    runs: 4,
  }

  expect column(plan(cubic, quick), 0).sorted_by(a => a) == [-1.0, -0.45, 0.45, 1.0]
}

test "seven switches in eight runs make a Hadamard matrix" {
  design = plan(Study { factors: knobs(7, 2), runs: 8 }, quick)
  expect is_close(design.score, 8.0 * (8.0).ln())
}

test "small saturated sheets reach the largest determinants of matrices of 1 and -1" {
  (runs, largest) = each((3, 4.0), (5, 48.0), (6, 160.0), (7, 576.0))
  design = plan(Study { factors: knobs(runs - 1, 2), runs }, quick)
  expect is_close(design.score, 2.0 * largest.ln())
}

test "four three-way choices in nine runs make an orthogonal array" {
  factors = ["a", "b", "c", "d"].map(name => Factor.labels(name, ["x", "y", "z"]))
  design = plan(Study { factors, runs: 9 }, quick)
  for second in 0..4 {
    for first in 0..second {
      expect Set.of(design.runs.map(run => "{run.settings[first]}{run.settings[second]}")).size == 9
    }
  }
}

test "a start that's almost surely singular is repaired" {
  labels = List.filled_by(15, at => "variety {at}")
  design = plan(Study { factors: [Factor.labels("seed", labels)], runs: 15 }, Options { starts: 1 })
  expect Set.of(design.runs.map(run => "{run.settings[0]}")).size == 15
}

// Four ingredients that add up to 100, with the effects of each but the first, and of all pairs.
fn curved_blend(runs: Size) -> Study {
  parts = ["a", "b", "c", "d"].map(name => Factor.range(name, 0.0, 100.0, 21))
  Study {
    factors: parts,
    effects: parts[1..].map(part => Effect.term([part.name])) + [Effect.interactions],
    runs,
    forbidden: fixed_total(unweighted(parts), 100.0),
  }
}

test "a blend's pairs are best estimated from its pure ingredients and half-and-half blends" {
  set_time_limit(120s)
  design = plan(curved_blend(10))
  blends = design.runs.map(run => run.settings.map(number_of).sorted_by(share => share))
  expect blends.count(shares => shares == [0.0, 0.0, 0.0, 100.0]) == 4
  expect blends.count(shares => shares == [0.0, 0.0, 50.0, 50.0]) == 6
  expect design.score.to_fixed(3) == "4.159"
}

test "a blend is refused a center run if its middle levels don't add up to its total" {
  expect refusal_of(Study { ..curved_blend(11), center_runs: 1 }) == "the rules forbid a center run"
}
