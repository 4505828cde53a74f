// README.md shows what its examples print, so these plan the same studies and look for that there.
import doptimal { Factor, Study, plan }
import ./samples { fixed_total, unweighted }

const readme: [u8] = embed "../README.md"

fn is_shown(output: Str) -> Bool { readme.contains("```\n{output}```\n") }

test "the README shows just what its first example prints" {
  study = Study {
    factors: [
      Factor.range("heat", 150.0, 200.0, count: 3),
      Factor.numbers("minutes", [10.0, 20.0, 40.0]),
      Factor.labels("resin", ["epoxy", "acrylic"]),
    ],
    effects: [:main_effects, :term(["heat", "minutes"])],
    runs: 8,
    forbidden: [[:equals("resin", :label("acrylic")), :above("heat", 180.0)]],
    completed: [[:number(160.0), :number(20.0), :label("epoxy")]],
    blocks: :of_size(2),
    hard_to_change: ["heat"],
  }

  expect is_shown("{plan(study)}")
}

test "the README shows just what its blend prints" {
  parts = ["corn", "wheat", "soy"].map(name => Factor.range(name, 0.0, 100.0, count: 21))
  study = Study {
    factors: parts,
    effects: [:term(["wheat"]), :term(["soy"])],
    runs: 4,
    forbidden: fixed_total(unweighted(parts), 100.0) + [[:above("soy", 40.0)]],
  }

  expect is_shown(plan(study).csv())
}
