// Sheets that guard against suspected effects.
import doptimal { Design, Factor, Study, plan }
import ./samples { column, numbers, suspect }

fn errors(design: Design) -> List<Text> {
  design.precisions.map(each => each.standard_error.to_fixed(3))
}

fn figures(design: Design) -> Text { "{design.score.to_fixed(3)} {design.efficiency.to_fixed(3)}" }

// The rows of the last table that's printed.
fn printed_rows(design: Design) -> List<Text> {
  text = "{design}"
  text.lines().last_items(design.suspects.size).map(line => "{line}")
}

fn curve() -> Study {
  Study { factors: [Factor.range("x", -1.0, 1.0, 3)], runs: 10, suspected: [suspect(:squares)] }
}

// How many runs are in the middle, and then how many are at each end, with the fewer first.
fn tally(design: Design) -> List<Int> {
  counts = [0.0, -1.0, 1.0].map(level => Int(column(design, 0).count(x => x == level)))
  counts[..1] + counts[1..].sorted()
}

test "a suspected square draws runs to the middle" {
  design = plan(curve())
  expect tally(design) == [3, 3, 4] and figures(design) == "5.361 0.831"
  expect errors(design) == ["0.319", "0.381"]
  expect design.suspects[0].standard_error?.to_fixed(3) == "0.692"
  expect design.suspects[0].leaks[0].amount.to_fixed(3) == "0.696"
}

test "a higher least efficiency draws fewer" {
  design = plan(Study { ..curve(), least_efficiency: 0.9 })
  expect tally(design) == [1, 4, 5] and figures(design) == "5.130 0.943"
  expect design.suspects[0].standard_error?.to_fixed(3) == "1.055"
}

test "a least efficiency of 1 draws none" {
  design = plan(Study { ..curve(), least_efficiency: 1.0 })
  expect tally(design) == [0, 5, 5] and figures(design) == "4.605 1.000"
  expect design.suspects[0].standard_error is none
  expect design.suspects[0].leaks.map(leak => leak.amount.round_to(9)) == [1.0, 0.0]
}

test "a sheet may fall short of the least efficiency by 1e-9, and no more" {
  // With one run in the middle, the determinant is 10 * 9 - 1, and the plain sheet's is 100.
  reached = 0.89.sqrt()
  expect tally(plan(Study { ..curve(), least_efficiency: reached + 0.9e-9 })) == [1, 4, 5]
  expect tally(plan(Study { ..curve(), least_efficiency: reached + 1.1e-9 })) == [0, 5, 5]
}

test "blocks that are too few to require a suspected effect still get a sheet" {
  asked = Study {
    factors: [Factor.range("oven", -1.0, 1.0, 3), Factor.range("time", -1.0, 1.0, 3)],
    runs: 8,
    blocks: :of_size(4),
    hard_to_change: ["oven"],
    forbidden: [[:equals("oven", :number(1.0)), :equals("time", :number(1.0))]],
    completed: [numbers([-1.0, -1.0]), numbers([-1.0, 1.0])],
    suspected: [suspect(:interactions), suspect(:squares)],
  }

  required = Study { ..asked, effects: [:main_effects, :squares] }
  expect plan(required) fails :too_few_blocks(needed: 3)

  design = plan(asked)
  times = column(design, 1)
  expect column(design, 0) == [-1.0, -1.0, -1.0, -1.0, 1.0, 1.0, 1.0, 1.0]
  expect times[2..4].sorted_by(time => time) == [0.0, 1.0]
  expect times[4..].sorted_by(time => time) == [-1.0, -1.0, 0.0, 0.0]
  expect figures(design) == "4.299 0.909" and errors(design) == ["0.793", "0.814", "0.516"]
  expect printed_rows(design) == [
    "oven*time  0.584      time        -0.467",
    "oven^2     -          -           -",
    "time^2     0.791      oven        -0.200",
  ]
}
