// Sheets that guard against suspected effects.
import doptimal { Design, Factor, Options, Study, plan }
import ./algebra { is_close }
import ./samples { as_completed, column, errors, knobs, numbers, pairs_suspected, suspect, tally }
import ./textbook { Settings }

fn figures(design: Design) -> Text { "{design.score.to_fixed(3)} {design.efficiency.to_fixed(3)}" }

// The rows of the last table that's printed.
fn printed_rows(design: Design) -> List<Text> {
  text = "{design}"
  text.lines().last_items(design.suspects.size).map(line => "{line}")
}

fn square_suspected() -> Study {
  Study { factors: [Factor.range("x", -1.0, 1.0, 3)], runs: 10, suspected: [suspect(:squares)] }
}

test "a suspected square draws runs to the middle" {
  design = plan(square_suspected())
  expect tally(design) == [3, 3, 4] and figures(design) == "5.361 0.831"
  expect errors(design) == ["0.319", "0.381"]
  expect design.suspects[0].standard_error?.to_fixed(3) == "0.692"
  expect design.suspects[0].leaks[0].amount.to_fixed(3) == "0.696"
}

test "a higher least efficiency draws fewer runs to the middle" {
  design = plan(Study { ..square_suspected(), least_efficiency: 0.9 })
  expect tally(design) == [1, 4, 5] and figures(design) == "5.130 0.943"
  expect design.suspects[0].standard_error?.to_fixed(3) == "1.055"
}

test "a least efficiency of 1 draws no run to the middle" {
  design = plan(Study { ..square_suspected(), least_efficiency: 1.0 })
  expect tally(design) == [0, 5, 5] and figures(design) == "4.605 1.000"
  expect design.suspects[0].standard_error is none
  expect design.suspects[0].leaks.map(leak => leak.amount.round_to(9)) == [1.0, 0.0]
}

test "a sheet may fall short of the least efficiency by 1e-9, and no more" {
  // With one run in the middle, the determinant is 10 * 9 - 1, and the plain sheet's is 100.
  reached = 0.89.sqrt()
  expect tally(plan(Study { ..square_suspected(), least_efficiency: reached + 0.9e-9 }))
    == [1, 4, 5]
  expect tally(plan(Study { ..square_suspected(), least_efficiency: reached + 1.1e-9 }))
    == [0, 5, 5]
}

test "blocks that are too few to require a suspected effect still get a sheet" {
  asked = Study {
    factors: [Factor.range("oven", -1.0, 1.0, 3), Factor.range("time", -1.0, 1.0, 3)],
    runs: 8,
    blocks: :of_size(4),
    hard_to_change: ["oven"],
    forbidden: [[:equals("oven", :number(1.0)), :equals("time", :number(1.0))]],
    completed: [numbers([-1.0, -1.0]), numbers([-1.0, 1.0])],
    suspected: [suspect(:interactions), suspect(:squares)],
  }

  required = Study { ..asked, effects: [:main_effects, :squares] }
  expect plan(required) fails :too_few_blocks(needed: 3)

  design = plan(asked)
  times = column(design, 1)
  expect column(design, 0) == [-1.0, -1.0, -1.0, -1.0, 1.0, 1.0, 1.0, 1.0]
  expect times[2..4].sorted_by(time => time) == [0.0, 1.0]
  expect times[4..].sorted_by(time => time) == [-1.0, -1.0, 0.0, 0.0]
  expect figures(design) == "4.299 0.909" and errors(design) == ["0.793", "0.814", "0.516"]
  expect printed_rows(design) == [
    "oven*time  0.584      time        -0.467",
    "oven^2     -          -           -",
    "time^2     0.791      oven        -0.200",
  ]
}

// The most that any suspected coefficient leaks into anything but the intercept.
fn worst_leak(design: Design) -> F64 {
  leaks = design.suspects.flat_map(each => each.leaks[1..].map(leak => leak.amount.abs()))
  leaks.max() else panic("something is suspected")
}

test "six switches in 18 runs are guarded against their pairs" {
  set_time_limit(120s)
  design = plan(pairs_suspected(6, 18))
  expect figures(design) == "54.131 0.971" and worst_leak(design) <= 0.280
  expect design.suspects.size == 15
  expect design.suspects.all(each => each.standard_error is some(error) and error < 0.272)
  twice = [suspect(:interactions, 0.1), suspect(:interactions, 1.0)]
  expect plan(Study { ..pairs_suspected(6, 18), suspected: twice }) == design
}

test "small suspicions cost no efficiency" {
  set_time_limit(120s)
  design = plan(pairs_suspected(6, 18, size: 0.1))
  expect figures(design) == "91.454 1.000" and worst_leak(design) <= 0.091
}

// No single exchange leads from one orthogonal sheet to another.
test "eight switches in 16 runs are clear of their pairs at full efficiency" {
  set_time_limit(120s)
  design = plan(Study { ..pairs_suspected(8, 16), least_efficiency: 1.0 })
  expect figures(design) == "54.174 1.000" and design.suspects.size == 28
  expect printed_rows(design).all(row => row[3..] == "     0.250      -           -")
}

test "twenty switches in 40 runs do better than the plain sheet" {
  set_time_limit(120s)
  (asked, options) =
    (Study { ..pairs_suspected(20, 40), least_efficiency: 0.95 }, Options { starts: 4 })
  design = plan(asked, options)
  plain_sheet = plan(Study { ..asked, suspected: [] }, options)
  expect design.efficiency >= 0.95 and design.suspects.size == 190
  expect design.score > plan(as_completed(asked, plain_sheet), options).score
}

// Every way to choose `count` of the runs, with repeats, and ignoring their order.
fn all_sheets(runs: [Settings], count: Size) -> List<List<Settings>> {
  if count == 0 { return [[]] }
  if runs.is_empty() { return [] }
  all_sheets(runs, count - 1).map(sheet => sheet + [runs[0]]) + all_sheets(runs[1..], count)
}

test "a small study gets the best of all the sheets that reach its least efficiency" {
  set_time_limit(120s)
  asked = Study {
    factors: [Factor.range("a", -1.0, 1.0, 4), Factor.labels("b", ["on", "off"])],
    runs: 5,
    suspected: [suspect(:squares, 3.0), suspect(:interactions), suspect(:term(["a", "a", "a"]))],
  }

  weights = textbook.weights_of(asked)
  sheets = all_sheets(textbook.allowed_runs(asked), asked.runs).map(runs => {
    required = algebra.determinant(textbook.information_of(asked, weights, runs))
    (required, textbook.determinant_of(asked, weights, runs))
  })

  most = sheets.map(sheet => sheet.0).max() else panic("there are sheets")
  for least_efficiency in [0.0, 0.8, 0.85, 0.9, 0.95, 1.0] {
    reaching = sheets.filter(sheet => (sheet.0 / most).cbrt() >= least_efficiency - 1e-9)
    best = reaching.map(sheet => sheet.1).max() else panic("the plain sheet reaches it")
    expect is_close(plan(Study { ..asked, least_efficiency }).score, best.ln())
  }
}

test "more starts only lower the score by changing the plain sheet" {
  set_time_limit(120s)
  asked = Study { ..pairs_suspected(5, 14), least_efficiency: each(0.8, 0.99) }
  options = [1, 2, 3, 5, 8, 13, 70].map(starts => Options { starts, seed: 3 })
  scores = options.map(each => plan(asked, each).score)
  plains = options.map(each => plan(Study { ..asked, suspected: [] }, each).runs)
  same = List.filled_by(options.size - 1, at => at).filter(at => plains[at] == plains[at + 1])
  expect same.size >= 3 and same.all(at => scores[at + 1] >= scores[at] - 1e-9)
}
