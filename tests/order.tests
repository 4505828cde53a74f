// A drift in the lab mustn't line up with a factor, so no place on the sheet may favor a setting.
import doptimal { Factor, Options, Study, plan }
import ./samples { column, knobs }

const sheets = 600

// Expects each place on the sheet to have the setting about as often as the others do.
fn expect_spread_evenly(study: Study, factor: Size, setting: F64) {
  done = study.completed.size
  var counts = List.filled(study.runs - done, 0)
  for seed in 0..sheets {
    design = plan(study, Options { starts: 5, seed, weak_spots: 0, max_scan: 0 })
    for at, value in column(design, factor)[done..] { counts[at] += Int(value == setting) }
  }

  // The seeds are fixed, and a fair count is within four standard deviations.
  mean = F64(counts.sum()) / F64(counts.size)
  deviation = (mean * (1.0 - mean / F64(sheets))).sqrt()
  expect deviation > 5.0
  expect counts.filter(count => (F64(count) - mean).abs() > 4.0 * deviation) == []
}

fn two_curved_knobs() -> Study {
  Study { factors: knobs(2, 3), effects: [:main_effects, :squares], runs: 9 }
}

test "new runs come in a random order" {
  set_time_limit(120s)
  expect_spread_evenly(two_curved_knobs(), 0, each(-1.0, 0.0))
  expect_spread_evenly(
    Study { ..two_curved_knobs(), completed: [[:number(1.0), :number(1.0)]] },
    0,
    0.0,
  )
}

test "new blocks come in a random order, and so do the runs inside each" {
  set_time_limit(120s)
  split = Study { ..two_curved_knobs(), blocks: :of_size(3), hard_to_change: ["a"] }
  expect_spread_evenly(split, each(0, 1), 0.0)
}

// Only the coolest oven allows a long bake. With nothing to estimate, the runs stay as drawn.
fn tied_to_oven() -> Study {
  Study {
    factors: [Factor.range("oven", 0.0, 9.0, 10), Factor.range("minutes", 0.0, 1.0, 2)],
    effects: [],
    runs: 8,
    forbidden: [[:above("oven", 0.0), :above("minutes", 0.0)]],
    blocks: :of_size(4),
    hard_to_change: ["oven"],
  }
}

test "a block's first run is like the rest, though the rules tie it to a hard factor" {
  set_time_limit(120s)
  expect_spread_evenly(tied_to_oven(), 1, 0.0)
}
