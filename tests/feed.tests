// A feed of eight ingredients in whole percents, with a least protein and a most cost.
// bench/blends.stet has these with the default options, and times them.
import doptimal { Design, Effect, Factor, Options, Study, plan }
import ./samples { fixed_total }
import ./textbook

const names: List<Text> = ["corn", "wheat", "barley", "oats", "bran", "soy", "fish", "pea"]
const proteins = [8.0, 12.0, 11.0, 11.0, 15.0, 46.0, 62.0, 22.0]
const costs = [20.0, 23.0, 19.0, 21.0, 15.0, 45.0, 140.0, 30.0]
const quick = Options { starts: 4 }

fn weighted(weights: [F64]) -> List<(Text, F64)> {
  List.filled_by(8, at => (names[at], weights[at]))
}

fn feed(runs: Size, least_protein: F64 = 2200.0) -> Study {
  Study {
    factors: names.map(name => Factor.range(name, 0.0, 100.0, 101)),
    effects: names[1..].map(name => Effect.term([name])),
    runs,
    forbidden: fixed_total(weighted([1.0; 8]), 100.0)
      + [[:sum_below(weighted(proteins), least_protein)], [:sum_above(weighted(costs), 3200.0)]],
  }
}

fn is_allowed(study: Study, design: Design) -> Bool {
  not design.runs.any(run => textbook.is_forbidden(study, run.settings))
}

test "a feed with two limits gets a sheet that's within 1% of the best" {
  set_time_limit(120s)
  (runs, least_score) = each((40, 13.162), (16, 5.828))
  design = plan(feed(runs), Options { ..quick, seed: each(1..=3) })
  expect design.score >= least_score and is_allowed(feed(runs), design)
}

test "a feed with only a least protein, or only its total, gets a sheet within 1% of the best" {
  study = feed(16)
  expect plan(Study { ..study, forbidden: study.forbidden[..3] }, quick).score >= 12.802
  expect plan(Study { ..study, forbidden: study.forbidden[..2] }, quick).score.to_fixed(3)
    == "15.249"
}

test "a feed whose limits can't both be met is told that every run is forbidden" {
  expect plan(feed(16, least_protein: 4000.0), quick) fails :everything_forbidden
}

// Eight parts of 5 add up to 40, and the other 60 aren't a whole number of steps of 0.55.
test "a feed whose levels can't add up to its total is told that every run is forbidden" {
  study = Study { ..feed(16), factors: names.map(name => Factor.range(name, 5.0, 60.0, 101)) }
  expect plan(study, quick) fails :everything_forbidden
}
