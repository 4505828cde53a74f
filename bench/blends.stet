// A feed of eight ingredients in 101 levels, with the default options. Each study has to be
// answered within 10 seconds, and come within 1% of the best known sheet in each coefficient's
// information.
import doptimal { Effect, Factor, Options, Study, plan }

const names: List<Text> = ["corn", "wheat", "barley", "oats", "bran", "soy", "fish", "pea"]
const proteins = [8.0, 12.0, 11.0, 11.0, 15.0, 46.0, 62.0, 22.0]
const costs = [20.0, 23.0, 19.0, 21.0, 15.0, 45.0, 140.0, 30.0]

fn weighted(weights: [F64]) -> List<(Text, F64)> {
  List.filled_by(8, at => (names[at], weights[at]))
}

// Each ingredient runs from 0 to the total.
fn feed(runs: Size, total: F64 = 100.0, least_protein: F64 = 22.0) -> Study {
  Study {
    factors: names.map(name => Factor.range(name, 0.0, total, 101)),
    effects: names[1..].map(name => Effect.term([name])),
    runs,
    forbidden: [
      [:sum_above(weighted([1.0; 8]), total)],
      [:sum_below(weighted([1.0; 8]), total)],
      [:sum_below(weighted(proteins), least_protein * total)],
      [:sum_above(weighted(costs), 32.0 * total)],
    ],
  }
}

// With no least score, the study has to be refused.
fn is_in_time(title: Str, study: Study, least_score: F64?, seed: Int = 1) -> Bool {
  start = Clock.monotonic()
  score: F64? = plan(study, Options { seed }).score catch _ { none }
  took = Clock.monotonic() - start
  Console.print("{title}, seed {seed}: {score?.to_fixed(3) else "refused"} in {took}")
  least = least_score else return took <= 10s and score is none
  took <= 10s and score is some(reached) and reached >= least
}

fn main() -> u8 {
  var passes = List<Bool>()
  for seed in 1..=3 {
    passes.push(is_in_time("40 runs", feed(40), 13.162, seed))
    passes.push(is_in_time("16 runs", feed(16), 5.828, seed))
    passes.push(is_in_time("in shares of 1", feed(16, total: 1.0), 5.828, seed))
  }

  study = feed(16)
  passes.push(is_in_time("any cost", Study { ..study, forbidden: study.forbidden[..3] }, 12.802))
  passes.push(is_in_time("no limits", Study { ..study, forbidden: study.forbidden[..2] }, 15.249))
  passes.push(is_in_time("too much protein", feed(16, least_protein: 40.0), none))
  odd_steps = names.map(name => Factor.range(name, 5.0, 60.0, 101))
  passes.push(is_in_time("a total between levels", Study { ..study, factors: odd_steps }, none))
  if passes.has(false) { 1 } else { 0 }
}
