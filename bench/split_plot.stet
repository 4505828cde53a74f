// Fourteen knobs, six of them hard to change, in 40 blocks of five. Asking for 40 center runs may
// at most double the time, and has to come within 1% of the best known sheet.
import doptimal { Factor, Study, plan }

fn timed(center_runs: Size) -> (F64, Duration) {
  knobs = List.filled_by(14, at => Factor.numbers("x{at}", [-1.0, 0.0, 1.0]))
  study = Study {
    factors: knobs,
    effects: [:main_effects, :interactions, :squares],
    runs: 200,
    blocks: :of_size(5),
    hard_to_change: knobs[..6].map(knob => knob.name),
    center_runs,
  }

  start = Clock.monotonic()
  score = plan(study).score
  took = Clock.monotonic() - start
  Console.print("{center_runs} center runs: {score.to_fixed(3)} in {took}")
  (score, took)
}

fn main() -> u8 {
  (_, usual) = timed(0)
  (score, took) = timed(40)
  if score >= 482.751 and took <= usual * 2 { 0 } else { 1 }
}
