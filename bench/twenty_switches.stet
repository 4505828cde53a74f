// Twenty switches in 40 runs, with all 190 pairs suspected and the default options.
import doptimal { Factor, Study, Suspicion, plan }

fn main() -> u8 {
  study = Study {
    factors: List.filled_by(20, at => Factor.numbers("x{at}", [-1.0, 1.0])),
    runs: 40,
    suspected: [Suspicion { effect: :interactions, size: 1.0 }],
    least_efficiency: 0.95,
  }

  start = Clock.monotonic()
  design = plan(study)
  took = Clock.monotonic() - start
  completed = plan(Study { ..study, suspected: [] }).runs.map(run => run.settings)
  plain_score = plan(Study { ..study, completed }).score
  Console.print("{took}, efficiency {design.efficiency}, score {design.score} over {plain_score}")
  if took <= 10s and design.efficiency >= 0.95 and design.score > plain_score { 0 } else { 1 }
}
