// Times the package, with its default options, on studies from small to very large.
import doptimal { Effect, Factor, Study, Suspicion }

const quadratic: List<Effect> = [:main_effects, :interactions, :squares]

fn knobs(count: Size, levels: Size) -> List<Factor> {
  List.filled_by(count, at => Factor.range("x{at}", 0.0, 1.0, levels))
}

fn time(title: Str, study: Study) {
  start = Clock.monotonic()
  design = doptimal.plan(study)
  took = (Clock.monotonic() - start).ms()
  size = "{design.runs.size} runs, {design.precisions.size} coefficients"
  Console.print("{title}: {size}, score {design.score.to_fixed(4)}, {took} ms")
}

fn main() {
  time("6 factors", Study { factors: knobs(6, 3), effects: [:main_effects, :squares], runs: 18 })
  time("11 switches", Study { factors: knobs(11, 2), runs: 12 })
  time("100 switches", Study { factors: knobs(100, 2), runs: 120 })
  time("20 switches in pairs", Study {
    factors: knobs(20, 2),
    effects: [:main_effects, :interactions],
    runs: 240,
  })

  time("many runs", Study { factors: knobs(6, 3), effects: quadratic, runs: 2000 })

  surface = Study { factors: knobs(10, 5), effects: quadratic, runs: 96 }
  time("10 factors", surface)
  split = Study { ..surface, hard_to_change: ["x0", "x1"], blocks: :of_size(4) }
  time("10 factors in small blocks", split)
  time("10 factors in large blocks", Study { ..split, blocks: :of_size(12) })
  amounts = surface.factors.map(factor => (factor.name, 1.0))
  time("10 factors on a budget", Study { ..surface, forbidden: [[:sum_above(amounts, 3.0)]] })

  suspected = [Suspicion { effect: :interactions, size: 1.0 }]
  time("6 switches, pairs suspected", Study { factors: knobs(6, 2), runs: 18, suspected })
  wary = Study { factors: knobs(20, 2), runs: 40, suspected, least_efficiency: 0.95 }
  time("20 switches, pairs suspected", wary)
}
