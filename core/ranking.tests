import /tests/algebra
import ./factors { Factor }
import ./study { Options, Study }

test "the sheet is the best that any start reaches, however the starts are shared out" {
  set_time_limit(120s)

  // Uneven levels leave this study with so many local optima that late starts still set records.
  asked = Study {
    factors: List.filled_by(5, at => Factor.numbers("x{at}", [0.0, 0.3 + 0.07 * F64(at), 1.0])),
    effects: [:main_effects, :interactions, :squares],
    runs: 21,
  }

  problem = Problem.new(asked, Options {})
  var late_records = 0
  for seed in 0..8 {
    starter = Starter.plain(problem, seed)
    scores = List.filled_by(130, start => starter.run(start).score())

    // Each start that sets a record has to count, whether it's the last one or not.
    var record = -F64.infinity()
    for start, score in scores {
      if score <= record + 1e-6 and start != 129 { continue }
      if start > 64 and score > record + 1e-6 { late_records += 1 }
      record = max(record, score)
      expect algebra.is_close(best_sheet(problem, start + 1, seed).merit.score(), record)
    }
  }

  expect late_records >= 2
}
