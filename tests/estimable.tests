// A study gets a sheet just when its effects can be told apart.
import doptimal { Factor, Options, Study, plan }

test "a trace ingredient can't be told from the rest of a mixture, whatever the blocks" {
  set_time_limit(120s)
  parts = [
    Factor.numbers("water", [0.0, 0.1, 29.9, 30.0, 69.9, 70.0, 99.9, 100.0]),
    Factor.numbers("oil", [0.0, 30.0, 70.0, 100.0]),
    Factor.numbers("dye", [0.0, 0.1]),
  ]

  total = parts.map(part => (part.name, 1.0))
  study = Study {
    factors: parts,
    runs: 8,
    forbidden: [[:sum_above(total, 100.0)], [:sum_below(total, 100.0)]],
    blocks: :of_size(4),
    block_variance: each(1.0, 1e4, 1e9),
  }

  expect plan(study) fails :cannot_estimate(_)
}
