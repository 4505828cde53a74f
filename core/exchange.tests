import /tests/algebra
import /tests/samples { knobs, suspect }
import ./factors { Factor }
import ./information { Information }
import ./region { Rule }
import ./study { Options, Study }

// A change to a block has one form for blocks of up to 4 runs here, and another for larger ones.
// It's tried plain, and guarded with a floor that's close to the sheet that the seed draws.
fn uneven_blocks(seed: u32, block_variance: F64, forbidden: [Rule] = []) -> Problem {
  asked = Study {
    factors: knobs(3, 4),
    effects: [:main_effects, :interactions, :squares],
    runs: 22,
    blocks: :sizes([1, 2, 3, 4, 5, 7]),
    hard_to_change: ["a"],
    block_variance,
    forbidden,
  }

  price = each<F64?>(none, 2.0, F64.infinity()) else return Problem.new(asked, Options {})
  suspected = [suspect(:interactions, 0.5), suspect(:squares, 2.0)]
  wary = Study { ..asked, effects: [:main_effects], suspected, least_efficiency: 1.0 }
  problem = Problem.new(wary, Options {})
  var rng = random.new(seed)
  problem.guarded(random_sheet(problem, :even, edit rng), price) catch _ { problem }
}

// Either nothing changed, or the score rose. And the updated information is the true one.
fn expect_sound_step(problem: Problem, before: Sheet, after: Sheet) {
  fresh = problem.merit(after.points, ridge: 0.01)
  expect after.points == before.points
    or fresh.score() > problem.merit(before.points, ridge: 0.01).score()
  expect_same(after.merit.information, fresh.information)
  if fresh.guard is some(guard) {
    expect_same(after.merit.guard?.required else panic("the guard was lost"), guard.required)
  }
}

fn expect_same(updated: Information, fresh: Information) {
  expect algebra.is_close(updated.score, fresh.score)
  expect algebra.are_close(updated.inverse, fresh.inverse)
}

test "every accepted exchange improves the score" (seed: u32, variance: u8) {
  problem = uneven_blocks(seed, F64(variance) / 16.0)
  var rng = random.new(seed)
  points = random_sheet(problem, :even, edit rng)

  // The ridge gives even a singular start a score.
  var sheet = Sheet.new(problem, points, ridge: 0.01)
  for block in problem.layout.blocks {
    before_block = copy sheet
    sheet.improve_block(problem, block, 0)
    expect_sound_step(problem, before_block, sheet)

    var total = total_of(problem.scored().rows_at(sheet.points[block.from..block.to]))
    for run in block.from..block.to {
      // One factor at a time, so that a loss can't hide behind a gain.
      for factor in problem.easy {
        before_run = copy sheet
        var focus = sheet.focus_on(problem, block, run, total), amounts = List<F64>()
        sheet.improve_setting(problem, factor, edit focus, edit total, edit amounts)
        expect_sound_step(problem, before_run, sheet)
      }
    }
  }

  expect sheet.points != points
}

test "the information stays true through several exchanges in one run" (seed: u32, variance: u8) {
  problem = uneven_blocks(seed, F64(variance) / 16.0)
  var rng = random.new(seed)
  points = random_sheet(problem, :even, edit rng)
  before = Sheet.new(problem, points, ridge: 0.01)
  var after = copy before
  after.sweep(problem, :single, edit rng)
  expect_sound_step(problem, before, after)
}

test "every forced exchange improves the score" (seed: u32, variance: u8) {
  total: List<(Text, F64)> = [("a", 1.0), ("b", 1.0), ("c", 1.0)]
  problem = uneven_blocks(seed, F64(variance) / 16.0, [[:sum_above(total, 0.5)]])
  var rng = random.new(seed)
  points = random_sheet(problem, :even, edit rng)
  var sheet = Sheet.new(problem, points, ridge: 0.01)
  for block in problem.layout.blocks {
    before_block = copy sheet
    sheet.force_block(problem, block, 0, edit rng)
    expect_sound_step(problem, before_block, sheet)

    var sum = total_of(problem.scored().rows_at(sheet.points[block.from..block.to]))
    for run in block.from..block.to {
      for factor in problem.easy {
        before_run = copy sheet
        sheet.force_run(problem, block, run, factor, edit sum, edit rng)
        expect_sound_step(problem, before_run, sheet)
      }
    }
  }

  expect sheet.points.all(point => problem.region.allows(point))
}

test "shuffling reaches every order that keeps the blocks and the completed runs, and no other" {
  asked = Study {
    factors: knobs(1, 2),
    runs: 9,
    completed: [[:number(1.0)]],
    blocks: :sizes([3, 2, 1, 2, 1]),
  }

  problem = Problem.new(asked, Options {})
  points = List.filled_by(9, at => List.filled(1, Size(at)))
  var rng = random.new(1), orders = Set<List<Size>>()
  for _ in 0..1000 {
    order = in_random_order(problem, points, edit rng).map(point => point[0])
    expect order[0] == 0 and order[1..3].sorted() == [1, 2]
    expect [order[3..5].sorted(), order[6..8].sorted()].sorted() == [[3, 4], [6, 7]]
    expect [order[5], order[8]].sorted() == [5, 8]
    _ = orders.add(order)
  }

  // Three pairs of runs and two pairs of blocks can each come either way round.
  expect orders.size == 32
}

test "the sheet is the best that any start reaches, however the starts are shared out" {
  set_time_limit(120s)

  // Uneven levels leave this study with so many local optima that late starts still set records.
  asked = Study {
    factors: List.filled_by(5, at => Factor.numbers("x{at}", [0.0, 0.3 + 0.07 * F64(at), 1.0])),
    effects: [:main_effects, :interactions, :squares],
    runs: 21,
  }

  problem = Problem.new(asked, Options {})
  var late_records = 0
  for seed in 0..8 {
    scores = List.filled_by(130, start => run_start(problem, seed, start).score())

    // Each start that sets a record has to count, whether it's the last one or not.
    var record = -F64.infinity()
    for start, score in scores {
      if score <= record + 1e-6 and start != 129 { continue }
      if start > 64 and score > record + 1e-6 { late_records += 1 }
      record = max(record, score)
      expect algebra.is_close(best_sheet(problem, start + 1, seed).merit.score(), record)
    }
  }

  expect late_records >= 2
}
