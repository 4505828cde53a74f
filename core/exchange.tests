import /tests/algebra
import /tests/samples { knobs, suspect }
import ./information { Information }
import ./region { Rule }
import ./start { random_sheet }
import ./study { Options, Study }

// A change to a block has one form for blocks of up to 4 runs here, and another for larger ones.
// It's tried plain, and guarded with a floor that's close to the sheet that the seed draws.
fn uneven_blocks(seed: u32, block_variance: F64, forbidden: [Rule] = []) -> Problem {
  asked = Study {
    factors: knobs(3, 4),
    effects: [:main_effects, :interactions, :squares],
    runs: 22,
    blocks: :sizes([1, 2, 3, 4, 5, 7]),
    hard_to_change: ["a"],
    block_variance,
    forbidden,
  }

  price = each<F64?>(none, 2.0, F64.infinity()) else return Problem.new(asked, Options {})
  suspected = [suspect(:interactions, 0.5), suspect(:squares, 2.0)]
  wary = Study { ..asked, effects: [:main_effects], suspected, least_efficiency: 1.0 }
  problem = Problem.new(wary, Options {})
  var rng = random.new(seed)
  problem.guarded(random_sheet(problem, :even, edit rng)).with_price(price) catch _ { problem }
}

// Either nothing changed, or the score rose. And the updated information is the true one.
fn expect_sound_step(problem: Problem, before: Sheet, after: Sheet) {
  fresh = problem.merit(after.points, ridge: 0.01)
  expect after.points == before.points
    or fresh.score() > problem.merit(before.points, ridge: 0.01).score()
  expect_same(after.merit.information, fresh.information)
  if fresh.guard is some(guard) {
    expect_same(after.merit.guard?.required else panic("the guard was lost"), guard.required)
  }
}

fn expect_same(updated: Information, fresh: Information) {
  expect algebra.is_close(updated.score, fresh.score)
  expect algebra.are_close(updated.inverse, fresh.inverse)
}

test "every accepted exchange improves the score" (seed: u32, variance: u8) {
  problem = uneven_blocks(seed, F64(variance) / 16.0)
  var rng = random.new(seed)
  points = random_sheet(problem, :even, edit rng)

  // The ridge gives even a singular start a score.
  var sheet = Sheet.new(problem, points, ridge: 0.01)
  for block in problem.layout.blocks {
    before_block = copy sheet
    sheet.improve_block(problem, block, 0)
    expect_sound_step(problem, before_block, sheet)

    var total = total_of(problem.scored().rows_at(sheet.points[block.from..block.to]))
    for run in block.from..block.to {
      // One factor at a time, so that a loss can't hide behind a gain.
      for factor in problem.easy {
        before_run = copy sheet
        var focus = sheet.focus_on(problem, block, run, total), amounts = List<F64>()
        sheet.improve_setting(problem, factor, edit focus, edit total, edit amounts)
        expect_sound_step(problem, before_run, sheet)
      }
    }
  }

  expect sheet.points != points
}

test "the information stays true through several exchanges in one run" (seed: u32, variance: u8) {
  problem = uneven_blocks(seed, F64(variance) / 16.0)
  var rng = random.new(seed)
  points = random_sheet(problem, :even, edit rng)
  before = Sheet.new(problem, points, ridge: 0.01)
  var after = copy before
  after.sweep(problem, :single, edit rng)
  expect_sound_step(problem, before, after)
}

test "every forced exchange improves the score" (seed: u32, variance: u8) {
  total: List<(Text, F64)> = [("a", 1.0), ("b", 1.0), ("c", 1.0)]
  problem = uneven_blocks(seed, F64(variance) / 16.0, [[:sum_above(total, 0.5)]])
  var rng = random.new(seed)
  points = random_sheet(problem, :even, edit rng)
  var sheet = Sheet.new(problem, points, ridge: 0.01)
  for block in problem.layout.blocks {
    before_block = copy sheet
    sheet.force_block(problem, block, 0, edit rng)
    expect_sound_step(problem, before_block, sheet)

    var sum = total_of(problem.scored().rows_at(sheet.points[block.from..block.to]))
    for run in block.from..block.to {
      for factor in problem.easy {
        before_run = copy sheet
        sheet.force_run(problem, block, run, factor, edit sum, edit rng)
        expect_sound_step(problem, before_run, sheet)
      }
    }
  }

  expect sheet.points.all(point => problem.region.allows(point))
}
