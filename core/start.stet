// One start: draws a random sheet, prepares it if it needs that, and climbs from there.
import random
import ./centers { Held, Sharing }
import ./chance
import ./exchange { Sheet, climb }
import ./factors { Point }
import ./layout { Block }
import ./refusal { Refusal }
import ./study { Problem }
import ./valid { is_valid_run, is_valid_sheet }

// Making a column estimable only outweighs other gains if it tells more than the ridge does, so
// these go down past matrix.least_share. The large ones come first, since they round less.
const repair_ridges = [1e-6, 1e-8, 1e-10, 1e-12]

// If an effect is only seen between blocks, the rounding in a quick update grows with the square of
// their variance, until it hides the way up. At this one it's harmless, and the sheets that are
// good are nearly the same as at any larger one.
const mild_variance = 100.0

// Single exchanges soon get stuck against the floor, and a random sheet is far below it. So a start
// may fall short at a price, and is drawn up to the floor by raising that. Each begins at a random
// one of these, since some studies' best sheets are only found from low prices, and some from high.
const shortfall_prices = [0.0, 1.0, 2.0, 4.0, 8.0, 32.0, 256.0]

pub fn random_sheet(problem: Problem, sharing: Sharing, edit rng: random.Rng) -> List<Point> {
  claim if succeeds { is_valid_sheet(problem, result) }

  held = centers.hold_for_start(problem, sharing, edit rng)
  var points = copy problem.completed
  for at, block in problem.layout.blocks {
    finish_block(edit points, problem, block, at + 1, held, edit rng)
  }

  proof valid.marks_are_counted(problem, points, held.marks)
  points
}

// A block's first run, whether it's completed or drawn, sets its hard-to-change factors. So a new
// block that has a center run begins with one.
fn finish_block(
  edit points: List<Point>,
  problem: Problem,
  block: Block,
  number: Int,
  held: Held,
  edit rng: random.Rng,
) {
  proved require points.size == max(problem.completed.size, block.from)
  proved require problem.completed.is_prefix_of(points)
  proved require valid.has_room_for(problem, block, held.marks)
  claim if succeeds {
    (old points).is_prefix_of(points)
      and points.size == max(problem.completed.size, block.to)
      and valid.is_valid_block(problem, block, points)
      and every run in block.from..block.to {
        if held.marks[run] { points[run] == problem.center }
      }
  }

  spec done = problem.completed.size
  if points.size == block.from and held.has_any_in(block) {
    points.push(problem.center)
  } else if points.size == block.from {
    first = problem.region.draw(problem.region.blank, edit rng)
    points.push(first else fail Refusal.everything_forbidden)
  }

  fixed = List.filled_by(problem.axes.size, factor => {
    if problem.hard.has(factor) { points[block.from][factor] } else { problem.region.blank[factor] }
  })

  spec leader = points[block.from]
  while points.size < block.to {
    invariant every run in max(block.from, done)..points.size {
      is_valid_run(problem, points[run], leader, block.from < done)
    }

    invariant every run in block.from..min(points.size, block.to) {
      if held.marks[run] { points[run] == problem.center }
    }

    if held.has(points.size) {
      points.push(problem.center)
    } else {
      next = problem.region.draw(fixed, edit rng) else fail Refusal.block_forbidden(block: number)
      points.push(next)
    }
  }
}

// With few runs to spare, most random sheets are singular. This climbs until one isn't.
fn repaired(problem: Problem, take points: List<Point>, edit rng: random.Rng) -> Sheet {
  proved require is_valid_sheet(problem, points)
  claim if succeeds {
    is_valid_sheet(problem, result.points) and result.is_fresh(problem, 0.0)
  }

  var current = points
  for ridge in repair_ridges {
    // A ridge is of no use once it's lost in rounding.
    start = Sheet.new(problem, current, ridge) catch _ { break }
    current = climb(problem, start, ridge, edit rng).points
    return Sheet.new(problem, current) catch _ { continue }
  }

  Sheet.new(problem, current)
}

// Climbs as far as it can, after a repair if the sheet needs one.
pub fn improved(problem: Problem, points: [Point], edit rng: random.Rng) -> Sheet {
  proved require is_valid_sheet(problem, points)
  claim if succeeds {
    is_valid_sheet(problem, result.points) and result.is_fresh(problem, 0.0)
  }

  start = Sheet.new(problem, points) catch _ { repaired(problem, points, edit rng) }
  climb(problem, start, 0.0, edit rng)
}

// The same, but by way of a mild block variance if the study's is larger, and of prices if it has
// a floor.
fn eased_in(problem: Problem, points: [Point], edit rng: random.Rng) -> Sheet {
  proved require is_valid_sheet(problem, points)
  claim if succeeds {
    is_valid_sheet(problem, result.points) and result.is_fresh(problem, 0.0)
  }

  if problem.floor is some(floor) { return priced_in(problem, floor.plain, points, edit rng) }
  if problem.layout.variance <= mild_variance { return improved(problem, points, edit rng) }
  mild = improved(problem.with_block_variance(mild_variance), points, edit rng)
  improved(problem, mild.points, edit rng)
}

// Climbs by way of finite prices, and a mild block variance. The sheet may still end up short.
fn priced_in(problem: Problem, plain: [Point], points: [Point], edit rng: random.Rng) -> Sheet {
  proved require is_valid_sheet(problem, points)
  claim if succeeds {
    is_valid_sheet(problem, result.points) and result.is_fresh(problem, 0.0)
  }

  mild = problem.with_block_variance(min(problem.layout.variance, mild_variance))
  var current = copy points
  for price in shortfall_prices[rng.below(shortfall_prices.size)..] {
    sheet = improved(mild.guarded(plain, price), current, edit rng)
    current = sheet.points
    if not sheet.merit.falls_short() { break }
  }

  improved(problem, current, edit rng)
}

pub type Outcome = found(Sheet) | singular(column: Size) | gave_up

pub spec fn is_sound(problem: Problem, outcome: Outcome) -> Bool {
  opaque
  if outcome is :found(sheet) {
    is_valid_sheet(problem, sheet.points) and sheet.is_fresh(problem, 0.0)
  } else {
    true
  }
}

pub fn run_start(problem: Problem, seed: Int, start: Int) -> Outcome {
  claim if succeeds { is_sound(problem, result) }

  var rng = chance.stream(seed, :start(start))
  sharing = centers.usual_sharing(problem)
  outcome = attempt(problem, sharing, edit rng)
  if outcome is :singular(_) and sharing.fallback() is some(fallback) {
    return attempt(problem, fallback, edit rng)
  }

  outcome
}

fn attempt(problem: Problem, sharing: Sharing, edit rng: random.Rng) -> Outcome {
  claim if succeeds { is_sound(problem, result) }

  // Another start may have more luck. Any other refusal would be the same for all of them.
  points = random_sheet(problem, sharing, edit rng) catch :too_many_dead_ends { return :gave_up }
  :found(eased_in(problem, points, edit rng) catch e { return :singular(column: e.column) })
}

pub fn Outcome.score(self) -> F64 {
  if self is :found(sheet) { sheet.merit.score() } else { -F64.infinity() }
}
