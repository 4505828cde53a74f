// One start: draws a random sheet, prepares it if it needs that, and climbs from there.
import random
import ./centers { Held, Sharing }
import ./chance
import ./exchange { Sheet, climb }
import ./factors { Point }
import ./layout { Block }
import ./refusal { Refusal }
import ./study { Problem }
import ./valid { have_same_sheets, is_valid_run, is_valid_sheet }

// Making a column estimable only outweighs other gains if it tells more than the ridge does, so
// these go down past matrix.least_share. The large ones come first, since they round less.
const repair_ridges = [1e-6, 1e-8, 1e-10, 1e-12]

// If an effect is only seen between blocks, the rounding in a quick update grows with the square of
// their variance, until it hides the way up. At this one it's harmless, and the sheets that are
// good are nearly the same as at any larger one.
const mild_variance = 100.0

// Single exchanges soon get stuck against the floor, and a random sheet is far below it. So a start
// may fall short at a price, and is drawn up to the floor by raising that. Each begins at a random
// one of these, since some studies' best sheets are only found from low prices, and some from high.
const shortfall_prices = [0.0, 1.0, 2.0, 4.0, 8.0, 32.0, 256.0]

pub type Outcome = found(Sheet) | singular(column: Size) | gave_up

pub fn Outcome.score(self) -> F64 {
  if self is :found(sheet) { sheet.merit.score() } else { -F64.infinity() }
}

pub spec fn is_sound(problem: Problem, outcome: Outcome) -> Bool {
  opaque
  if outcome is :found(sheet) {
    is_valid_sheet(problem, sheet.points) and sheet.is_fresh(problem, 0.0)
  } else {
    true
  }
}

// What all the starts of one search share. If the problem's block variance is large, `mild` stands
// in for the problem while a start is prepared.
pub type Starter { pub readonly problem: read Problem, mild: Problem?, seed: Int }
  claim if @mild is some(mild) { have_same_sheets(mild, @problem) }

pub fn Starter.plain(problem: Problem, seed: Int) -> Starter {
  Starter { problem, mild: with_mild_variance(problem), seed }
}

// The plain sheet scores differently at a mild variance, so the floor is measured again there.
pub fn Starter.guarded(problem: Problem, plain: [Point], seed: Int) -> Starter {
  Starter { problem, mild: with_mild_variance(problem)?.guarded(plain), seed }
}

// Returns none if the problem's block variance is mild already.
fn with_mild_variance(problem: Problem) -> Problem? {
  if problem.layout.variance <= mild_variance { return none }
  problem.with_block_variance(mild_variance)
}

// The same number always gives the same outcome.
pub fn Starter.run(self, number: Size) -> Outcome {
  claim if succeeds { is_sound(@problem, result) }

  var rng = chance.stream(@seed, :start(number))
  sharing = centers.usual_sharing(@problem)
  outcome = @attempt(sharing, edit rng)
  if outcome is :singular(_) and sharing.fallback() is some(fallback) {
    return @attempt(fallback, edit rng)
  }

  outcome
}

fn Starter.attempt(self, sharing: Sharing, edit rng: random.Rng) -> Outcome {
  claim if succeeds { is_sound(@problem, result) }

  // Another start may have more luck. Any other refusal would be the same for all of them.
  drawn = random_sheet(@problem, sharing, edit rng) catch :too_many_dead_ends { return :gave_up }
  sheet = repair_and_climb(@problem, @prepared(drawn, edit rng), edit rng) catch e {
    return :singular(column: e.column)
  }

  :found(sheet)
}

// Climbs by a stand-in score, if the problem's own is hard to climb from a random sheet.
fn Starter.prepared(self, take points: List<Point>, edit rng: random.Rng) -> List<Point> {
  proved require is_valid_sheet(@problem, points)
  claim if succeeds { is_valid_sheet(@problem, result) }

  if @problem.floor is not none {
    return climb_at_rising_prices(@mild else @problem, points, edit rng)
  }

  mild = @mild else return points
  repair_and_climb(mild, points, edit rng).points
}

// Raises the price of falling short of the floor until a climb ends on or above it. Even at the
// last price, the sheet may end up short.
fn climb_at_rising_prices(
  problem: Problem,
  take points: List<Point>,
  edit rng: random.Rng,
) -> List<Point> {
  proved require is_valid_sheet(problem, points)
  claim if succeeds { is_valid_sheet(problem, result) }

  var current = points
  for price in shortfall_prices[rng.below(shortfall_prices.size)..] {
    sheet = repair_and_climb(problem.with_price(price), current, edit rng)
    current = sheet.points
    if not sheet.merit.falls_short() { break }
  }

  current
}

// Climbs as far as it can by the problem's score, after a repair if the sheet is singular.
pub fn repair_and_climb(problem: Problem, points: [Point], edit rng: random.Rng) -> Sheet {
  proved require is_valid_sheet(problem, points)
  claim if succeeds {
    is_valid_sheet(problem, result.points) and result.is_fresh(problem, 0.0)
  }

  start = Sheet.new(problem, points) catch _ { repair_singular(problem, points, edit rng) }
  climb(problem, start, 0.0, edit rng)
}

// With few runs to spare, most random sheets are singular, and so have no score. This climbs with
// ever smaller ridges until the sheet has one.
fn repair_singular(problem: Problem, take points: List<Point>, edit rng: random.Rng) -> Sheet {
  proved require is_valid_sheet(problem, points)
  claim if succeeds {
    is_valid_sheet(problem, result.points) and result.is_fresh(problem, 0.0)
  }

  var current = points
  for ridge in repair_ridges {
    // A ridge is of no use once it's lost in rounding.
    start = Sheet.new(problem, current, ridge) catch _ { break }
    current = climb(problem, start, ridge, edit rng).points
    return Sheet.new(problem, current) catch _ { continue }
  }

  Sheet.new(problem, current)
}

// The completed runs, and then allowed ones at random, with the center runs among them.
pub fn random_sheet(problem: Problem, sharing: Sharing, edit rng: random.Rng) -> List<Point> {
  claim if succeeds { is_valid_sheet(problem, result) }

  held = centers.hold_for_start(problem, sharing, edit rng)
  var points = copy problem.completed
  for at, block in problem.layout.blocks {
    finish_block(edit points, problem, block, at + 1, held, edit rng)
  }

  proof valid.marks_are_counted(problem, points, held.marks)
  points
}

// A block's first run, whether it's completed or drawn, sets its hard-to-change factors. So a new
// block that has a center run begins with one.
fn finish_block(
  edit points: List<Point>,
  problem: Problem,
  block: Block,
  number: Int,
  held: Held,
  edit rng: random.Rng,
) {
  proved require points.size == max(problem.completed.size, block.from)
  proved require problem.completed.is_prefix_of(points)
  proved require valid.has_room_for(problem, block, held.marks)
  claim if succeeds {
    (old points).is_prefix_of(points)
      and points.size == max(problem.completed.size, block.to)
      and valid.is_valid_block(problem, block, points)
      and every run in block.from..block.to {
        if held.marks[run] { points[run] == problem.center }
      }
  }

  spec done = problem.completed.size
  if points.size == block.from and held.has_any_in(block) {
    points.push(problem.center)
  } else if points.size == block.from {
    first = problem.region.draw(problem.region.blank, edit rng)
    points.push(first else fail Refusal.everything_forbidden)
  }

  fixed = List.filled_by(problem.axes.size, factor => {
    if problem.hard.has(factor) { points[block.from][factor] } else { problem.region.blank[factor] }
  })

  spec leader = points[block.from]
  while points.size < block.to {
    invariant every run in max(block.from, done)..points.size {
      is_valid_run(problem, points[run], leader, block.from < done)
    }

    invariant every run in block.from..min(points.size, block.to) {
      if held.marks[run] { points[run] == problem.center }
    }

    if held.has(points.size) {
      points.push(problem.center)
    } else {
      next = problem.region.draw(fixed, edit rng) else fail Refusal.block_forbidden(block: number)
      points.push(next)
    }
  }
}
