// Coordinate exchange: improves a sheet one setting at a time, until no change helps.
part forced, order

import parallel
import random
import ./factors { Level, Point }
import ./information { Information, Leverage, Shift, Singular, Update }
import ./layout { Block, total_of }
import ./matrix
import ./refusal { Refusal }
import ./study { Problem }

// A smaller gain than this could be rounding error, and chasing those would go round in circles.
const least_ratio = 1.0 + 1e-9

// Small enough that making one more column estimable outweighs any other gain.
const repair_ridge = 1e-6

// A change that's worth making, and what it multiplies the determinant by.
type Exchange<T: Owned> { choice: T, ratio: F64 }
  claim @ratio > 1.0

// Keeps the offered choice if it improves the score, and by more than the best so far.
fn consider<T: Owned>(edit best: Exchange<T>?, take choice: T, ratio: F64) {
  if ratio > (best?.ratio else least_ratio) { best = Exchange { choice, ratio } }
}

// `information` is always that of `points`.
pub type Sheet { pub readonly points: List<Point>, pub readonly information: Information }

// Tries each easy factor of one run in turn. `total` is the sum of its block's rows, and is kept
// so.
fn Sheet.improve_run(edit self, problem: Problem, block: Block, run: Size, edit total: [F64]) {
  weight = 1.0 - block.pooling
  var row = problem.model.row_at(@points[run])
  var leverage = @information.leverage(block.weighted(row, total))
  var amounts = List<F64>()
  for factor in problem.easy {
    columns = problem.model.columns_using[factor]
    current = @points[run][factor]
    var best: Exchange<Level>? = none
    for level in 0..problem.axes[factor].offered {
      if level == current { continue }
      @points[run][factor] = level
      if not problem.region.still_allows(@points[run], factor) { continue }
      problem.model.differences(@points[run], row, columns, edit amounts)
      shift = Shift { columns, amounts }
      consider(edit best, level, @information.ratio_for_shift(leverage, weight, shift))
    }

    @points[run][factor] = best?.choice else current
    if best is none { continue }
    problem.model.differences(@points[run], row, columns, edit amounts)
    @information.apply_shift(edit leverage, weight, Shift { columns, amounts })
    for at, column in columns {
      row[column] += amounts[at]
      total[column] += amounts[at]
    }
  }
}

// Tries each level of a hard-to-change factor, in all of a block's runs at once.
fn Sheet.improve_block(edit self, problem: Problem, block: Block, factor: Size) {
  columns = problem.model.columns_using[factor]
  if columns.is_empty() { return }
  var points = copy @points[block.from..block.to]
  rows = problem.model.rows_at(points)
  total = total_of(rows)
  weighted = rows.map(row => block.weighted(row, total))
  var amounts = matrix.zeros(points.size, columns.size)
  var best: Exchange<Level>? = none
  for level in 0..problem.axes[factor].offered {
    if level == @points[block.from][factor] { continue }
    for edit point in points { point[factor] = level }
    if not points.all(point => problem.region.still_allows(point, factor)) { continue }
    for at, point in points {
      problem.model.differences(point, rows[at], columns, edit amounts[at])
    }

    update = Update.for_block(block, weighted, columns, amounts)
    consider(edit best, level, @information.ratio_for(update))
  }

  chosen = best else return
  for at, row in rows {
    edit point = @points[block.from + at]
    point[factor] = chosen.choice
    problem.model.differences(point, row, columns, edit amounts[at])
  }

  @information.apply(Update.for_block(block, weighted, columns, amounts))
}

type Moves = single | forced

// Blocks and runs are visited in a random order, so that none always gets the first choice.
fn Sheet.sweep(edit self, problem: Problem, moves: Moves, edit rng: random.Rng) {
  done = problem.completed.size
  for at in shuffled(problem.layout.block_of(done), problem.layout.blocks.size, edit rng) {
    block = problem.layout.blocks[at]
    if block.from >= done {
      for factor in problem.hard {
        match moves {
          :single => @improve_block(problem, block, factor)
          :forced => @force_block(problem, block, factor, edit rng)
        }
      }
    }

    var total = total_of(problem.model.rows_at(@points[block.from..block.to]))
    for run in shuffled(max(block.from, done), block.to, edit rng) {
      match moves {
        :single => @improve_run(problem, block, run, edit total)
        :forced => for factor in problem.easy {
          @force_run(problem, block, run, factor, edit total, edit rng)
        }
      }
    }
  }
}

fn shuffled(from: Size, to: Size, edit rng: random.Rng) -> List<Size> {
  var order = List.filled_by(to - from, at => Size(from + at))
  rng.shuffle(edit order)
  order
}

// Sweeps until that stops helping. Each sweep is scored afresh, so that the updates' rounding
// errors neither build up nor pass for progress.
fn climb(problem: Problem, take start: Sheet, ridge: F64, edit rng: random.Rng) -> Sheet {
  claim identical(result, old start) or result.information.score > (old start).information.score

  var best = start
  loop {
    var next = copy best
    next.sweep(problem, :single, edit rng)
    if next.points == best.points and problem.region.has_ties() {
      next.sweep(problem, :forced, edit rng)
    }

    if next.points == best.points { return best }
    next.information = problem.information(next.points, ridge) catch _ { return best }
    if not (next.information.score > best.information.score) { return best }
    best = next
  }
}

// A block's first run, whether it's completed or drawn, sets its hard-to-change factors.
fn random_sheet(problem: Problem, edit rng: random.Rng) -> List<Point> {
  var points = copy problem.completed
  for at, block in problem.layout.blocks {
    if points.size == block.from {
      first = problem.region.draw(problem.region.blank, edit rng)
      points.push(first else fail Refusal.everything_forbidden)
    }

    var fixed = copy problem.region.blank
    for factor in problem.hard { fixed[factor] = points[block.from][factor] }
    while points.size < block.to {
      next = problem.region.draw(fixed, edit rng)
      points.push(next else fail Refusal.block_forbidden(block: at + 1))
    }
  }

  points
}

// With few runs to spare, most random sheets are singular. This climbs until one isn't.
fn repaired(problem: Problem, take points: List<Point>, edit rng: random.Rng) -> Sheet {
  start = Sheet { information: problem.information(points, repair_ridge), points }
  climbed = climb(problem, start, repair_ridge, edit rng)
  Sheet { information: problem.information(climbed.points), points: climbed.points }
}

type Outcome = found(Sheet) | singular(column: Size)

fn run_start(problem: Problem, edit rng: random.Rng) -> Outcome {
  points = random_sheet(problem, edit rng)
  start = Sheet { information: problem.information(points), points } catch _ {
    repaired(problem, points, edit rng) catch e { return :singular(column: e.column) }
  }

  :found(climb(problem, start, 0.0, edit rng))
}

fn Outcome.score(self) -> F64 {
  if self is :found(sheet) { sheet.information.score } else { -F64.infinity() }
}

// A tie goes to the earlier start, even if rounding favors the later one.
fn keep_better(edit best: Outcome?, take other: Outcome?) {
  offered = other?.score() else return
  if best is some(kept) and not (offered > kept.score() + least_ratio.ln()) { return }
  best = other
}

// Returns the best sheet that any start reaches. Each start has its own stream of random numbers,
// so the answer doesn't depend on how many cores share them.
pub fn best_sheet(problem: Problem, starts: Size, seed: Int) -> Sheet {
  require starts > 0

  nothing: Outcome? = none
  outcome = parallel.fold(
    starts,
    min(starts, 64),
    nothing,
    (edit best, start) => {
      var rng = random.stream(seed, start)
      keep_better(edit best, run_start(problem, edit rng))
    },
    (edit best, take other) => keep_better(edit best, other),
  )

  best = match outcome else panic("there's at least one start") {
    :found(sheet) => sheet
    :singular(column) => fail Refusal.cannot_estimate(problem.model.columns[column].name())
  }

  // The search for weak spots has stream -1.
  var rng = random.stream(seed, -2)
  points = in_random_order(problem, best.points, edit rng)

  // A sheet that only just counts as estimable may not in another order.
  Sheet { information: problem.information(points), points } catch _ { best }
}
