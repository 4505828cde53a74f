// Coordinate exchange: improves a sheet one setting at a time, until no change helps.
part forced, gains

import random
import ./centers
import ./chance { shuffled }
import ./factors { Level, Point }
import ./information { Shift, Update }
import ./layout { Block, total_of }
import ./matrix { Matrix }
import ./merit { Leverages, Merit }
import ./region { agree_apart_from, one_change }
import ./study { Problem }
import ./valid {
  agree_outside, has_centers_at, has_valid_runs, is_new_block, is_new_run, is_valid_new_block,
  is_valid_run, is_valid_sheet,
}

// A smaller gain than this could be rounding error, and chasing those would go round in circles.
pub const least_ratio = 1.0 + 1e-9

// A change that's worth making, and what it multiplies the determinant by.
type Exchange<T: Owned> { choice: T, ratio: F64 }
  claim @ratio > 1.0

// Keeps the offered choice if it improves the score, and by more than the best so far.
fn consider<T: Owned + Copy>(edit best: Exchange<T>?, choice: T, ratio: F64) {
  if ratio > (best?.ratio else least_ratio) { best = Exchange { choice, ratio } }
}

// `merit` is always that of `points`, but during a sweep it's updated and not worked out.
pub type Sheet { pub readonly points: List<Point>, pub readonly merit: Merit }

pub fn Sheet.new(problem: Problem, points: [Point], ridge: F64 = 0.0) -> Sheet {
  Sheet { merit: problem.merit(points, ridge), points }
}

// Whether the merit is exactly what working it out from the points gives. With no floor, its
// information is that of the required effects.
pub spec fn Sheet.is_fresh(self, problem: Problem, ridge: F64) -> Bool {
  problem.merit(@points, ridge) returns fresh
    and identical(fresh, @merit)
    and if problem.floor is none {
      problem.information(@points, ridge) returns required
        and identical(required, @merit.information)
    }
}

// What's needed to score a change to one run. It's kept up to date as the run changes.
type Focus { run: Size, weight: F64, row: List<F64>, leverage: Leverages }

// `total` is the sum of the block's rows.
fn Sheet.focus_on(self, problem: Problem, block: Block, run: Size, total: [F64]) -> Focus {
  row = problem.scored().row_at(@points[run])
  leverage = @merit.leverage(block.weighted(row, total))
  Focus { run, weight: 1.0 - block.pooling, row, leverage }
}

// Returns what the determinant would be multiplied by if the run moved to this point, whose row
// differs only in the given columns. `amounts` is scratch space.
inline fn Focus.ratio_for(
  self,
  problem: Problem,
  merit: Merit,
  point: Point,
  columns: [Size],
  edit amounts: List<F64>,
) -> F64 {
  claim identical(run_ratio(problem, merit, self, columns, point), some(result))

  problem.scored().differences(point, @row, columns, edit amounts)
  merit.ratio_for_shift(@leverage, @weight, Shift { columns, amounts })
}

// Updates the focus, the merit and the block's total for that move.
inline fn Focus.move_to(
  edit self,
  problem: Problem,
  edit merit: Merit,
  point: Point,
  columns: [Size],
  edit amounts: List<F64>,
  edit total: [F64],
) {
  problem.scored().differences(point, @row, columns, edit amounts)
  merit.apply_shift(edit @leverage, @weight, Shift { columns, amounts })
  for at, column in columns {
    @row[column] += amounts[at]
    total[column] += amounts[at]
  }
}

// Tries each easy factor of one run in turn. `total` is the sum of its block's rows, and is kept
// so.
fn Sheet.improve_run(edit self, problem: Problem, block: Block, run: Size, edit total: [F64]) {
  proved require has_valid_runs(problem, @points) and is_new_run(problem, block, run)
  claim has_valid_runs(problem, @points)
  claim agree_outside(old @points, @points, run, run + 1)

  var focus = @focus_on(problem, block, run, total), amounts = List<F64>()
  for factor in problem.easy {
    @improve_setting(problem, factor, edit focus, edit total, edit amounts)
  }
}

// Tries each level of one factor in one run. `amounts` is scratch space.
fn Sheet.improve_setting(
  edit self,
  problem: Problem,
  factor: Size,
  edit focus: Focus,
  edit total: [F64],
  edit amounts: List<F64>,
) {
  proved require focus.run < @points.size and factor < @points[focus.run].size
  proved require problem.region.permits(@points[focus.run])
  claim focus.run == old focus.run
    and @points == (old @points).with_item_at(focus.run, @points[focus.run])
  claim is_allowed_change(problem, (old @points)[focus.run], @points[focus.run], factor)
  claim is_run_gain(problem, old focus, problem.scored().columns_using[factor], old self, self)

  edit point = @points[focus.run]
  spec before = point
  columns = problem.scored().columns_using[factor]
  current = point[factor]
  var best: Exchange<Level>? = none
  for level in 0..problem.axes[factor].offered {
    invariant agree_apart_from(before, point, factor)
    invariant if best is some(found) {
      is_allowed_change(problem, before, before.with_item_at(factor, found.choice), factor)
    }

    invariant if best is some(found) {
      moved = before.with_item_at(factor, found.choice)
      identical(run_ratio(problem, @merit, focus, columns, moved), some(found.ratio))
    }

    if level == current { continue }
    point[factor] = level
    prove point == before.with_item_at(factor, level)
    proof one_change(problem.region, before, point, factor)
    if not problem.region.still_allows(point, factor) { continue }
    consider(edit best, level, focus.ratio_for(problem, @merit, point, columns, edit amounts))
  }

  point[factor] = best?.choice else current
  prove point == before.with_item_at(factor, best?.choice else current)
  if best is none { return }
  focus.move_to(problem, edit @merit, point, columns, edit amounts, edit total)
}

// Whether the point breaks no rule, and differs at most in having another offered level of a
// factor.
spec fn is_allowed_change(problem: Problem, before: [Level], after: [Level], factor: Size) -> Bool {
  problem.region.permits(after)
    and agree_apart_from(before, after, factor)
    and factor < min(after.size, problem.axes.size)
    and (after[factor] == before[factor] or after[factor] < problem.axes[factor].offered)
}

// What's needed to score a change to a block: its rows of X, and of WX.
type BlockFocus { block: Block, rows: Matrix, weighted: Matrix }

fn Sheet.focus_on_block(self, problem: Problem, block: Block) -> BlockFocus {
  rows = problem.scored().rows_at(@points[block.from..block.to])
  total = total_of(rows)
  BlockFocus { block, weighted: rows.map(row => block.weighted(row, total)), rows }
}

// Returns the update that gives the block these runs, which differ only in the given columns.
fn BlockFocus.update_to(self, problem: Problem, runs: [Point], columns: [Size]) -> Update {
  var amounts = matrix.zeros(runs.size, columns.size)
  for at, point in runs {
    problem.scored().differences(point, @rows[at], columns, edit amounts[at])
  }

  Update.for_block(@block, @weighted, columns, amounts)
}

// Tries each level of a hard-to-change factor, in all of a block's runs at once.
fn Sheet.improve_block(edit self, problem: Problem, block: Block, factor: Size) {
  proved require has_valid_runs(problem, @points) and is_new_block(problem, block)
  claim has_valid_runs(problem, @points)
  claim agree_outside(old @points, @points, block.from, block.to)
  claim is_block_gain(problem, block, problem.scored().columns_using[factor], old self, self)

  columns = problem.scored().columns_using[factor]
  if columns.is_empty() { return }
  current = copy @points[block.from..block.to]
  prove is_valid_new_block(problem, current)
  focus = @focus_on_block(problem, block)
  var points = copy current
  var best: Exchange<List<Point>>? = none
  for level in 0..problem.axes[factor].offered {
    invariant if best is some(found) { fits(problem, block, found.choice) }
    invariant if best is some(found) {
      identical(@merit.ratio_for(focus.update_to(problem, found.choice, columns)), found.ratio)
    }

    if level == current[0][factor] { continue }
    set_level(edit points, factor, level)
    if not still_allows_all(problem, proof_only(current), points, factor) { continue }
    consider(edit best, points, @merit.ratio_for(focus.update_to(problem, points, columns)))
  }

  chosen = best else return
  @merit.apply(focus.update_to(problem, chosen.choice, columns))
  put_block(edit @points, problem, block, chosen.choice)
  prove @points[block.from..block.to] == chosen.choice
}

fn set_level(edit points: [Point], factor: Size, level: Level) {
  claim every at, point in points {
    agree_apart_from((old points)[at], point, factor) and point.get(factor) == level
  }

  for edit point in points { point[factor] = level }
}

fn still_allows_all(
  problem: Problem,
  before: ProofOnly<List<Point>>,
  points: [Point],
  factor: Size,
) -> Bool {
  proved require before.size == points.size and every at, point in points {
    problem.region.permits(before[at]) and agree_apart_from(before[at], point, factor)
  }

  claim result == every point in points { problem.region.permits(point) }

  prove every at, point in points { problem.region.permits_apart_from(point, factor) } by {
    one_change(problem.region, before[at], point, factor)
  }

  points.all(point => problem.region.still_allows(point, factor))
}

// Whether these runs could take the block's place.
pub spec fn fits(problem: Problem, block: Block, runs: [Point]) -> Bool {
  runs.size == block.to - block.from and is_valid_new_block(problem, runs)
}

pub fn put_block(edit points: [Point], problem: Problem, block: Block, runs: [Point]) {
  proved require has_valid_runs(problem, points) and is_new_block(problem, block)
  proved require fits(problem, block, runs)
  claim has_valid_runs(problem, points)
  claim valid.center_count(problem, points)
    == valid.center_count(problem, old points)
      - valid.center_count(problem, (old points)[block.from..block.to])
      + valid.center_count(problem, runs)
  claim every run, point in points {
    point == if block.from <= run < block.to { runs[run - block.from] } else { (old points)[run] }
  }

  for at, point in runs { points[block.from + at] = point }
  prove points == (old points)[..block.from] + runs + (old points)[block.to..]
  prove old points
    == (old points)[..block.from] + (old points)[block.from..block.to] + (old points)[block.to..]
}

type Moves = single | forced

// Blocks and runs are visited in a random order, so that none always gets the first choice.
fn Sheet.sweep(edit self, problem: Problem, moves: Moves, edit rng: random.Rng) {
  proved require is_valid_sheet(problem, @points)
  claim is_valid_sheet(problem, @points)

  done = problem.completed.size
  held = centers.hold_for_sweep(problem, @points, edit rng)
  for at in shuffled(problem.layout.block_of(done), problem.layout.blocks.size, edit rng) {
    // No exchange touches a held run, and there are enough of those.
    invariant has_valid_runs(problem, @points) and has_centers_at(problem, @points, held.marks)

    block = problem.layout.blocks[at]
    if block.from >= done and not held.has_any_in(block) {
      for factor in problem.hard {
        match moves {
          :single => @improve_block(problem, block, factor)
          :forced => @force_block(problem, block, factor, edit rng)
        }
      }
    }

    var total = total_of(problem.scored().rows_at(@points[block.from..block.to]))
    for run in shuffled(max(block.from, done), block.to, edit rng) {
      if held.has(run) { continue }
      match moves {
        :single => @improve_run(problem, block, run, edit total)
        :forced => for factor in problem.easy {
          @force_run(problem, block, run, factor, edit total, edit rng)
        }
      }
    }
  }
}

// Sweeps until that stops helping. Each sweep is scored afresh, so that the updates' rounding
// errors neither build up nor pass for progress.
pub fn climb(problem: Problem, take start: Sheet, ridge: F64, edit rng: random.Rng) -> Sheet {
  proved require is_valid_sheet(problem, start.points) and start.is_fresh(problem, ridge)
  claim is_valid_sheet(problem, result.points) and result.is_fresh(problem, ridge)
  claim identical(result, old start) or result.merit.score() > (old start).merit.score()

  var best = start, should_force = problem.region.has_ties()
  loop {
    var next = copy best
    next.sweep(problem, :single, edit rng)
    if next.points == best.points and should_force {
      next.sweep(problem, :forced, edit rng)
      should_force = not is_last_gain(problem, next.merit.score() - best.merit.score())
    }

    if next.points == best.points { return best }
    next.merit = problem.merit(next.points, ridge) catch _ { return best }
    if not (next.merit.score() > best.merit.score()) { return best }
    best = next
  }
}
