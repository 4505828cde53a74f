// Rules can tie factors so that none can change alone, as when a mixture has to add up to one. So
// once single changes stop helping, forbidden ones are tried with their tied factors making room.
part of exchange

// A factor with at most this many levels has them all tried, as a sample would be nearly as long.
const few_levels = 8

// Under a limit on a sum, nearby levels lead to nearby runs. So it's enough to try the two ends,
// and a step each way of each size: 1 to 3 levels, 4 to 15, and so on. Later sweeps refine it.
fn levels_to_force(
  problem: Problem,
  factor: Size,
  current: Level,
  edit rng: random.Rng,
) -> List<Level> {
  claim every level in result { level < problem.axes[factor].offered }

  axis = problem.axes[factor]
  has_steps = axis.scale is not :categorical and axis.offered > few_levels
  if not (has_steps and problem.region.is_tied_to_limit(factor)) {
    return List.filled_by(axis.offered, level => Level(level))
  }

  (low, high) = problem.region.ends_of(factor)
  var levels: List<Level> = [low, high], least = 1
  while least < high - low {
    step = rng.between(least, 4 * least - 1)
    for level in [current - step, current + step] {
      if low < level < high { levels.push(level) }
    }

    least *= 4
  }

  levels
}

// Under a limit on a sum, forced sweeps can go on for long, with each finding a slightly better
// rounding for a run or two. So they end once one adds under 0.1% per coefficient.
fn is_last_gain(problem: Problem, gain: F64) -> Bool {
  problem.region.has_limits() and gain < 0.001 * F64(problem.scored().columns.size)
}

fn Sheet.force_run(
  edit self,
  problem: Problem,
  block: Block,
  run: Size,
  factor: Size,
  edit total: [F64],
  edit rng: random.Rng,
) {
  proved require has_valid_runs(problem, @points) and is_new_run(problem, block, run)
  proved require problem.easy.has(factor)
  claim has_valid_runs(problem, @points)
  claim agree_outside(old @points, @points, run, run + 1)
  claim identical(self, old self)
    or is_run_gain(
      problem,
      (old self).focus_on(problem, block, run, old total),
      problem.scored().all_columns(),
      old self,
      self,
    )

  spec leader = @points[block.from]
  spec is_started = block.from < problem.completed.size
  prove is_valid_run(problem, @points[run], leader, is_started)
  var point = copy @points[run], candidates = List<Point>()
  for level in levels_to_force(problem, factor, point[factor], edit rng) {
    invariant agree_apart_from(@points[run], point, factor)
    invariant every found in candidates { is_valid_run(problem, found, leader, is_started) }

    point[factor] = level
    if problem.region.still_allows(point, factor) { continue }
    candidate = problem.region.make_room(point, factor, problem.hard, edit rng) else continue
    prove is_valid_run(problem, candidate, leader, is_started)
    candidates.push(candidate)
  }

  if candidates.is_empty() { return }
  columns = problem.scored().all_columns()
  var focus = @focus_on(problem, block, run, total)
  var amounts = List<F64>()
  var best: Exchange<Point>? = none
  for candidate in candidates {
    invariant if best is some(found) { is_valid_run(problem, found.choice, leader, is_started) }
    invariant if best is some(found) {
      identical(run_ratio(problem, @merit, focus, columns, found.choice), some(found.ratio))
    }

    ratio = focus.ratio_for(problem, @merit, candidate, columns, edit amounts)
    consider(edit best, candidate, ratio)
  }

  chosen = best else return
  focus.move_to(problem, edit @merit, chosen.choice, columns, edit amounts, edit total)
  proof valid.run_changed(problem, block, @points, run, chosen.choice)
  @points[run] = chosen.choice
}

fn Sheet.force_block(
  edit self,
  problem: Problem,
  block: Block,
  factor: Size,
  edit rng: random.Rng,
) {
  proved require has_valid_runs(problem, @points) and is_new_block(problem, block)
  claim has_valid_runs(problem, @points)
  claim agree_outside(old @points, @points, block.from, block.to)
  claim is_block_gain(problem, block, problem.scored().all_columns(), old self, self)

  current = copy @points[block.from..block.to]
  (focus, columns) = (@focus_on_block(problem, block), problem.scored().all_columns())
  var best: Exchange<List<Point>>? = none
  for level in levels_to_force(problem, factor, current[0][factor], edit rng) {
    invariant if best is some(found) {
      identical(@merit.ratio_for(focus.update_to(problem, found.choice, columns)), found.ratio)
    }

    points = forced_block(problem, current, factor, level, edit rng) else continue
    consider(edit best, points, @merit.ratio_for(focus.update_to(problem, points, columns)))
  }

  chosen = best else return
  @merit.apply(focus.update_to(problem, chosen.choice, columns))
  put_block(edit @points, problem, block, chosen.choice)
}

// Returns none if the block could take the level as it stands, or if no room was found for it.
fn forced_block(
  problem: Problem,
  current: [Point],
  factor: Size,
  level: Level,
  edit rng: random.Rng,
) -> List<Point>? {
  proved require is_valid_new_block(problem, current)
  proved require factor < problem.axes.size and level < problem.axes[factor].offered
  claim if result is some(made) {
    made.size == current.size and is_valid_new_block(problem, made)
  }

  var points = copy current
  set_level(edit points, factor, level)
  if points.all(point => problem.region.still_allows(point, factor)) { return none }

  // The first run may move other hard factors, and then the rest follow it.
  first = try problem.region.make_room(points[0], factor, [], edit rng)
  var made: List<Point> = [first]
  for at in 1..points.size {
    made.push(try follow(problem, points[at], first, factor, edit rng))
  }

  made
}

// Gives the point the hard levels of its block's first run, and makes room for them if it has to.
fn follow(
  problem: Problem,
  point: Point,
  first: Point,
  factor: Size,
  edit rng: random.Rng,
) -> Point? {
  proved require factors.is_offered(problem.axes, point) and factors.is_offered(problem.axes, first)
  claim if result is some(made) { is_valid_run(problem, made, first, false) }

  moved = List.filled_by(point.size, at => if problem.hard.has(at) { first[at] } else { point[at] })
  if problem.region.allows(moved) { return moved }
  problem.region.make_room(moved, factor, problem.hard, edit rng)
}
