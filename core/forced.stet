// Rules can tie factors so that none can change alone, as when a mixture has to add up to one. So
// once single changes stop helping, each forbidden one is tried with its tied factors drawn again.
part of exchange

fn Sheet.force_run(
  edit self,
  problem: Problem,
  block: Block,
  run: Size,
  factor: Size,
  edit total: [F64],
  edit rng: random.Rng,
) {
  var point = copy @points[run], candidates = List<Point>()
  for level in 0..problem.axes[factor].offered {
    point[factor] = level
    if problem.region.still_allows(point, factor) { continue }
    candidates.push(problem.region.make_room(point, factor, problem.hard, edit rng) else continue)
  }

  if candidates.is_empty() { return }
  (weight, columns) = (1.0 - block.pooling, problem.model.all_columns())
  row = problem.model.row_at(@points[run])
  var leverage = @information.leverage(block.weighted(row, total))
  var amounts = List<F64>()
  var best: Exchange<Point>? = none
  for candidate in take candidates {
    problem.model.differences(candidate, row, columns, edit amounts)
    shift = Shift { columns, amounts }
    consider(edit best, candidate, @information.ratio_for_shift(leverage, weight, shift))
  }

  chosen = best else return
  problem.model.differences(chosen.choice, row, columns, edit amounts)
  @information.apply_shift(edit leverage, weight, Shift { columns, amounts })
  matrix.add_scaled(edit total, 1.0, amounts)
  @points[run] = chosen.choice
}

fn Sheet.force_block(
  edit self,
  problem: Problem,
  block: Block,
  factor: Size,
  edit rng: random.Rng,
) {
  current = copy @points[block.from..block.to]
  var best: Exchange<List<Point>>? = none
  for level in 0..problem.axes[factor].offered {
    points = forced_block(problem, current, factor, level, edit rng) else continue
    consider(
      edit best,
      points,
      @information.ratio_for(replacement(problem, block, current, points)),
    )
  }

  chosen = best else return
  @information.apply(replacement(problem, block, current, chosen.choice))
  for at, point in chosen.choice { @points[block.from + at] = point }
}

// Returns none if the block could take the level as it stands, or if no room was found for it.
fn forced_block(
  problem: Problem,
  current: [Point],
  factor: Size,
  level: Level,
  edit rng: random.Rng,
) -> List<Point>? {
  var points = copy current
  for edit point in points { point[factor] = level }
  if points.all(point => problem.region.still_allows(point, factor)) { return none }

  // The first run may move other hard factors, and then the rest follow it.
  first = try problem.region.make_room(points[0], factor, [], edit rng)
  for edit point in points[1..] {
    for hard in problem.hard { point[hard] = first[hard] }
    if not problem.region.allows(point) {
      point = try problem.region.make_room(point, factor, problem.hard, edit rng)
    }
  }

  points[0] = first
  points
}

fn replacement(problem: Problem, block: Block, current: [Point], points: [Point]) -> Update {
  rows = problem.model.rows_at(current)
  total = total_of(rows)
  var amounts = problem.model.rows_at(points)
  for at, edit amount in amounts { matrix.add_scaled(edit amount, -1.0, rows[at]) }
  weighted = rows.map(row => block.weighted(row, total))
  Update.for_block(block, weighted, problem.model.all_columns(), amounts)
}
