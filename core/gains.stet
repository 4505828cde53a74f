// What it means for an exchange to be made only if it helps. Only claims call these functions.
part of exchange

// Whether nothing changed, or else the run moved to a point whose computed ratio is above one, and
// the merit was updated for just that move.
spec fn is_run_gain(
  problem: Problem,
  focus: Focus,
  columns: [Size],
  before: Sheet,
  after: Sheet,
) -> Bool {
  identical(after, before)
    or (after.points.get(focus.run) is some(point)
      and run_ratio(problem, before.merit, focus, columns, point) is some(ratio)
      and ratio > 1.0
      and identical(
        after_run_moves(problem, before.merit, focus, columns, point),
        some(after.merit),
      ))
}

// The same, for a move of all of a block's runs.
spec fn is_block_gain(
  problem: Problem,
  block: Block,
  columns: [Size],
  before: Sheet,
  after: Sheet,
) -> Bool {
  identical(after, before)
    or (block.to <= min(before.points.size, after.points.size)
      and block_outcome(problem, before, block, columns, after.points[block.from..block.to])
        is some((ratio, merit))
      and ratio > 1.0
      and identical(merit, after.merit))
}

// These three are optional only so that a proof can call them without showing that they return.
fn run_ratio(problem: Problem, merit: Merit, focus: Focus, columns: [Size], point: Point) -> F64? {
  var amounts = List<F64>()
  problem.scored().differences(point, focus.row, columns, edit amounts)
  merit.ratio_for_shift(focus.leverage, focus.weight, Shift { columns, amounts })
}

fn after_run_moves(
  problem: Problem,
  merit: Merit,
  focus: Focus,
  columns: [Size],
  point: Point,
) -> Merit? {
  var amounts = List<F64>(), leverage = copy focus.leverage, updated = copy merit
  problem.scored().differences(point, focus.row, columns, edit amounts)
  updated.apply_shift(edit leverage, focus.weight, Shift { columns, amounts })
  updated
}

fn block_outcome(
  problem: Problem,
  sheet: Sheet,
  block: Block,
  columns: [Size],
  runs: [Point],
) -> (F64, Merit)? {
  update = sheet.focus_on_block(problem, block).update_to(problem, runs, columns)
  var updated = copy sheet.merit
  updated.apply(update)
  (sheet.merit.ratio_for(update), updated)
}
