// What it takes for a sheet of levels to keep the rules. Every step of the search is proved to.
import ./factors { Level, Point }
import ./layout { Block }
import ./study { Problem }

// It has the right size, starts with the completed runs, and adds only valid ones.
pub spec fn is_valid_sheet(problem: Problem, points: [Point]) -> Bool {
  points.size == problem.runs
    and problem.completed.is_prefix_of(points)
    and every block in problem.layout.blocks { is_valid_block(problem, block, points) }
}

pub spec fn is_valid_block(problem: Problem, block: Block, points: [Point]) -> Bool {
  done = problem.completed.size
  block.to <= points.size and every run in max(block.from, done)..block.to {
    is_valid_run(problem, points[run], points[block.from], is_started: block.from < done)
  }
}

// The runs could make up a block that has no completed ones.
pub spec fn is_valid_new_block(problem: Problem, points: [Point]) -> Bool {
  every point in points { is_valid_run(problem, point, points[0], is_started: false) }
}

// It breaks no rule, and has the hard levels of its block's first run. All its levels are offered,
// except that a started block keeps the hard ones that it has.
pub spec fn is_valid_run(
  problem: Problem,
  point: [Level],
  first: [Level],
  is_started: Bool,
) -> Bool {
  problem.region.permits(point)
    and point.size == problem.axes.size
    and first.size == point.size
    and every factor, level in point {
      is_hard = problem.hard.has(factor)
      level < problem.axes[factor].settings.size
        and (level == first[factor] or not is_hard)
        and (level < problem.axes[factor].offered or (is_hard and is_started))
    }
}

// Whether this is one of the sheet's new runs, and in this block.
pub spec fn is_new_run(problem: Problem, block: Block, run: Int) -> Bool {
  problem.layout.has(block) and max(block.from, problem.completed.size) <= run < block.to
}

pub spec fn is_new_block(problem: Problem, block: Block) -> Bool {
  problem.layout.has(block) and problem.completed.size <= block.from
}

// A new run may take any valid point that has its hard levels.
pub proof fn run_changed(problem: Problem, block: Block, points: [Point], run: Size, point: Point) {
  require is_valid_sheet(problem, points), is_new_run(problem, block, run)
  require is_valid_run(problem, point, points[block.from], block.from < problem.completed.size)
  claim is_valid_sheet(problem, points.with_item_at(run, point))
}
