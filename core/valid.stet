// What it takes for a sheet of levels to keep the rules. Every step of the search is proved to.
import ./factors { Level, Point }
import ./layout { Block }
import ./study { Problem }

pub spec fn is_valid_sheet(problem: Problem, points: [Point]) -> Bool {
  has_valid_runs(problem, points) and center_count(problem, points) >= problem.center_runs
}

// Whether the same sheets are valid for both, however differently they score.
pub spec fn have_same_sheets(one: Problem, other: Problem) -> Bool {
  every points: List<Point> { is_valid_sheet(one, points) == is_valid_sheet(other, points) }
}

pub spec fn center_count(problem: Problem, points: [Point]) -> Int {
  points.count(point => point == problem.center)
}

// It has the right size, starts with the completed runs, and adds only valid ones.
pub spec fn has_valid_runs(problem: Problem, points: [Point]) -> Bool {
  points.size == problem.runs
    and problem.completed.is_prefix_of(points)
    and every block in problem.layout.blocks { is_valid_block(problem, block, points) }
}

pub spec fn is_valid_block(problem: Problem, block: Block, points: [Point]) -> Bool {
  done = problem.completed.size
  block.to <= points.size and every run in max(block.from, done)..block.to {
    is_valid_run(problem, points[run], points[block.from], is_started: block.from < done)
  }
}

// The runs could make up a block that has no completed ones.
pub spec fn is_valid_new_block(problem: Problem, points: [Point]) -> Bool {
  every point in points { is_valid_run(problem, point, points[0], is_started: false) }
}

// It breaks no rule, and has the hard levels of its block's first run. All its levels are offered,
// except that a started block keeps the hard ones that it has.
pub spec fn is_valid_run(
  problem: Problem,
  point: [Level],
  first: [Level],
  is_started: Bool,
) -> Bool {
  problem.region.permits(point)
    and point.size == problem.axes.size
    and first.size == point.size
    and every factor, level in point {
      is_hard = problem.hard.has(factor)
      level < problem.axes[factor].settings.size
        and (level == first[factor] or not is_hard)
        and (level < problem.axes[factor].offered or (is_hard and is_started))
    }
}

// Whether this is one of the sheet's new runs, and in this block.
pub spec fn is_new_run(problem: Problem, block: Block, run: Int) -> Bool {
  problem.layout.has(block) and max(block.from, problem.completed.size) <= run < block.to
}

pub spec fn is_new_block(problem: Problem, block: Block) -> Bool {
  problem.layout.has(block) and problem.completed.size <= block.from
}

// A new run may take any valid point that has its hard levels.
pub proof fn run_changed(problem: Problem, block: Block, points: [Point], run: Size, point: Point) {
  require has_valid_runs(problem, points), is_new_run(problem, block, run)
  require is_valid_run(problem, point, points[block.from], block.from < problem.completed.size)
  claim has_valid_runs(problem, points.with_item_at(run, point))
}

// Whether each of these points that's marked is a center run.
pub spec fn has_centers_at(problem: Problem, points: [Point], marks: [Bool]) -> Bool {
  points.size <= marks.size and every run, point in points {
    if marks[run] { point == problem.center }
  }
}

pub proof fn marks_are_counted(problem: Problem, points: [Point], marks: [Bool]) {
  require points.size == marks.size, has_centers_at(problem, points, marks)
  claim center_count(problem, points) >= marks.count(mark => mark)

  if points.size > 0 {
    marks_are_counted(problem, points[..points.size - 1], marks[..marks.size - 1])
  }
}

// Whether each of the block's marked runs is a completed center run, or could be a new one.
pub spec fn has_room_for(problem: Problem, block: Block, marks: [Bool]) -> Bool {
  (done, center) = (problem.completed, problem.center)
  block.to <= marks.size and every run in block.from..block.to {
    if marks[run] {
      if run < done.size {
        done[run] == center
      } else {
        problem.region.permits(center)
          and if block.from < done.size {
            every factor in problem.hard { done[block.from].get(factor) == center.get(factor) }
          }
      }
    }
  }
}

// Whether two sheets have the same runs, apart from those in from..to.
pub spec fn agree_outside(one: [Point], other: [Point], from: Int, to: Int) -> Bool {
  one.size == other.size and every run in 0..one.size { from <= run < to or one[run] == other[run] }
}
