// Puts the center runs that a study asks for on a start's sheet, and keeps them there. They're
// called held, since no exchange may change one. Any others are like the rest of the runs.
part of exchange

// Marks the runs of a start that are to be held.
fn draw_centers(problem: Problem, edit rng: random.Rng) -> List<Bool> {
  if problem.missing_centers() == 0 { return completed_centers(problem) }
  if not problem.region.allows(problem.center) { fail Refusal.center_forbidden }

  // There are runs enough, so only a started block can leave too few that could be center runs.
  places = List.filled_by(problem.runs, run => can_be_center(problem, run))
  if places.count(mark => mark) < problem.center_runs {
    fail Refusal.block_off_center(block: problem.layout.block_of(problem.completed.size) + 1)
  }

  thinned(problem, places, edit rng)
}

// Marks the center runs that a sweep has to leave alone.
fn held_centers(problem: Problem, points: [Point], edit rng: random.Rng) -> List<Bool> {
  if problem.missing_centers() == 0 { return completed_centers(problem) }
  thinned(problem, points.map(point => point == problem.center), edit rng)
}

fn completed_centers(problem: Problem) -> List<Bool> {
  done = problem.completed
  List.filled_by(problem.runs, run => run < done.size and done[run] == problem.center)
}

fn can_be_center(problem: Problem, run: Size) -> Bool {
  if problem.completed.get(run) is some(point) { return point == problem.center }
  block = problem.layout.blocks[problem.layout.block_of(run)]
  first = problem.completed.get(block.from) else return true
  problem.hard.all(factor => first[factor] == problem.center[factor])
}

// Unmarks new runs until just as many marks are left as the study asks for. Each comes off the
// block that has the most, or off a random one of those, so the rest are as even as they can be.
fn thinned(problem: Problem, marks: [Bool], edit rng: random.Rng) -> List<Bool> {
  ranks = ranks_in_blocks(problem, marks)
  var runs = shuffled(problem.completed.size, problem.runs, edit rng)
  runs.sort_by(run => -ranks[run])
  var kept = copy marks, count = marks.count(mark => mark)
  for run in runs {
    if kept[run] and count > problem.center_runs {
      kept[run] = false
      count -= 1
    }
  }

  kept
}

// For each run, how many marks come before it in its block.
fn ranks_in_blocks(problem: Problem, marks: [Bool]) -> List<Int> {
  var ranks = List<Int>()
  for block in problem.layout.blocks {
    var earlier = 0
    for mark in marks[block.from..block.to] {
      ranks.push(earlier)
      earlier += Int(mark)
    }
  }

  ranks
}
