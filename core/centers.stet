// Puts the center runs that a study asks for on a start's sheet, and keeps them there. They're
// called held, since no exchange may change one. Any others are like the rest of the runs.
part of exchange

// Which blocks get center runs first. A block's room is how many it could hold.
type Favor =
  | roomy  // Those with the most room.
  | alike  // All those with one amount of room, and then another, in a random order.
  | neither

// Marks the runs of a start that are to be held. Starts differ in which blocks they favor, so the
// score gets to choose among the even sharings.
fn draw_centers(problem: Problem, edit rng: random.Rng) -> List<Bool> {
  claim if succeeds {
    are_enough(problem, result)
      and every block in problem.layout.blocks { valid.has_room_for(problem, block, result) }
  }

  if problem.missing_centers() == 0 { return completed_centers(problem) }
  if not problem.region.allows(problem.center) { fail Refusal.center_forbidden }

  // There are runs enough, so only a started block can leave too few that could be center runs.
  places = center_places(problem)
  if places.count(mark => mark) < problem.center_runs {
    fail Refusal.block_off_center(block: problem.layout.block_of(problem.completed.size) + 1)
  }

  held = thinned(problem, places, Favor.all[rng.below(Favor.all.size)], edit rng)
  if is_within_limit(problem, held) { held } else { thinned(problem, places, :roomy, edit rng) }
}

// Marks the center runs that a sweep has to leave alone.
fn held_centers(problem: Problem, points: [Point], edit rng: random.Rng) -> List<Bool> {
  proved require is_valid_sheet(problem, points)
  claim are_enough(problem, result) and has_centers_at(problem, points, result)

  if problem.missing_centers() == 0 { return completed_centers(problem) }
  thinned(problem, centers_among(problem, points), :roomy, edit rng)
}

spec fn are_enough(problem: Problem, marks: [Bool]) -> Bool {
  marks.size == problem.runs and marks.count(mark => mark) >= problem.center_runs
}

fn centers_among(problem: Problem, points: [Point]) -> List<Bool> {
  points.map(point => point == problem.center)
}

fn completed_centers(problem: Problem) -> List<Bool> {
  done = problem.completed
  centers_among(problem, done) + List.filled(problem.runs - done.size, false)
}

// Marks each run that is a center run already, or could be one.
fn center_places(problem: Problem) -> List<Bool> {
  List.filled_by(problem.runs, run => can_be_center(problem, run))
}

fn can_be_center(problem: Problem, run: Size) -> Bool {
  if problem.completed.get(run) is some(point) { return point == problem.center }
  block = problem.layout.blocks[problem.layout.block_of(run)]
  first = problem.completed.get(block.from) else return true
  problem.hard.all(factor => first[factor] == problem.center[factor])
}

// Unmarks new runs until just as many marks are left as the study asks for.
fn thinned(problem: Problem, marks: [Bool], favor: Favor, edit rng: random.Rng) -> List<Bool> {
  claim result.size == marks.size and every run, mark in result {
    if mark { marks[run] }
  }

  claim if are_enough(problem, marks) { are_enough(problem, result) }

  turns = turns_of(problem, marks, favor, edit rng)
  var kept = copy marks, count = marks.count(mark => mark)
  for run in reverse new_runs(problem).sorted_by(run => turns[run]) {
    if kept[run] and count > problem.center_runs {
      kept[run] = false
      count -= 1
    }
  }

  kept
}

fn new_runs(problem: Problem) -> List<Size> {
  done = problem.completed.size
  List.filled_by(problem.runs - done, at => Size(done + at))
}

// Center runs are dealt like cards: one to each block in a round, in the same order each time. The
// blocks that are past the problem's limit wait until the others are full.
data Turn { is_past_limit: Bool = false, round: Int = 0, seat: Int = 0 }

Turn is Ordered

// Returns when each marked run would be dealt.
fn turns_of(problem: Problem, marks: [Bool], favor: Favor, edit rng: random.Rng) -> List<Turn> {
  var blocks = copy problem.layout.blocks
  rng.shuffle(edit blocks)
  seats_by_room = shuffled(0, problem.runs + 1, edit rng)
  blocks.sort_by(block => {
    room = marks[block.from..block.to].count(mark => mark)
    match favor {
      :roomy => -room
      :alike => seats_by_room[room]
      :neither => 0
    }
  })

  rounds = rounds_of(problem, marks)
  var turns = List.filled(problem.runs, Turn {}), taken = 0
  for seat, block in blocks {
    is_taken = is_taken_by(problem, marks, block)
    taken += Int(is_taken)
    is_past_limit = is_taken and taken > problem.max_center_blocks
    for run in block.from..block.to {
      turns[run] = Turn { is_past_limit, round: rounds[run], seat }
    }
  }

  turns
}

// For each run, how many marks come before it in its block.
fn rounds_of(problem: Problem, marks: [Bool]) -> List<Int> {
  var rounds = List<Int>()
  for block in problem.layout.blocks {
    var earlier = 0
    for mark in marks[block.from..block.to] {
      rounds.push(earlier)
      earlier += Int(mark)
    }
  }

  rounds
}

// Whether the block has a marked run, and owes that to new runs alone.
fn is_taken_by(problem: Problem, marks: [Bool], block: Block) -> Bool {
  marks[block.from..block.to].find(true) is some(at) and block.from + at >= problem.completed.size
}

fn blocks_taken(problem: Problem, marks: [Bool]) -> Size {
  problem.layout.blocks.count(block => is_taken_by(problem, marks, block))
}

fn is_within_limit(problem: Problem, marks: [Bool]) -> Bool {
  blocks_taken(problem, marks) <= problem.max_center_blocks
}

// The rounds in which a sheet's new center runs were dealt. The lesser list is the more even. A
// guarded sheet only has to be as even as the plain one.
fn crowding(problem: Problem, points: [Point]) -> List<Int> {
  own = dealt_rounds(problem, points)
  floor = problem.floor else return own
  max(own, dealt_rounds(problem, floor.plain))
}

fn dealt_rounds(problem: Problem, points: [Point]) -> List<Int> {
  marks = centers_among(problem, points)
  rounds = rounds_of(problem, marks)
  new_centers = new_runs(problem).filter(run => marks[run])
  new_centers.map(run => rounds[run]).sorted()[..problem.missing_centers()]
}

// A block with a center run has its hard factors at their center, so an even share can leave too
// few blocks to vary them. This gives up one block at a time, until a start finds a sheet.
fn gathered(problem: Problem, take even: Outcome, starts: Size, seed: Int) -> Sheet {
  require starts > 0
  proved require even is not :found(_)
  claim if succeeds {
    is_valid_sheet(problem, result.points) and result.is_fresh(problem, 0.0)
  }

  // The center runs aren't to blame if the study is refused without them too.
  _ = sheet_of(problem, best_outcome(problem.without_center_runs(), starts, seed))
  places = center_places(problem)
  var outcome = even, rng = random.new(seed)
  for limit in reverse 0..min(problem.missing_centers(), blocks_taken(problem, places)) {
    narrower = problem.with_max_center_blocks(limit)
    if not is_within_limit(narrower, thinned(narrower, places, :roomy, edit rng)) { break }
    outcome = best_outcome(narrower, starts, seed)
    if outcome is :found(sheet) {
      return Sheet.new(problem, sheet.points) catch _ {
        panic("the limit changes no sheet's score")
      }
    }
  }

  sheet_of(problem, outcome) catch :cannot_estimate(effect) { fail Refusal.centers_hide(effect) }
}
