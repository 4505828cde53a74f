// Puts the center runs that a study asks for on a start's sheet, and keeps them there. They're
// called held, since no exchange may change one. Any others are like the rest of the runs.
part of exchange

// Which blocks get center runs first. A block's room is how many it could hold.
type Favor =
  | roomy  // Those with the most room.
  | alike  // All those with one amount of room, and then another, in a random order.
  | neither

// How many blocks share the center runs.
type Spread =
  | even   // All that have room.
  | loose  // A random number, from the fewest up.
  | tight  // The fewest.

// A block with a center run has its hard factors at their center throughout.
fn do_centers_take_blocks(problem: Problem) -> Bool {
  problem.missing_centers() > 0 and not problem.hard.is_empty()
}

// Taking a block costs precision. So then starts differ in their spread, and the score chooses.
fn spread_of(problem: Problem) -> Spread {
  if do_centers_take_blocks(problem) { :loose } else { :even }
}

// Marks the runs of a start that are to be held. Starts differ in which blocks they favor, so the
// score gets to choose those too.
fn draw_centers(problem: Problem, spread: Spread, edit rng: random.Rng) -> List<Bool> {
  claim if succeeds {
    are_enough(problem, result)
      and every block in problem.layout.blocks { valid.has_room_for(problem, block, result) }
  }

  if problem.missing_centers() == 0 { return completed_centers(problem) }
  if not problem.region.allows(problem.center) { fail Refusal.center_forbidden }

  // There are runs enough, so only a started block can leave too few that could be center runs.
  places = center_places(problem)
  if places.count(mark => mark) < problem.center_runs {
    fail Refusal.block_off_center(block: problem.layout.block_of(problem.completed.size) + 1)
  }

  favor: Favor = if spread is :tight { :roomy } else { Favor.all[rng.below(Favor.all.size)] }
  thinned(problem, places, favor, spread, edit rng)
}

// Marks the center runs that a sweep has to leave alone.
fn held_centers(problem: Problem, points: [Point], edit rng: random.Rng) -> List<Bool> {
  proved require is_valid_sheet(problem, points)
  claim are_enough(problem, result) and has_centers_at(problem, points, result)

  if problem.missing_centers() == 0 { return completed_centers(problem) }
  thinned(problem, centers_among(problem, points), :roomy, spread_of(problem), edit rng)
}

spec fn are_enough(problem: Problem, marks: [Bool]) -> Bool {
  marks.size == problem.runs and marks.count(mark => mark) >= problem.center_runs
}

fn centers_among(problem: Problem, points: [Point]) -> List<Bool> {
  points.map(point => point == problem.center)
}

fn completed_centers(problem: Problem) -> List<Bool> {
  done = problem.completed
  centers_among(problem, done) + List.filled(problem.runs - done.size, false)
}

// Marks each run that is a center run already, or could be one.
fn center_places(problem: Problem) -> List<Bool> {
  List.filled_by(problem.runs, run => can_be_center(problem, run))
}

fn can_be_center(problem: Problem, run: Size) -> Bool {
  if problem.completed.get(run) is some(point) { return point == problem.center }
  block = problem.layout.blocks[problem.layout.block_of(run)]
  first = problem.completed.get(block.from) else return true
  problem.hard.all(factor => first[factor] == problem.center[factor])
}

// Unmarks new runs until just as many marks are left as the study asks for.
fn thinned(
  problem: Problem,
  marks: [Bool],
  favor: Favor,
  spread: Spread,
  edit rng: random.Rng,
) -> List<Bool> {
  claim result.size == marks.size and every run, mark in result {
    if mark { marks[run] }
  }

  claim if are_enough(problem, marks) { are_enough(problem, result) }

  turns = turns_of(problem, marks, favor, spread, edit rng)
  var kept = copy marks, count = marks.count(mark => mark)
  for run in reverse new_runs(problem).sorted_by(run => turns[run]) {
    if kept[run] and count > problem.center_runs {
      kept[run] = false
      count -= 1
    }
  }

  kept
}

fn new_runs(problem: Problem) -> List<Size> {
  done = problem.completed.size
  List.filled_by(problem.runs - done, at => Size(done + at))
}

// Center runs are dealt like cards: a handful to each block in a round, in the same order each
// time. The blocks that aren't to share in them are left out.
data Turn { is_left_out: Bool = false, round: Int = 0, seat: Int = 0 }

Turn is Ordered

// Returns when each marked run would be dealt.
fn turns_of(
  problem: Problem,
  marks: [Bool],
  favor: Favor,
  spread: Spread,
  edit rng: random.Rng,
) -> List<Turn> {
  var blocks = seated(problem, marks, favor, edit rng)
  if spread is not :even {
    blocks = hosts_among(problem, marks, blocks, spread, edit rng)
  }

  // Equal shares are often the best among the hosts, but not always.
  is_lopsided = spread is :loose and rng.chance(0.5)
  var turns = List.filled(problem.runs, Turn { is_left_out: true })
  for seat, block in blocks {
    handful = if is_lopsided { rng.between(1, block.to - block.from) } else { 1 }
    var earlier = 0
    for run in block.from..block.to {
      turns[run] = Turn { round: earlier / handful, seat }
      earlier += Int(marks[run])
    }
  }

  turns
}

// The blocks, in the order that they're dealt to.
fn seated(problem: Problem, marks: [Bool], favor: Favor, edit rng: random.Rng) -> List<Block> {
  var blocks = copy problem.layout.blocks
  rng.shuffle(edit blocks)
  seats_by_room = shuffled(0, problem.runs + 1, edit rng)
  blocks.sort_by(block => {
    room = marks[block.from..block.to].count(mark => mark)
    match favor {
      :roomy => -room
      :alike => seats_by_room[room]
      :neither => 0
    }
  })

  blocks
}

// The first few blocks that have room for a new center run. Between them, they have enough.
fn hosts_among(
  problem: Problem,
  marks: [Bool],
  blocks: [Block],
  spread: Spread,
  edit rng: random.Rng,
) -> List<Block> {
  var hosts = blocks.filter(block => new_marks_in(problem, marks, block) > 0)

  // A started block has its hard factors set already, so it costs nothing to take.
  if spread is :tight { hosts.sort_by(block => block.from >= problem.completed.size) }
  var count = 0, room = 0
  while room < problem.missing_centers() {
    room += new_marks_in(problem, marks, hosts[count])
    count += 1
  }

  // The hosts only count as one toward the blocks that the hard factors need. Few are usually best,
  // so that's the likeliest.
  most = min(min(hosts.size, problem.missing_centers()), blocks.size + 1 - problem.blocks_needed())
  if spread is :loose and most > count { count = rng.between(count, rng.between(count, most)) }
  hosts[..count]
}

fn new_marks_in(problem: Problem, marks: [Bool], block: Block) -> Size {
  marks[problem.completed.size.clamp(block.from, block.to)..block.to].count(mark => mark)
}
