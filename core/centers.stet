// Puts the center runs that a study asks for on a start's sheet, and keeps them there. They're
// called held, since no exchange may change one. Any others are like the rest of the runs.
import random
import ./chance { shuffled }
import ./factors { Point }
import ./layout { Block }
import ./refusal { Refusal }
import ./study { Problem }
import ./valid { has_centers_at, has_room_for, is_valid_sheet }

// Which of a sheet's runs are held.
pub type Held { pub readonly marks: List<Bool> }

pub fn Held.has(self, run: Size) -> Bool { @marks[run] }
pub fn Held.has_any_in(self, block: Block) -> Bool { @marks[block.from..block.to].has(true) }

spec fn are_enough(problem: Problem, marks: [Bool]) -> Bool {
  marks.size == problem.runs and marks.count(mark => mark) >= problem.center_runs
}

// How many blocks share the center runs.
pub type Sharing =
  | even   // All that have room.
  | loose  // A random number, from the fewest up.
  | tight  // The fewest.

// A block with a center run has its hard factors at their center throughout.
fn do_centers_take_blocks(problem: Problem) -> Bool {
  problem.missing_centers > 0 and not problem.hard.is_empty()
}

// Taking a block costs precision. So then starts differ in how many they take, and the score
// chooses.
pub fn usual_sharing(problem: Problem) -> Sharing {
  if do_centers_take_blocks(problem) { :loose } else { :even }
}

// What to try next if a start ends up singular. Its center runs may have taken blocks that the
// effects need, so they get a second try in fewer.
pub fn Sharing.fallback(self) -> Sharing? {
  if self is :loose { :tight } else { none }
}

// Returns what `search` finds for the problem. If it can't estimate an effect, center runs that
// take blocks get the blame, unless the problem is refused without them too.
pub fn find_or_blame<T: Owned>(problem: Problem, search: fn(Problem) -> T fails Refusal) -> T {
  search(problem) catch refusal {
    :cannot_estimate(effect) = refusal else fail refusal
    if not do_centers_take_blocks(problem) { fail refusal }
    _ = search(problem.without_center_runs())
    fail Refusal.centers_hide(effect)
  }
}

// Chooses where a new start has its center runs. Starts differ in which blocks they favor, so the
// score gets to choose those too.
pub fn hold_for_start(problem: Problem, sharing: Sharing, edit rng: random.Rng) -> Held {
  claim if succeeds {
    are_enough(problem, result.marks)
      and every block in problem.layout.blocks { has_room_for(problem, block, result.marks) }
  }

  if problem.missing_centers == 0 { return hold_completed(problem) }
  if not problem.region.allows(problem.center) { fail Refusal.center_forbidden }

  // There are runs enough, so only a started block can leave too few that could be center runs.
  is_eligible = List.filled_by(problem.runs, run => can_be_center(problem, run))
  if is_eligible.count(mark => mark) < problem.center_runs {
    fail Refusal.block_off_center(block: problem.layout.block_of(problem.completed.size) + 1)
  }

  favor: Favor = if sharing is :tight { :roomy } else { Favor.all[rng.below(Favor.all.size)] }
  Deal { problem, is_eligible, favor, sharing }.held(edit rng)
}

// Chooses which of a sheet's center runs a sweep has to leave alone.
pub fn hold_for_sweep(problem: Problem, points: [Point], edit rng: random.Rng) -> Held {
  proved require is_valid_sheet(problem, points)
  claim are_enough(problem, result.marks) and has_centers_at(problem, points, result.marks)

  if problem.missing_centers == 0 { return hold_completed(problem) }
  is_eligible = points.map(point => point == problem.center)
  Deal { problem, is_eligible, favor: :roomy, sharing: usual_sharing(problem) }.held(edit rng)
}

fn hold_completed(problem: Problem) -> Held {
  done = problem.completed.map(point => point == problem.center)
  Held { marks: done + List.filled(problem.runs - done.size, false) }
}

fn can_be_center(problem: Problem, run: Size) -> Bool {
  if problem.completed.get(run) is some(point) { return point == problem.center }
  block = problem.layout.blocks[problem.layout.block_of(run)]
  first = problem.completed.get(block.from) else return true
  problem.hard.all(factor => first[factor] == problem.center[factor])
}

// Center runs are dealt like cards: a handful to each block in a round, in the same order each
// time. Only an eligible run can take one, and a block's room is how many of those it has.
data Deal { problem: read Problem, is_eligible: [Bool], favor: Favor, sharing: Sharing }

// Which blocks are dealt to first.
type Favor =
  | roomy  // Those with the most room.
  | alike  // All those with one amount of room, and then another, in a random order.
  | neither

// When a run is dealt to. The blocks that aren't to share in the center runs are left out.
data Turn { is_left_out: Bool = false, round: Int = 0, seat: Int = 0 }

Turn is Ordered

// Starts from all the eligible runs, and lets go of the new ones whose turns come last, until just
// as many are held as the study asks for.
fn Deal.held(self, edit rng: random.Rng) -> Held {
  claim result.marks.size == @is_eligible.size and every run, is_held in result.marks {
    if is_held { @is_eligible[run] }
  }

  claim if are_enough(@problem, @is_eligible) { are_enough(@problem, result.marks) }

  turns = @turns(edit rng)
  var is_held = copy @is_eligible, count = @is_eligible.count(mark => mark)
  for run in reverse new_runs(@problem).sorted_by(run => turns[run]) {
    if is_held[run] and count > @problem.center_runs {
      is_held[run] = false
      count -= 1
    }
  }

  Held { marks: is_held }
}

fn new_runs(problem: Problem) -> List<Size> {
  done = problem.completed.size
  List.filled_by(problem.runs - done, at => Size(done + at))
}

// Returns each run's turn.
fn Deal.turns(self, edit rng: random.Rng) -> List<Turn> {
  var blocks = @seated_blocks(edit rng)
  if @sharing is not :even { blocks = @hosts_among(blocks, edit rng) }

  // Equal shares are often the best among the hosts, but not always.
  is_lopsided = @sharing is :loose and rng.chance(0.5)
  var turns = List.filled(@problem.runs, Turn { is_left_out: true })
  for seat, block in blocks {
    handful = if is_lopsided { rng.between(1, block.to - block.from) } else { 1 }
    var earlier = 0
    for run in block.from..block.to {
      turns[run] = Turn { round: earlier / handful, seat }
      earlier += Int(@is_eligible[run])
    }
  }

  turns
}

// All the blocks, in the order that they're dealt to.
fn Deal.seated_blocks(self, edit rng: random.Rng) -> List<Block> {
  var blocks = copy @problem.layout.blocks
  rng.shuffle(edit blocks)
  seats_by_room = shuffled(0, @problem.runs + 1, edit rng)
  blocks.sort_by(block => {
    room = @room_in(block)
    match @favor {
      :roomy => -room
      :alike => seats_by_room[room]
      :neither => 0
    }
  })

  blocks
}

// The first few of the seated blocks that have room for a new center run. Between them, they have
// enough.
fn Deal.hosts_among(self, seated: [Block], edit rng: random.Rng) -> List<Block> {
  missing = @problem.missing_centers
  var hosts = seated.filter(block => @new_room_in(block) > 0)

  // A started block has its hard factors set already, so it costs nothing to take.
  if @sharing is :tight {
    hosts.sort_by(block => block.from >= @problem.completed.size)
  }

  var count = 0, room = 0
  while room < missing {
    room += @new_room_in(hosts[count])
    count += 1
  }

  // The hosts only count as one toward the blocks that the hard factors need. Few are usually best,
  // so that's the likeliest.
  most = min(min(hosts.size, missing), seated.size + 1 - @problem.blocks_needed())
  if @sharing is :loose and most > count { count = rng.between(count, rng.between(count, most)) }
  hosts[..count]
}

fn Deal.room_in(self, block: Block) -> Size {
  @is_eligible[block.from..block.to].count(mark => mark)
}

// The same, leaving out the block's completed runs.
fn Deal.new_room_in(self, block: Block) -> Size {
  @is_eligible[@problem.completed.size.clamp(block.from, block.to)..block.to].count(mark => mark)
}
