// Searches for a run that the rules allow. There are two searches, which both backtrack: tightest
// first is here, and the steered one is in steering.stet.
part of region

// How many dead ends a draw puts up with before it first starts over.
const first_patience = 16

// A draw that's still stuck at this patience checks whether the levels can reach its totals at all.
// That costs more than most draws do.
const stuck_patience = 4 * first_patience

// Whether the point keeps the levels that `fixed` has, and has an offered one for each blank.
pub spec fn Region.completes(self, fixed: [Level], point: [Level]) -> Bool {
  point.size == fixed.size and fixed.size == @blank.size and every factor, level in fixed {
    if level == @blank[factor] { point[factor] < @offered[factor] } else { point[factor] == level }
  }
}

// Returns a random allowed run that agrees with `fixed` wherever that's set, or none if there's no
// such run. Drawing until one is allowed wouldn't do, since the allowed runs may be very rare.
pub fn Region.draw(self, fixed: Point, edit rng: random.Rng) -> Point? fails Refusal {
  require fixed.size == @blank.size
  claim if succeeds and result is some(point) { @permits(point) and @completes(fixed, point) }

  @draw_within(fixed, @max_dead_ends, edit rng)
}

// Changes the factors that are tied to this one, apart from the held ones, to make the point
// allowed. Under a limit on a sum, a few of them are moved just far enough. Otherwise they're all
// drawn again. It only looks briefly, since the search can do without any one such move.
pub fn Region.make_room(
  self,
  point: Point,
  factor: Size,
  held: [Size],
  edit rng: random.Rng,
) -> Point? {
  require point.size == @blank.size
  claim if result is some(made) {
    @permits(made) and made.size == point.size and every at, level in point {
      is_kept = level < @blank[at] and (at == factor or held.has(at))
      made[at] == level or (made[at] < @offered[at] and not is_kept)
    }
  }

  var fixed = copy point
  for other in @ties[factor] {
    invariant fixed.size == point.size and every at, level in point {
      fixed[at] == level or (fixed[at] == @blank[at] and at != factor and not held.has(at))
    }

    if not held.has(other) { fixed[other] = @blank[other] }
  }

  if @is_tied_to_limit(factor) { return @draw_steered_near(fixed, point, edit rng) }
  @draw_within(fixed, first_patience, edit rng) catch _ { none }
}

// Like `draw`, but it gives up after this many dead ends.
fn Region.draw_within(self, fixed: Point, max_dead_ends: Size, edit rng: random.Rng) -> Point? {
  proved require fixed.size == @blank.size
  claim if succeeds and result is some(point) { @permits(point) and @completes(fixed, point) }

  if not @allows(fixed) { return none }
  var point = copy fixed
  var open = @set_free_factors(edit point, edit rng)
  rng.shuffle(edit open)
  if @fill_without_backtracking(point, open, edit rng) is some(filled) { return filled }
  @fill_with_restarts(point, open, max_dead_ends, edit rng)
}

// Gives a random level to each blank factor that no rule mentions, and returns the other blank
// ones.
fn Region.set_free_factors(self, edit point: Point, edit rng: random.Rng) -> List<Size> {
  proved require @permits(point) and point.size == @blank.size
  claim @permits(point) and @are_open(point, result)
  claim every factor, level in old point {
    if level == @blank[factor] and not result.has(factor) {
      point[factor] < @offered[factor]
    } else {
      point[factor] == level
    }
  }

  var open = List<Size>()
  for factor in 0..point.size {
    // Only blank factors are listed as open, as both searches require.
    invariant every at in open { at < factor and (old point)[at] == @blank[at] }
    invariant open.all_distinct(at => at)
    invariant every at, level in old point {
      if at < factor and level == @blank[at] and not open.has(at) {
        point[at] < @offered[at]
      } else {
        point[at] == level
      }
    }

    if point[factor] != @blank[factor] { continue }
    if @rules_using[factor].is_empty() {
      spec before = point
      point[factor] = rng.below(@offered[factor])
      proof one_change(self, before, point, factor)
    } else {
      open.push(factor)
    }
  }

  open
}

// Sets the open factors, or returns none if nothing would do. An unlucky first choice can take ages
// to undo, so the searches take turns, and start over ever more patiently.
fn Region.fill_with_restarts(
  self,
  start: Point,
  open: [Size],
  max_dead_ends: Size,
  edit rng: random.Rng,
) -> Point? {
  proved require @permits(start) and @are_open(start, open)
  claim if succeeds and result is some(point) { @permits(point) and @fills(start, open, point) }

  var point = copy start, order = copy open, patience = min(first_patience, max_dead_ends)
  loop {
    invariant point == start and is_permutation(order, open)

    for search in @searches() {
      var dead_ends_left: Int = patience
      rng.shuffle(edit order)
      is_filled = match search {
        :steered => @fill_steered(edit point, order, edit dead_ends_left, edit rng)
        :tightest_first => @fill_tightest_first(edit point, order, edit dead_ends_left, edit rng)
      }

      if is_filled { return point }

      // A search that ends with patience to spare has tried everything.
      if dead_ends_left >= 0 { return none }
    }

    if patience == stuck_patience and @misses_levels(point) { return none }
    if patience == max_dead_ends { fail Refusal.too_many_dead_ends }
    patience = min(2 * patience, max_dead_ends)
  }
}

// Steering sees ahead under limits on sums, and taking the tightest factor first does under rules
// that have several conditions.
type Search = steered | tightest_first

fn Region.searches(self) -> List<Search> {
  if not @has_limits() { return [:tightest_first] }
  if @rules.all(rule => rule.size == 1) { [:steered] } else { [:steered, :tightest_first] }
}

// Whether these are factors that the point hasn't set, each listed once.
spec fn Region.are_open(self, point: [Level], open: [Size]) -> Bool {
  point.size == @blank.size
    and open.all_distinct(factor => factor)
    and every factor in open { factor < point.size and point[factor] == @blank[factor] }
}

// Whether the point is `start`, with an offered level for each of the open factors.
spec fn Region.fills(self, start: [Level], open: [Size], point: [Level]) -> Bool {
  point.size == start.size and start.size == @offered.size and every factor, level in start {
    if open.has(factor) { point[factor] < @offered[factor] } else { point[factor] == level }
  }
}

// A shortcut, which gives up at its first dead end. Most rules have none, and it's then several
// times as fast as either search.
fn Region.fill_without_backtracking(
  self,
  start: Point,
  open: [Size],
  edit rng: random.Rng,
) -> Point? {
  proved require @permits(start) and start.size == @blank.size
  proved require every factor in open { factor < start.size }
  claim if result is some(point) { @permits(point) and @fills(start, open, point) }

  var point = copy start
  for factor in open {
    levels = @possible_levels(edit point, factor)
    point[factor] = try rng.choice(levels)
  }

  point
}

// Sets the open factors by backtracking, the most restricted one first. If it returns false, the
// point is as it was.
// allow(deep-input): it goes one call deeper for each factor that a rule mentions.
fn Region.fill_tightest_first(
  self,
  edit point: Point,
  open: [Size],
  edit dead_ends_left: Int,
  edit rng: random.Rng,
) -> Bool {
  proved require @permits(point) and @are_open(point, open)
  claim if result { @permits(point) and @fills(old point, open, point) } else { point == old point }
  decreases open.size

  var choices = open.map(factor => @possible_levels(edit point, factor))
  tightest = choices.find_min_by(levels => levels.size) else return true
  var rest = copy open
  factor = rest.swap_remove(tightest)
  var levels = choices.swap_remove(tightest)
  rng.shuffle(edit levels)
  for level in levels {
    // A try that fails puts the other factors back. Without this, the proof takes a long search.
    invariant agree_apart_from(old point, point, factor)

    point[factor] = level
    if @fill_tightest_first(edit point, rest, edit dead_ends_left, edit rng) { return true }
    dead_ends_left -= 1
    if dead_ends_left < 0 { break }
  }

  point[factor] = @blank[factor]
  false
}

fn Region.possible_levels(self, edit point: Point, factor: Size) -> List<Level> {
  proved require @permits(point) and factor < point.size and point.size == @blank.size
  claim point == (old point).with_item_at(factor, @blank[factor])
  claim every level in result {
    level < @offered[factor] and @permits((old point).with_item_at(factor, level))
  }

  var levels = List<Level>()
  for level in 0..@offered[factor] {
    point[factor] = level
    proof one_change(self, old point, point, factor)
    if @still_allows(point, factor) { levels.push(level) }
  }

  point[factor] = @blank[factor]
  levels
}
