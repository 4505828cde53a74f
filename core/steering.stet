// The steered search, which finds an allowed run near one that isn't. A Simplex, the guide, moves
// as few settings as it can to keep the limits on sums, and then those are rounded to levels, one
// at a time. The guide only proposes and prunes. What's allowed is up to the rules themselves.
part of region

// How many dead ends a move puts up with. Trying more moves pays better than trying one for longer.
const move_patience = 8

// Returns an allowed run near the target that agrees with `fixed` wherever that's set, if a brief
// search finds one.
fn Region.draw_steered_near(
  self,
  take fixed: Point,
  target: [Level],
  edit rng: random.Rng,
) -> Point? {
  proved require fixed.size == @blank.size
  claim if result is some(made) { @permits(made) and @completes(old fixed, made) }

  if not @allows(fixed) { return none }
  var point = fixed, dead_ends_left = move_patience
  var open = List.filled_by(point.size, at => Size(at))
  open.retain(factor => point[factor] == @blank[factor])
  rng.shuffle(edit open)
  if @fill_steered_near(edit point, open, target, edit dead_ends_left) { point } else { none }
}

// Sets the open factors near the target's levels. The earlier ones in `open` are the likelier to
// move. If it returns false, the point is as it was.
fn Region.fill_steered_near(
  self,
  edit point: Point,
  open: [Size],
  target: [Level],
  edit dead_ends_left: Int,
) -> Bool {
  proved require @permits(point) and @are_open(point, open)
  claim if result { @permits(point) and @fills(old point, open, point) } else { point == old point }

  places = List.filled_by(target.size, factor => @rulers[factor].places[target[factor]])
  var guide = Simplex.new(@limits.weights, places, open)
  @fit(edit guide, point) and @steer(edit point, open, edit guide, edit dead_ends_left)
}

// The same, from a random target.
fn Region.fill_steered(
  self,
  edit point: Point,
  open: [Size],
  edit dead_ends_left: Int,
  edit rng: random.Rng,
) -> Bool {
  proved require @permits(point) and @are_open(point, open)
  claim if result { @permits(point) and @fills(old point, open, point) } else { point == old point }

  var target = copy point
  for factor in open { target[factor] = rng.below(@offered[factor]) }
  @fill_steered_near(edit point, open, target, edit dead_ends_left)
}

// Sets the open factors by backtracking. The guide has to have been fitted to the point.
// allow(deep-input): it goes one call deeper for each factor that a rule mentions.
fn Region.steer(
  self,
  edit point: Point,
  open: [Size],
  edit guide: Simplex,
  edit dead_ends_left: Int,
) -> Bool {
  proved require @permits(point) and @are_open(point, open)
  claim if result { @permits(point) and @fills(old point, open, point) } else { point == old point }
  decreases open.size

  var guess = copy point
  between = @copy_levels(guide, open, edit guess)
  if between is none and @allows(guess) {
    point = copy guess
    return true
  }

  // A gate comes first, since it decides which limits apply. Next is a factor that's between two
  // levels, while there are still others to make up for its rounding.
  var rest = copy open
  factor = rest.remove(open.find_where(each => @limits.is_gate[each]) else between else 0)
  var levels = Outward.new(@rulers[factor], guide.amount(factor))
  while dead_ends_left >= 0 {
    invariant point == old point
    invariant levels.ruler.high < @offered[factor] and levels.below <= levels.ruler.high

    (level, last) = levels.next() else break
    point[factor] = level
    proof one_change(self, old point, point, factor)
    is_fit = @fit(edit guide, point)
    if is_fit and @still_allows(point, factor) {
      if @steer(edit point, rest, edit guide, edit dead_ends_left) { return true }
      dead_ends_left -= 1
    }

    point[factor] = @blank[factor]
    if not is_fit and not @fit_between(edit guide, point, factor, level, last) {
      levels.skip_to(last)
    }
  }

  false
}

// Gives each open factor the level that the guide has it at. It stops at the first that's between
// two levels, and returns its position in `open`.
fn Region.copy_levels(self, guide: Simplex, open: [Size], edit point: Point) -> Size? {
  proved require point.size == @blank.size and every factor in open { factor < point.size }
  claim if result is some(at) { at < open.size } else { @fills(old point, open, point) }

  for at, factor in open {
    point[factor] = @rulers[factor].level_at(guide.amount(factor)) else return at
  }

  none
}

// Goes through a ruler's levels, with those nearest to a place first. `below` and `above` are the
// next on each side of it.
data Outward { ruler: read Ruler, place: F64, below: Int, above: Int }

fn Outward.new(ruler: Ruler, place: F64) -> Outward {
  above = ruler.level_from(place)
  Outward { ruler, place, below: above - 1, above }
}

// Returns the next level, and the last one on the same side.
fn Outward.next(edit self) -> (Level, Level)? {
  (has_below, has_above) = (@below >= @ruler.low, @above <= @ruler.high)
  if has_above and (not has_below or @distance(@above) <= @distance(@below)) {
    @above += 1
    return (@above - 1, @ruler.high)
  }

  if not has_below { return none }
  @below -= 1
  (@below + 1, @ruler.low)
}

fn Outward.distance(self, level: Level) -> F64 { (@ruler.places[level] - @place).abs() }

// Leaves out the rest of the side that ends at this level.
fn Outward.skip_to(edit self, last: Level) {
  if last >= @above { @above = last + 1 } else if last <= @below { @below = last - 1 }
}
