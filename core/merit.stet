// What the search raises. For the plain sheet, that's just the information's score. A guarded one
// counts the suspected effects too, and pays for any shortfall from the least efficiency.
import ./information { Information, Leverage, Shift, Update }

// The least efficiency, and what it's measured against.
pub data Floor {
  // The plain sheet's score for the required columns, of which there are `width`.
  plain_score: F64,
  width: Size,
  least_efficiency: F64,
  // What a shortfall of 1 would take off the score, for each required column. If it's infinite, no
  // gain makes up for falling short.
  price: F64 = F64.infinity(),
}

// Here and below, scores are for the required columns.
pub fn efficiency_of(score: F64, plain_score: F64, width: Size) -> F64 {
  ((score - plain_score) / F64(width)).exp()
}

pub fn Floor.efficiency(self, score: F64) -> F64 { efficiency_of(score, @plain_score, @width) }

pub fn Floor.allows(self, efficiency: F64) -> Bool { efficiency >= @lowest() }

fn Floor.lowest(self) -> F64 { @least_efficiency - 1e-9 }

fn Floor.charge(self, score: F64) -> F64 {
  efficiency = @efficiency(score)
  if @allows(efficiency) { 0.0 } else { @price * F64(@width) * (@lowest() - efficiency) }
}

// The required columns come first, so their information follows the start of each row.
pub data Guard { required: Information, floor: Floor }

// What the change in the charge multiplies an exchange's ratio by, given its ratio for the required
// columns.
fn Guard.discount(self, ratio: F64) -> F64 {
  (@floor.charge(@required.score) - @floor.charge(@required.score + ratio.ln())).exp()
}

pub data Merit { information: Information, guard: Guard? = none }

pub fn Merit.score(self) -> F64 {
  guard = @guard else return @information.score
  @information.score - guard.floor.charge(guard.required.score)
}

pub fn Merit.falls_short(self) -> Bool {
  @guard is some(guard) and not guard.floor.allows(guard.floor.efficiency(guard.required.score))
}

// The rest does what Information's methods of the same names do, for both informations at once.

pub type Leverages { whole: Leverage, required: Leverage? }

pub fn Merit.leverage(self, row: [F64]) -> Leverages {
  Leverages {
    whole: @information.leverage(row),
    required: @guard.map(guard => guard.required.leverage(row[..guard.floor.width])),
  }
}

// This is called for every level that's tried, so it's inline to spare a plain search the call.
pub inline fn Merit.ratio_for_shift(self, leverages: Leverages, weight: F64, shift: Shift) -> F64 {
  ratio = @information.ratio_for_shift(leverages.whole, weight, shift)
  guard = @guard else return ratio
  ratio * guard.discount_for_shift(leverages, weight, shift)
}

fn Guard.discount_for_shift(self, leverages: Leverages, weight: F64, shift: Shift) -> F64 {
  leverage = leverages.required else panic("a guarded row has both leverages")
  @discount(@required.ratio_for_shift(leverage, weight, shift.within(@floor.width)))
}

pub fn Merit.apply_shift(edit self, edit leverages: Leverages, weight: F64, shift: Shift) {
  @information.apply_shift(edit leverages.whole, weight, shift)
  edit guard = @guard else return
  edit leverage = leverages.required else panic("a guarded row has both leverages")
  guard.required.apply_shift(edit leverage, weight, shift.within(guard.floor.width))
}

pub fn Merit.ratio_for(self, take update: Update) -> F64 {
  guard = @guard else return @information.ratio_for(update)
  discount = guard.discount(guard.required.ratio_for(update.within(guard.floor.width)))
  @information.ratio_for(update) * discount
}

pub fn Merit.apply(edit self, take update: Update) {
  if edit @guard is some(guard) { guard.required.apply(update.within(guard.floor.width)) }
  @information.apply(update)
}
