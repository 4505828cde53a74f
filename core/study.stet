// What a user asks for, and the checked form of it that the search works on.
import math
import ./budget { Budget }
import ./factors { Axis, Factor, Point, Setting, axes_of, find_factor, has_settings, is_point_of }
import ./information { Information }
import ./layout { Blocks, Layout }
import ./matrix { Matrix }
import ./merit { Floor, Guard, Merit }
import ./model { Effect, Model }
import ./refusal { Refusal }
import ./region { Region, Rule }
import ./suspects { Suspects, Suspicion }
import ./valid

pub data Study {
  factors: List<Factor>,
  // The intercept is always estimated too.
  effects: List<Effect> = [:main_effects],
  // The size of the whole sheet, counting the completed runs.
  runs: Size,
  // No new run meets all the conditions of any of these rules.
  forbidden: List<Rule> = [],
  // Runs that are already done, each with a setting for every factor, in order.
  completed: List<List<Setting>> = [],
  blocks: Blocks = :unblocked,
  // The factors that have to stay constant within a block.
  hard_to_change: List<Text> = [],
  // The variance of the shift from block to block, over that of the noise from run to run.
  block_variance: F64 = 1.0,
  // Effects to guard against. They needn't be estimable, so they never call for more runs.
  suspected: List<Suspicion> = [],
  // The least efficiency that guarding against them may leave the required effects, from 0 to 1.
  least_efficiency: F64 = 0.8,
  // The least number of runs, completed or new, with each factor at its middle number, or the lower
  // of the middle two, or else at its first label.
  center_runs: Size = 0,
}

pub type Starts = Size where it > 0

pub data Options {
  // How many random sheets to climb from. More starts never give a worse sheet, except that a
  // better plain sheet raises the floor for a guarded one.
  starts: Starts = 200,
  // The same study and options always give the same design.
  seed: Int = 1,
  // The most weak spots to list.
  weak_spots: Size = 5,
  // With at most this many combinations of settings, each is tried in looking for the weakest.
  max_scan: Size = 100_000,
  // How long to look for one allowed run, if the rules interlock like a puzzle. A start that
  // gives up is left out.
  max_dead_ends: Size = 100_000,
}

pub type Problem {
  pub readonly axes: List<Axis>,
  // The required columns.
  pub readonly model: Model,
  // Each guarded start makes copies of the problem, and they share this, which can be large.
  pub readonly suspects: Frozen<Suspects>,
  pub readonly least_efficiency: F64,
  // Until there's a plain sheet to measure efficiency against, the search ignores the suspects.
  pub readonly floor: Floor? = none,
  pub readonly region: Region,
  pub readonly layout: Layout,
  pub readonly hard: List<Size>,
  pub readonly easy: List<Size>,
  pub readonly runs: Size,
  pub readonly completed: List<Point>,
  pub readonly center: Point,
  pub readonly center_runs: Size,
  // How many of those the new runs have to supply.
  pub readonly missing_centers: Size,
}
  claim @region.is_over(@axes)
  claim layout.end_of(@layout.blocks) == @runs and @completed.size <= @runs
  claim every factor in @hard { factor < @axes.size }
  claim every factor in @easy { factor < @axes.size and not @hard.has(factor) }
  claim every point in @completed { is_point_of(@axes, point) }
  claim @center == @axes.map(axis => axis.middle())
  claim @missing_centers == max(@center_runs - @completed.count(point => point == @center), 0)

// Whether the tables say just what the study does.
pub spec fn Problem.stands_for(self, study: Study) -> Bool {
  factors.stand_for(@axes, study.factors)
    and @region.means(@axes, study.forbidden)
    and model.have_coefficients(study.factors, study.effects, @model.columns.size)
    and @runs == study.runs
    and @center_runs == study.center_runs
    and @layout.is_split_as(study.blocks)
    and @completed.size == study.completed.size
    and (every at, point in @completed { has_settings(@axes, point, study.completed[at]) })
    and (every at, factor in study.factors {
      @hard.has(at) == study.hard_to_change.has(factor.name)
    })
    and @has_sound_blocks(study)
}

// Hard factors have blocks, and no completed run changes one inside its block.
spec fn Problem.has_sound_blocks(self, study: Study) -> Bool {
  (@hard.is_empty() or study.blocks is not :unblocked) and every block in @layout.blocks {
    every run in block.from..min(block.to, study.completed.size) {
      every factor in @hard {
        study.completed[run].get(factor) == study.completed[block.from].get(factor)
      }
    }
  }
}

// A study with several mistakes is refused for the first that's found, so users see the order of
// these steps.
pub fn Problem.new(study: Study, options: Options) -> Problem {
  claim if succeeds {
    max(result.model.columns.size, study.completed.size) <= study.runs
  }

  claim if succeeds { result.stands_for(study) and result.floor is none }
  claim if succeeds {
    identical(result.least_efficiency, study.least_efficiency) and study.least_efficiency <= 1.0
  }

  var axes = axes_of(study.factors)
  terms = model.terms_of(axes, study.effects)
  sizes = suspects.sizes_of(axes, terms, study.suspected)
  if not (0.0 <= study.least_efficiency <= 1.0) { fail Refusal.bad_least_efficiency }
  completed = admit_completed(edit axes, study)
  (hard, easy) = hard_and_easy(axes, study.hard_to_change)
  center = axes.map(axis => axis.middle())

  budget = Budget { runs: study.runs, completed, center, center_runs: study.center_runs }
  budget.check_roughly(model.column_count(axes, terms))
  (required, suspected) = (Model.new(axes, terms), Suspects.new(axes, terms, sizes))
  check_no_overflow(suspected.whole_model, completed)
  budget.check_exactly(required)
  suspected.whole_model.check_names()

  // "Too few runs" comes before any fault in the rules or blocks, so those are only read from here.
  region = Region.new(axes, study.forbidden, options.max_dead_ends)
  layout = Layout.new(study.blocks, study.runs, study.block_variance)
  problem = Problem {
    model: required,
    suspects: Frozen.of(suspected),
    least_efficiency: study.least_efficiency,
    region,
    layout,
    missing_centers: budget.missing_centers(),
    hard,
    easy,
    axes,
    runs: study.runs,
    completed,
    center,
    center_runs: study.center_runs,
  }

  problem.check_blocks(study)
  problem
}

// The same sheets are valid as before, and only their scores differ.
pub fn Problem.with_block_variance(self, variance: F64) -> Problem {
  claim valid.have_same_sheets(result, self)

  Problem { ..self, layout: @layout.with_variance(variance) }
}

pub fn Problem.without_center_runs(self) -> Problem {
  Problem { ..self, center_runs: 0, missing_centers: 0 }
}

// The same sheets are valid here too, but they're scored with the suspected effects counted.
pub fn Problem.guarded(self, plain: [Point]) -> Problem {
  claim if succeeds { valid.have_same_sheets(result, self) }
  claim if succeeds {
    result.floor is some(floor)
      and @information(plain) returns fresh
      and identical(floor.plain_score, fresh.score)
      and floor.width == @model.columns.size
      and identical(floor.least_efficiency, @least_efficiency)
  }

  floor = Floor {
    plain_score: @information(plain).score,
    width: @model.columns.size,
    least_efficiency: @least_efficiency,
  }

  Problem { ..self, floor }
}

// The same guarded problem, except that a sheet may fall short of its floor at this price.
pub fn Problem.with_price(self, price: F64) -> Problem {
  claim valid.have_same_sheets(result, self)

  floor = @floor else panic("only a guarded problem has a price")
  Problem { ..self, floor: Floor { ..floor, price } }
}

// The columns that the search scores.
pub inline fn Problem.scored(self) -> read Model {
  if @floor is none { @model } else { @suspects.whole_model }
}

// Gives the axes any settings that only completed runs have, and returns those runs as points.
fn admit_completed(edit axes: [Axis], study: Study) -> List<Point> {
  proved require factors.stand_for(axes, study.factors)
  claim if succeeds {
    factors.stand_for(axes, study.factors)
      and result.size == study.completed.size
      and every run, point in result { has_settings(axes, point, study.completed[run]) }
  }

  var completed = List<Point>()
  for at, settings in study.completed {
    completed.push(admit_run(edit axes, settings) else fail Refusal.bad_completed_run(run: at + 1))
  }

  completed
}

fn admit_run(edit axes: [Axis], settings: [Setting]) -> Point? {
  claim every factor, axis in axes { axis.extends((old axes)[factor]) }
  claim if result is some(point) { has_settings(axes, point, settings) }

  if settings.size != axes.size { return none }
  var point = Point()
  for factor, setting in settings { point.push(try axes[factor].admit(setting)) }

  point
}

// Returns the factors that are hard to change, and then the rest.
fn hard_and_easy(axes: [Axis], hard_to_change: [Text]) -> (List<Size>, List<Size>) {
  for name in hard_to_change { _ = find_factor(axes, name) }
  all = List.filled_by(axes.size, factor => Size(factor))
  hard = all.filter(factor => hard_to_change.has(axes[factor].name))
  easy = all.filter(factor => not hard.has(factor))
  (hard, easy)
}

// A column that's constant within each block can only be estimated by comparing blocks.
pub fn Problem.blocks_needed(self) -> Size {
  @model.columns.count(column => column.uses_only(@hard))
}

fn Problem.check_blocks(self, study: Study) {
  claim if succeeds { @has_sound_blocks(study) }

  if @hard.is_empty() { return }
  needed = @blocks_needed()
  if study.blocks is :unblocked or @layout.blocks.size < needed {
    fail Refusal.too_few_blocks(needed: needed)
  }

  for run, settings in study.completed {
    first = study.completed[@layout.blocks[@layout.block_of(run)].from]
    if @hard.first_where(factor => settings[factor] != first[factor]) is some(factor) {
      fail Refusal.changed_in_block(@axes[factor].name, run: run + 1)
    }
  }
}

// Refuses a completed run that's so far out of range that its row overflows.
fn check_no_overflow(whole: Model, completed: [Point]) {
  for at, point in completed {
    row = whole.row_at(point)
    if not math.dot(row, row).is_finite() { fail Refusal.bad_completed_run(run: at + 1) }
  }
}

// Works out a sheet's information for the required effects afresh.
pub fn Problem.information(self, points: [Point], ridge: F64 = 0.0) -> Information {
  Information.of(@whitened(@model, points), @model.columns.size, ridge)
}

// The same, for the required and suspected effects together.
pub fn Problem.whole_information(self, points: [Point], ridge: F64 = 0.0) -> Information {
  Information.with_prior(@suspects.prior, @whitened(@suspects.whole_model, points), ridge)
}

// Works out afresh what the search makes of a sheet.
pub fn Problem.merit(self, points: [Point], ridge: F64 = 0.0) -> Merit {
  claim if succeeds and @floor is none {
    @information(points, ridge) returns fresh and identical(result.information, fresh)
  }

  required = @information(points, ridge)
  floor = @floor else return Merit { information: required }
  Merit { information: @whole_information(points, ridge), guard: Guard { required, floor } }
}

// Returns the sheet's rows, scaled so that their cross products count the blocks' shifts.
pub fn Problem.whitened(self, columns: Model, points: [Point]) -> Matrix {
  var rows = columns.rows_at(points)
  @layout.whiten(edit rows)
  rows
}
