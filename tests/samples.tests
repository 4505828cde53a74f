// Pieces of studies that several tests use.
import doptimal { Design, Effect, Factor, Rule, Setting, Study, Suspicion, plan }

// Factors named a, b, c and so on, which run from -1 to 1.
pub fn knobs(count: Size, levels: Size) -> List<Factor> {
  List.filled_by(count, at => Factor.range("{Char(u8('a' + at))}", -1.0, 1.0, levels))
}

pub fn varieties(count: Size) -> Factor {
  Factor.labels("seed", List.filled_by(count, at => "no. {at}"))
}

pub fn numbers(values: [F64]) -> List<Setting> { values.map(value => Setting.number(value)) }

pub fn number_of(setting: Setting) -> F64 {
  :number(value) = setting else panic("expected a number")
  value
}

// One numeric factor's settings, down the sheet.
pub fn column(design: Design, factor: Size) -> List<F64> {
  design.runs.map(run => number_of(run.settings[factor]))
}

// How many runs have the first knob at 0, and then at each end, with the fewer first.
pub fn tally(design: Design) -> List<Int> {
  counts = [0.0, -1.0, 1.0].map(level => Int(column(design, 0).count(x => x == level)))
  counts[..1] + counts[1..].sorted()
}

// The standard errors of the required coefficients, to three decimals.
pub fn errors(design: Design) -> List<Text> {
  design.precisions.map(each => each.standard_error.to_fixed(3))
}

// The weights that add up these factors as they are.
pub fn unweighted(parts: [Factor]) -> List<(Text, F64)> { parts.map(part => (part.name, 1.0)) }

// The two rules that allow only runs whose weighted sum is the total.
pub fn fixed_total(weights: [(Text, F64)], total: F64) -> List<Rule> {
  [[:sum_above(weights, total)], [:sum_below(weights, total)]]
}

// One knob with three levels. `done` has its settings in the completed runs.
pub fn one_knob(runs: Size, center_runs: Size, done: [F64] = []) -> Study {
  Study { factors: knobs(1, 3), runs, center_runs, completed: done.map(x => numbers([x])) }
}

pub fn suspect(take effect: Effect, size: F64 = 1.0) -> Suspicion { Suspicion { effect, size } }

// Switches whose main effects are required, and whose pairs are suspected.
pub fn pairs_suspected(count: Size, runs: Size, size: F64 = 1.0) -> Study {
  Study { factors: knobs(count, 2), runs, suspected: [suspect(:interactions, size)] }
}

// The study, with the design's whole sheet as its completed runs.
pub fn as_completed(study: Study, design: Design) -> Study {
  Study { ..study, completed: design.runs.map(run => run.settings) }
}

// The number of runs in each block that have every knob at 0.
pub fn center_shares(design: Design) -> List<Int> {
  design.runs.chunks_by(run => run.block).map(runs => {
    Int(runs.count(run => run.settings.all(setting => setting == :number(0.0))))
  })
}

// Why the study is refused, or none if it isn't.
pub fn refusal_of(study: Study) -> Text? {
  _ = plan(study) catch refusal { return "{refusal}" }
  none
}
