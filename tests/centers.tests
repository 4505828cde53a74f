// Studies that ask for center runs.
import doptimal { Design, Factor, Options, Refusal, Setting, Study, plan }
import ./samples { column, errors, knobs, numbers, one_knob, suspect, tally }

const quick = Options { starts: 5 }

fn is_center(settings: [Setting]) -> Bool { settings.all(setting => setting == :number(0.0)) }
fn score(design: Design) -> Text { design.score.to_fixed(3) }

fn six_knobs(runs: Size, center_runs: Size) -> Study {
  Study { factors: knobs(6, 3), runs, center_runs }
}

test "six knobs in 18 runs get two new center runs, which every figure counts" {
  design = plan(six_knobs(18, 2))
  centers = design.runs.filter(run => is_center(run.settings))
  expect centers.map(run => run.is_completed) == [false, false] and score(design) == "19.526"
  expect errors(design) == ["0.236", "0.250", "0.250", "0.250", "0.250", "0.250", "0.250"]
}

test "over 100 seeds, each place on the sheet holds a center run" {
  set_time_limit(120s)
  var places = Set<Int>()
  for seed in 1..=100 {
    for at, run in plan(six_knobs(18, 2), Options { seed }).runs {
      if is_center(run.settings) { _ = places.add(at) }
    }
  }

  expect places.size == 18
}

test "the center is the middle number by size, or the lower of two, and the first label" {
  factors = [
    Factor.numbers("minutes", [40.0, 10.0, 20.0]),
    Factor.numbers("dose", [1.0, 2.0, 4.0, 8.0]),
    Factor.labels("resin", ["epoxy", "acrylic"]),
  ]

  design = plan(Study { factors, runs: 6, center_runs: 2 })
  center = numbers([20.0, 2.0]) + [Setting.label("epoxy")]
  expect design.runs.count(run => run.settings == center) == 2 and score(design) == "6.462"
}

test "a two-level knob's center is its lower level" {
  switch = Factor.numbers("a", [1.0, -1.0])
  design = plan(Study { factors: [switch], runs: 6, center_runs: 5 })
  expect column(design, 0).count(x => x == -1.0) == 5
}

test "a range that runs downward has the same center and sheet as one that runs upward" {
  study = Study { factors: [Factor.range("heat", 200.0, 150.0, 3)], runs: 3, center_runs: 1 }
  design = plan(study)
  expect column(design, 0).sorted_by(heat => heat) == [150.0, 175.0, 200.0]
  expect score(design) == "1.792" and errors(design) == ["0.577", "0.707"]
  upward = Study { ..study, factors: [Factor.range("heat", 150.0, 200.0, 3)] }
  expect "{design}" == "{plan(upward)}"
}

test "a completed run's setting doesn't move the center" {
  design = plan(one_knob(6, 2, [5.0, 6.0, 7.0]), quick)
  expect column(design, 0).count(x => x == 0.0) == 2
}

test "center runs settle one coefficient between them" {
  expect score(plan(six_knobs(9, 3))) == "11.249"
  expect plan(six_knobs(each(0, 2, 6, 7, 8), 3)) fails :too_few_runs(needed: 9)
  expect plan(six_knobs(18, 1_000_000_000_000)) fails :too_few_runs(needed: 1_000_000_000_006)
  expect plan(Study { ..six_knobs(3, 3), effects: [] }).runs.all(run => is_center(run.settings))
}

test "a completed center run counts as one" {
  design = plan(one_knob(6, 2, [0.0, 1.0]))
  expect column(design, 0)[2..].sorted_by(x => x) == [-1.0, -1.0, 0.0, 1.0]
  expect score(design) == "3.178"
  expect plan(one_knob(6, 2, [-0.0, 1.0])).score == design.score
  expect column(plan(one_knob(6, 2, [1e-300, 1.0])), 0).count(x => x == 0.0) == 2
}

test "no center run is added once enough are completed" {
  design = plan(one_knob(6, 2, [0.0, 0.0, 0.0]))
  expect not column(design, 0)[3..].has(0.0) and score(design) == "2.833"
}

test "center runs need room beside the completed runs" {
  done: List<F64> = [-1.0, 1.0, -1.0, 1.0, 1.0]
  expect plan(one_knob(each(4, 5, 6), 2, done)) fails :too_few_runs(needed: 7)
  expect column(plan(one_knob(7, 2, done)), 0)[5..] == [0.0, 0.0]

  // These two settle the intercept already, so a center run settles nothing more.
  opposite = [numbers([1.0, 1.0]), numbers([-1.0, -1.0])]
  asked = Study { factors: knobs(2, 3), runs: 3, center_runs: 1, completed: opposite }
  expect plan(asked) fails :too_few_runs(needed: 4)
  expect plan(Study { ..asked, runs: 4 }).runs.size == 4
}

test "efficiency is measured against a plain sheet that has the center runs" {
  asked = Study { ..one_knob(10, 2), suspected: [suspect(:squares)] }
  strict = plan(Study { ..asked, least_efficiency: 1.0 })
  expect tally(strict) == [2, 4, 4] and score(strict) == "5.338"
  expect strict.efficiency.to_fixed(3) == "1.000"
  expect strict.suspects[0].standard_error?.to_fixed(3) == "0.791"

  design = plan(asked)
  expect tally(design)[0] == 3 and score(design) == "5.361"
  expect design.efficiency.to_fixed(3) == "0.929"
}

test "a center run that the sheet would have anyway costs nothing" {
  design = plan(Study { ..one_knob(9, each(0, 1)), effects: [:main_effects, :squares] })
  expect tally(design) == [3, 3, 3] and score(design) == "4.682"
}

test "a center run prints like any other new run" {
  design = plan(one_knob(3, 2, [1.0]))
  expect design.csv() == "run,a,status\n1,1,done\n2,0,new\n3,0,new\n"
}

test "a forbidden center run is refused, unless enough are completed" {
  asked = Study { ..one_knob(6, 2, [0.0]), forbidden: [[:equals("a", :number(0.0))]] }
  expect plan(asked) fails :center_forbidden
  expect "{Refusal.center_forbidden}" == "the rules forbid a center run"
  expect tally(plan(Study { ..asked, center_runs: 1 })) == [1, 2, 3]
}

test "a block that was started off center takes no center run" {
  asked = Study { ..one_knob(6, 3, [1.0]), blocks: :of_size(3), hard_to_change: ["a"] }
  expect column(plan(asked), 0) == [1.0, 1.0, 1.0, 0.0, 0.0, 0.0]
  expect plan(Study { ..asked, center_runs: 4 }) fails :block_off_center(block: 1)
  expect "{Refusal.block_off_center(block: 1)}"
    == "too little room for the center runs: block 1 holds a hard-to-change factor off center"
}

fn sheet_of(study: Study, options: Options = quick) -> Text {
  plan(study, options).runs.map(run => run.settings.map(each => each.text()).join(",")).join(" ")
}

// These were recorded before center runs could be asked for.
test "a study that asks for no center runs gets its recorded sheet" {
  curved = Study { factors: knobs(2, 3), effects: [:main_effects, :squares], runs: 8 }
  expect sheet_of(curved) == "1,-1 0,1 -1,1 0,0 -1,0 -1,-1 1,1 1,0"
  split = Study {
    ..curved,
    blocks: :of_size(2),
    hard_to_change: ["a"],
    completed: [numbers([0.0, 0.0])],
    forbidden: [[:above("a", 0.0), :above("b", 0.0)]],
  }

  expect sheet_of(split) == "0,0 0,-1 -1,1 -1,0 1,-1 1,0 0,1 0,-1"
  wary = Study { ..split, effects: [:main_effects], suspected: [suspect(:squares)] }
  expect sheet_of(wary) == "0,0 0,1 -1,1 -1,-1 1,-1 1,0 -1,1 -1,-1"
}

// These were recorded while evenness still counted with hard factors, and every sheet was kept.
test "a study with center runs and no hard factor gets its recorded sheet" {
  study = Study { factors: knobs(2, 3), runs: 9, blocks: :sizes([2, 3, 4]), center_runs: 4 }
  options = Options { starts: 20 }
  expect sheet_of(study, options) == "0,0 0,0 1,1 -1,-1 0,0 1,-1 0,0 1,-1 -1,1"
  wary = Study { ..study, suspected: [suspect(:squares)] }
  expect sheet_of(wary, options) == "0,1 0,0 1,1 -1,-1 0,0 -1,1 0,0 0,0 1,-1"
}
