import csv
import doptimal { Factor, Options, Setting, Study, plan }
import ./algebra { is_close }
import ./samples { column, knobs, numbers }

const quick = Options { starts: 10 }

test "half of a factorial is finished with the other half" {
  completed = [[-1.0, -1.0, 1.0], [-1.0, 1.0, -1.0], [1.0, -1.0, -1.0], [1.0, 1.0, 1.0]].map(
    run => numbers(run)
  )
  study = Study {
    factors: knobs(3, 2),
    effects: [:main_effects, :interactions],
    runs: 8,
    completed,
  }

  design = plan(study, quick)
  expect design.runs[..4].map(run => run.settings) == completed
  expect design.runs.map(run => run.is_completed)
    == [true, true, true, true, false, false, false, false]
  expect is_close(design.score, 7.0 * (8.0).ln())
}

test "a completed run counts where it was really made, but its setting isn't offered again" {
  design = plan(Study { factors: knobs(1, 2), runs: 3, completed: [numbers([5.0])] }, quick)
  expect column(design, 0) == [5.0, -1.0, -1.0]
  expect is_close(design.score, (3.0 * 27.0 - 3.0 * 3.0).ln())
}

test "a sheet that's all completed is only assessed" {
  completed = [numbers([0.0]), numbers([0.5])]
  design = plan(Study { factors: knobs(1, 2), runs: 2, completed }, quick)
  expect column(design, 0) == [0.0, 0.5]
  expect is_close(design.precisions[1].standard_error, (8.0).sqrt())
}

test "completed runs that repeat each other leave too few for the rest" {
  study = Study { factors: knobs(2, 2), runs: 4, completed: List.filled(3, numbers([1.0, 1.0])) }
  expect plan(study, quick) fails :too_few_runs(needed: 5)
  expect plan(Study { ..study, runs: 5 }, quick).runs.size == 5
}

test "no completed run is dropped to fit the sheet" {
  completed = [-1.0, 1.0, 0.0].map(value => numbers([value]))
  expect plan(Study { factors: knobs(1, 2), runs: 2, completed }) fails :too_few_runs(needed: 3)
}

test "a completed run that doesn't suit the factors is refused" {
  bad_runs: List<List<Setting>> = [
    [:number(1.0)],
    [:number(1.0), :label("x"), :label("x")],
    [:label("x"), :label("x")],
    [:number(1.0), :number(1.0)],
    [:number(1.0), :label("z")],
    [:number(F64.nan()), :label("x")],
    [:number(1e200), :label("x")],
  ]

  study = Study {
    factors: knobs(1, 2) + [Factor.labels("kind", ["x", "y"])],
    runs: 6,
    completed: [[:number(1.0), :label("y")], bad_runs[each(0..bad_runs.size)]],
  }

  expect plan(study, quick) fails :bad_completed_run(run: 2)
}

test "a completed run's label is marked in the CSV wherever a spreadsheet would see a formula" {
  labels: List<Text> = ["@lab", "'+", "-20", "a;+b"]
  completed = labels.map(label => List.filled(1, Setting.label(label)))
  design = plan(Study { factors: [Factor.labels("kind", labels)], runs: 4, completed })
  expect csv.rows(design.csv(), ',')[1..].map(row => row[1]) == ["'@lab", "''+", "-20", "a;'+b"]
}
