// The number in "too few runs" is the whole of what a study needs.
import doptimal { Study, plan }
import ./samples { knobs, numbers }

test "three copies of one completed run settle one coefficient, whatever size was asked for" {
  (center_runs, needed) = each((0, 9), (2, 10))
  completed = List.filled(3, numbers([1.0; 6]))
  study = Study { factors: knobs(6, 3), runs: needed, completed, center_runs }
  for runs in 0..needed {
    expect plan(Study { ..study, runs }) fails :too_few_runs(needed: needed)
  }

  expect plan(study).runs.size == needed
}
