// The number in "too few runs" is the whole of what a study needs.
import doptimal { Options, Study, plan }
import random
import ./drawn { centered_study }
import ./algebra
import ./samples { knobs, numbers, refusal_of, varieties }
import ./textbook

test "three copies of one completed run settle one coefficient, whatever size was asked for" {
  (center_runs, needed) = each((0, 9), (2, 10))
  completed = List.filled(3, numbers([1.0; 6]))
  study = Study { factors: knobs(6, 3), runs: needed, completed, center_runs }
  for runs in 0..needed {
    expect plan(Study { ..study, runs }) fails :too_few_runs(needed: needed)
  }

  expect plan(study).runs.size == needed
}

// The completed and center runs, and one more for each coefficient that they leave open.
fn runs_needed(study: Study) -> Int {
  center = textbook.center_of(study)
  missing = max(study.center_runs - study.completed.count(run => run == center), 0)
  fixed = study.completed + List.filled(missing, center)
  var independent = algebra.Grid()
  for run in fixed {
    rows = independent + [textbook.row_of(study, run)]
    if algebra.determinant(algebra.product(rows, algebra.transposed(rows))) > 1e-9 {
      independent = rows
    }
  }

  fixed.size + textbook.names_of(study).size - independent.size
}

test "every sheet that's too small is told the same number of runs, which is enough" (seed: u32) {
  set_time_limit(120s)
  var rng = random.new(seed)
  var study = Study { ..centered_study(edit rng), center_runs: rng.below(4) }
  if study.blocks is :sizes(_) { study.blocks = :of_size(2) }
  if study.completed.last() is some(run) { study.completed.grow_by(rng.below(3), copy run) }
  needed = runs_needed(study)
  for runs in 0..needed {
    expect plan(Study { ..study, runs }) fails :too_few_runs(needed: needed)
  }

  _ = plan(Study { ..study, runs: needed }, Options { starts: 1, weak_spots: 0 }) catch refusal {
    expect refusal is not :too_few_runs(_)
    return
  }
}

test "the runs needed are exact for up to 2,000 coefficients, and only a lower bound beyond" {
  set_time_limit(120s)
  (coefficients, needed) = each((2000, 2002), (2001, 2001))
  study = Study {
    factors: [varieties(coefficients)],
    runs: 3,
    completed: List.filled(3, [:label("no. 0")]),
  }

  expect plan(study) fails :too_few_runs(needed: needed)
}

test "too few runs is said before a mistake in the rules or blocks" {
  study = Study { factors: knobs(6, 3), runs: 7 }
  (mistaken, sentence) = each(
    (Study { ..study, forbidden: [[:above("zz", 0.0)]] }, `no factor is named "zz"`),
    (
      Study { ..study, blocks: :sizes([2, 2]) },
      "block sizes must be above zero, and add up to the number of runs",
    ),
    (
      Study { ..study, hard_to_change: ["a"] },
      "too few blocks: the hard-to-change factors need at least 2",
    ),
  )

  expect refusal_of(Study { ..mistaken, runs: 6 }) == "too few runs: this study needs at least 7"
  expect refusal_of(mistaken) == "{sentence}"
}
