// With a hard-to-change factor, center runs go wherever the sheet scores best.
import doptimal { Effect, Options, Refusal, Study, plan }
import random
import ./algebra { is_close }
import ./samples { center_shares, column, errors, knobs, numbers, suspect }
import ./textbook

const quick = Options { starts: 5 }

// Knob a is hard to change, so a block with a center run has it at 0 throughout.
fn one_hard_knob(count: Size, runs: Size, block_size: Size, center_runs: Size) -> Study {
  Study {
    factors: knobs(count, 3),
    runs,
    blocks: :of_size(block_size),
    hard_to_change: ["a"],
    center_runs,
  }
}

test "one block takes all four center runs, and the hard knob is run at both ends" {
  design = plan(one_hard_knob(1, 16, 4, 4))
  expect center_shares(design).sorted() == [0, 0, 0, 4]
  expect column(design, 0).has(-1.0) and column(design, 0).has(1.0)
  expect design.score.to_fixed(3) == "1.952" and errors(design)[1] == "0.674"
}

test "one block takes all four center runs when there are two easy knobs beside the hard one" {
  design = plan(one_hard_knob(3, 16, 4, 4))
  expect center_shares(design).sorted() == [0, 0, 0, 4] and design.score.to_fixed(3) == "6.921"
  expect errors(design) == ["0.584", "0.674", "0.289", "0.289"]
}

test "for a curved surface, center runs take one block or two, whichever scores more" {
  (size, runs, shares, score) = each((3, 15, "0 0 0 0 3", "7.049"), (4, 16, "0 0 2 2", "6.678"))
  study = one_hard_knob(2, runs, size, size)
  design = plan(Study { ..study, effects: [:main_effects, :interactions, :squares] })
  expect center_shares(design).sorted().map(share => "{share}").join(" ") == shares
  expect design.score.to_fixed(3) == score
}

fn in_blocks(sizes: [Size], center_runs: Size) -> Study {
  Study { ..one_hard_knob(3, sizes.sum(), 1, center_runs), blocks: :sizes(sizes) }
}

test "a block with a center run has its hard factor at the center" {
  design = plan(in_blocks([4, 4, 4, 4], 2), quick)
  expect center_shares(design).sorted() == [0, 0, 0, 2]
  for at, block in column(design, 0).chunks(4).list() {
    expect block.all(a => a.abs() == F64(Int(center_shares(design)[at] == 0)))
  }
}

test "even a single start leaves as many blocks alone as the effects need" {
  options = Options { starts: 1, seed: each(0..10) }
  curved = Study { ..in_blocks([1, 1, 1, 4, 3], 4), effects: [:main_effects, :term(["a", "a"])] }
  expect center_shares(plan(curved, options)).count(share => share == 0) >= 2

  // One block off center would do for a itself, but its pairs need a third run there.
  paired = Study { ..in_blocks([2, 2, 2, 2, 2, 2], 6), effects: [:main_effects, :interactions] }
  expect center_shares(plan(paired, options)).count(share => share == 0) >= 2
}

test "any block may take the center runs" {
  asked = in_blocks([3, 3, 3], 3)
  found = List.filled_by(20, seed => center_shares(plan(asked, Options { ..quick, seed })))
  expect Set.of(found).keys().sorted() == [[0, 0, 3], [0, 3, 0], [3, 0, 0]]
}

test "a block that was started at the center takes what the others can't" {
  asked = Study { ..in_blocks([5, 3], 3), completed: [numbers([0.0, 0.0, 0.0])] }
  expect center_shares(plan(asked, Options { starts: 1, seed: each(0..10) })) == [3, 0]
}

test "center runs that leave no block to vary a hard factor are refused" {
  expect center_shares(plan(in_blocks([4, 4], 4), quick)).sorted() == [0, 4]
  expect plan(in_blocks([4, 4], 5), quick) fails :centers_hide("a")
  expect "{Refusal.centers_hide("a")}"
    == "center runs hold their blocks' hard-to-change factors at the center, "
      + "and then no sheet was found that can tell a from the other effects"
}

test "center runs aren't blamed for an effect that no sheet could show" {
  asked = Study { ..in_blocks([4, 4, 4], 3), effects: [:main_effects, :term(["b", "b", "b"])] }
  expect plan(asked, quick) fails :cannot_estimate("b^3")
}

// With just one knob, which is hard to change, a sheet is a level for each block.
fn best_determinant(study: Study, sizes: [Size]) -> F64 {
  weights = textbook.weights_of(study)
  var best = 0.0
  for code in 0..(3).pow(sizes.size) {
    var runs = List<textbook.Settings>()
    for at, size in sizes {
      runs.grow_by(size, numbers([F64(code / (3).pow(at) % 3 - 1)]))
    }

    if runs.count(run => run == numbers([0.0])) < study.center_runs { continue }
    if algebra.determinant(textbook.information_of(study, weights, runs)) < 1e-9 { continue }
    best = max(best, textbook.determinant_of(study, weights, runs))
  }

  best
}

test "no sheet places center runs better among uneven blocks, whether it's plain or guarded" {
  set_time_limit(120s)
  var planned = 0
  for seed in 0..60 {
    var rng = random.new(seed)
    sizes = List.filled_by(rng.between(3, 6), _ => Size(rng.between(1, 5)))
    effects: List<Effect> = if rng.chance(0.3) {
      [:main_effects, :squares]
    } else {
      [:main_effects]
    }

    study = Study {
      ..one_hard_knob(1, sizes.sum(), 1, rng.between(1, sizes.sum() - 2)),
      effects,
      blocks: :sizes(sizes),
      suspected: if rng.chance(0.4) { [suspect(:squares)] } else { [] },
      least_efficiency: 0.0,
    }

    best = best_determinant(study, sizes)
    if best == 0.0 {
      expect plan(study) fails _
    } else {
      expect is_close(plan(study).score, best.ln())
      planned += 1
    }
  }

  expect planned >= 40
}
