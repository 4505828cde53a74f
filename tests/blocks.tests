import doptimal { Factor, Options, Study, plan }
import random
import ./drawn { tight_study }
import ./algebra { is_close }
import ./samples { column, knobs, numbers, varieties }

const quick = Options { starts: 10 }

test "a factor is compared within each block, where the block's shift cancels" {
  design = plan(Study { factors: knobs(1, 2), runs: 6, blocks: :of_size(2) }, quick)
  expect design.runs.map(run => run.block else 0) == [1, 1, 2, 2, 3, 3]
  for pair in column(design, 0).chunks(2) { expect pair[0] == -pair[1] }

  // The intercept averages three shifts and six noises.
  expect is_close(design.precisions[0].standard_error, (1.0 / 3.0 + 1.0 / 6.0).sqrt())
  expect is_close(design.precisions[1].standard_error, (1.0 / 6.0).sqrt())
}

test "a sheet without blocks numbers none" {
  expect plan(Study { factors: knobs(1, 2), runs: 2 }, quick).runs.all(run => run.block is none)
}

fn classical_split_plot() -> Study {
  Study {
    factors: knobs(3, 2),
    effects: [:main_effects, :interactions],
    runs: 16,
    blocks: :of_size(4),
    hard_to_change: ["a"],
  }
}

test "the classical split-plot sheet is found, and its hard factor is the less precise" {
  block_variance = each(1.0, 1e9)
  design = plan(Study { ..classical_split_plot(), block_variance }, quick)
  for block in column(design, 0).chunks(4) { expect block.all(a => a == block[0]) }
  for precision in design.precisions {
    variance = if precision.effect is "intercept" | "a" {
      block_variance / 4.0 + 1.0 / 16.0
    } else {
      1.0 / 16.0
    }

    expect is_close(precision.standard_error, variance.sqrt())
  }
}

test "the search does as well at the largest block variance as at a smaller one" {
  set_time_limit(120s)
  study = Study {
    factors: knobs(4, 5),
    effects: [:main_effects, :interactions, :squares],
    runs: 21,
    blocks: :of_size(3),
    hard_to_change: ["a", "b"],
  }

  // Six coefficients are only seen between blocks, so each loses information in proportion.
  [smaller, largest] = [1e6, 1e9].map(block_variance => {
    plan(Study { ..study, block_variance }, quick).score + 6.0 * block_variance.ln()
  }) else panic("there are two")

  expect largest > smaller - 0.1
}

test "a block that's been started is finished at the setting that it really has" {
  completed = [numbers([0.9, 1.0, 1.0]), numbers([0.9, -1.0, 1.0])]
  hard = column(plan(Study { ..classical_split_plot(), completed }, quick), 0)
  expect hard[..4] == [0.9, 0.9, 0.9, 0.9]
  expect hard[4..].all(a => a.abs() == 1.0)
}

test "a block isn't finished at a forbidden setting" {
  study = Study {
    ..classical_split_plot(),
    completed: [numbers([2.0, 1.0, 1.0])],
    forbidden: [[:above("a", 1.5)]],
  }

  expect plan(study, quick) fails :block_forbidden(block: 1)
  expect plan(Study { ..study, blocks: :sizes([1, 5, 5, 5]) }, quick).runs.size == 16
}

test "completed runs that change a hard factor inside a block are refused" {
  completed = [numbers([1.0, 1.0, 1.0]), numbers([-1.0, 1.0, 1.0])]
  expect plan(Study { ..classical_split_plot(), completed }, quick) fails :changed_in_block(
    "a",
    run: 2,
  )
}

test "hard factors need enough blocks" {
  expect plan(Study {
    ..classical_split_plot(),
    blocks: each(:unblocked, :of_size(16)),
  }) fails :too_few_blocks(needed: 2)

  two_hard = Study { ..classical_split_plot(), hard_to_change: ["b", "a", "b"] }
  expect plan(Study { ..two_hard, blocks: :of_size(6) }) fails :too_few_blocks(needed: 4)
  expect plan(two_hard, quick).runs.size == 16
}

test "a misspelled hard factor is refused" {
  expect plan(Study { ..classical_split_plot(), hard_to_change: ["A"] }) fails :unknown_factor("A")
}

test "twenty varieties are compared in four blocks that are as good as fixed" {
  study = Study { factors: [varieties(20)], runs: 24, blocks: :of_size(6), block_variance: 1e9 }
  expect plan(study, quick).runs.size == 24
}

test "an effect that's only seen between blocks of a huge variance doesn't spoil the sheet" {
  study = Study { factors: knobs(11, 2), runs: 12, blocks: :of_size(6), block_variance: 1e9 }

  // With no run to spare, the best is a Hadamard matrix, less what the two blocks' shifts take.
  expect (plan(study).score - (12.0 * (12.0).ln() - 2.0 * (1.0 + 6e9).ln())).abs() < 1e-4
}

// A start that's prepared as if there were no blocks ends below -105.8 here.
test "blocks of two that are as good as fixed still get well-chosen runs" {
  set_time_limit(120s)
  study = Study {
    factors: knobs(2, 2) + [varieties(8), Factor { ..varieties(8), name: "soil" }],
    runs: 22,
    blocks: :of_size(2),
    block_variance: 1e9,
  }

  expect plan(study, Options { seed: each(1..=20) }).score > -105.0
}

// Whether a sheet can estimate the effects doesn't depend on the variance, and its worth hardly
// does once that's large. So one that's planned for a mild variance is a fair rival.
test "however large the block variance, a sheet is found, and it's about as good as a rival's" {
  set_time_limit(120s)
  block_variance = each(1e4, 1e6, 1e9)
  for seed in 0..40 {
    var rng = random.new(seed)
    var study = tight_study(edit rng)
    study.blocks = :of_size(rng.between(2, study.runs / 3 + 2))

    // If x0 met the seed in an effect, holding it might leave a seed too few of its settings.
    is_free = study.effects.all(effect => effect is :main_effects | :squares)
    if is_free and study.runs > 8 { study.hard_to_change = ["x0"] }
    options = Options { ..quick, seed, weak_spots: 0, max_scan: 0 }
    completed = plan(Study { ..study, block_variance: 10.0 }, options).runs.map(run => run.settings)
    rival = plan(Study { ..study, block_variance, completed }, options)

    // The search is luck, so it may fall short by a tenth in each coefficient's information.
    design = plan(Study { ..study, block_variance }, options)
    expect design.score > rival.score - 0.1 * F64(design.precisions.size)
  }
}
