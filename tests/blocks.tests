import doptimal { Options, Study, plan }
import ./plain { is_close }
import ./samples { column, knobs }

const quick = Options { starts: 10 }

test "a factor is compared within each block, where the block's shift cancels" {
  design = plan(Study { factors: knobs(1, 2), runs: 6, blocks: :of_size(2) }, quick)
  expect design.runs.map(run => run.block else 0) == [1, 1, 2, 2, 3, 3]
  for pair in column(design, 0).chunks(2) { expect pair[0] == -pair[1] }

  // The intercept averages three shifts and six noises.
  expect is_close(design.precisions[0].standard_error, (1.0 / 3.0 + 1.0 / 6.0).sqrt())
  expect is_close(design.precisions[1].standard_error, (1.0 / 6.0).sqrt())
}

test "a sheet without blocks numbers none" {
  expect plan(Study { factors: knobs(1, 2), runs: 2 }, quick).runs.all(run => run.block is none)
}
