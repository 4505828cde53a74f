import /tests/algebra

fn ends(blocks: Blocks, runs: Size) -> List<Int> {
  Layout.new(blocks, runs, 1.0).blocks.map(block => Int(block.to))
}

test "blocks cover the sheet in order" {
  expect ends(:unblocked, 3) == [1, 2, 3]
  expect ends(:of_size(3), 8) == [3, 6, 8]
  expect ends(:of_size(9), 8) == [8]
  expect ends(:sizes([1, 4, 2]), 7) == [1, 5, 7]
  layout = Layout.new(:sizes([1, 3]), 4, 1.0)
  expect [0, 1, 3].map(run => layout.block_of(run)) == [0, 1, 1]
}

test "blocks that don't fit the sheet are refused" {
  blocks = each(Blocks.of_size(0), :sizes([]), :sizes([3, 2]), :sizes([3, 4]), :sizes([3, 0, 3]))
  expect ends(blocks, 6) fails :bad_block_sizes
}

test "a variance can't be negative, or so large that rounding would spoil the sheet" {
  variance = each(-1.0, F64.nan(), F64.infinity(), 1.1e9, 1e30)
  expect Layout.new(:of_size(2), 6, variance) fails :bad_block_variance
}

test "weighting and whitening both stand for the inverse of the covariance" {
  covariance: algebra.Grid = [[3.5, 2.5, 2.5], [2.5, 3.5, 2.5], [2.5, 2.5, 3.5]]
  layout = Layout.new(:of_size(3), 3, 2.5)
  var rows = algebra.identity(3)
  weighted = rows.map(row => layout.blocks[0].weighted(row, total_of(rows)))
  expect algebra.are_close(weighted, algebra.inverse(covariance))
  layout.whiten(edit rows)
  expect algebra.are_close(
    algebra.product(algebra.transposed(rows), rows),
    algebra.inverse(covariance),
  )
}
