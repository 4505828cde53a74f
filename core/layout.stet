// How a sheet is split into blocks, and what that does to its information.
//
// Each block adds a random shift to all of its runs. In units of a run's own noise, a block's
// covariance is V = I + variance * 11', and a sheet's information is the sum of X' V^-1 X.
import ./matrix { Matrix, add_scaled }
import ./refusal { Refusal }

// Blocks are consecutive, and cover the whole sheet, completed runs included.
pub type Blocks =
  | unblocked
  | of_size(Size)  // The last block is smaller if the runs don't divide evenly.
  | sizes(List<Size>)

// Whether a run is in a block, by the study's own words. Both are counted from 0.
pub spec fn is_in_block(blocks: Blocks, index: Int, run: Int) -> Bool {
  match blocks {
    :unblocked => run == index
    :of_size(size) => index * size <= run < (index + 1) * size
    :sizes(sizes) =>
      0 <= index < sizes.size and sizes[..index].sum() <= run < sizes[..index + 1].sum()
  }
}

// Blocks are as good as fixed effects by here. From about 1e12, rounding swamps what a comparison
// between blocks is worth.
const max_block_variance = 1e9

// The runs from..to. V^-1 is I - pooling * 11'.
pub data Block { from: Size, to: Size, pooling: F64 } where from < to

pub type Layout { pub readonly blocks: List<Block>, pub readonly variance: F64 }
  claim are_consecutive(@blocks)

pub spec fn are_consecutive(blocks: [Block]) -> Bool {
  every at, block in blocks {
    block.from == end_of(blocks[..at])
      and every earlier in 0..at { blocks[earlier].to <= block.from }
  }
}

pub spec fn end_of(blocks: [Block]) -> Int {
  if blocks.size == 0 { 0 } else { blocks[blocks.size - 1].to }
}

pub spec fn Layout.has(self, block: Block) -> Bool {
  any own in @blocks { own.from == block.from and own.to == block.to }
}

pub spec fn Layout.is_split_as(self, asked: Blocks) -> Bool {
  every index, block in @blocks {
    every run in block.from..block.to { is_in_block(asked, index, run) }
  }
}

// Without blocks, each run is treated as a block of its own that adds no shift.
pub fn Layout.new(asked: Blocks, runs: Size, block_variance: F64) -> Layout {
  claim if succeeds { end_of(result.blocks) == runs and result.is_split_as(asked) }

  if not (0.0 <= block_variance <= max_block_variance) { fail Refusal.bad_block_variance }
  variance = if asked is :unblocked { 0.0 } else { block_variance }
  var blocks = List<Block>(), from = 0
  sizes = sizes_of(asked, runs)
  for at, size in sizes {
    invariant from == end_of(blocks) and from == sizes[..at].sum()
    invariant if asked is :of_size(full) { from == min(at * full, runs) }

    if size == 0 or size > runs - from { fail Refusal.bad_block_sizes }
    blocks.push(Block { from, to: from + size, pooling: pooling_of(size, variance) })
    from += size
  }

  if from != runs { fail Refusal.bad_block_sizes }
  Layout { blocks, variance }
}

// The same blocks, with another variance between them.
pub fn Layout.with_variance(self, variance: F64) -> Layout {
  claim result.blocks.size == @blocks.size and every at, block in @blocks {
    result.blocks[at].from == block.from and result.blocks[at].to == block.to
  }

  Layout {
    blocks: @blocks.map(block => Block {
      ..block,
      pooling: pooling_of(block.to - block.from, variance),
    }),
    variance,
  }
}

fn pooling_of(size: Int, variance: F64) -> F64 { variance / (1.0 + variance * F64(size)) }

fn sizes_of(blocks: Blocks, runs: Size) -> List<Size> {
  match blocks {
    :unblocked => List.filled(runs, Size(1))
    :of_size(0) => fail Refusal.bad_block_sizes
    :of_size(size) => List.filled_by(runs.ceil_div(size), at => Size(min(size, runs - at * size)))
    :sizes(sizes) => sizes
  }
}

pub fn Layout.block_of(self, run: Size) -> Size {
  claim if run < end_of(@blocks) {
    result < @blocks.size and @blocks[result].from <= run < @blocks[result].to
  }

  @blocks.partition_point(block => block.to <= run)
}

pub fn total_of(rows: [List<F64>]) -> List<F64> {
  var total = List.filled(rows[0].size, 0.0)
  for row in rows { add_scaled(edit total, 1.0, row) }
  total
}

// Turns a run's row of X into its row of V^-1 X, given the total of its block's rows.
pub fn Block.weighted(self, row: [F64], total: [F64]) -> List<F64> {
  var weighted = copy row
  add_scaled(edit weighted, -@pooling, total)
  weighted
}

// Multiplies the rows by the square root of V^-1, so that their cross products are X' V^-1 X.
pub fn Layout.whiten(self, edit rows: Matrix) {
  if @variance == 0.0 { return }
  for block in @blocks {
    size = F64(block.to - block.from)
    share = (1.0 - 1.0 / (1.0 + @variance * size).sqrt()) / size
    total = total_of(rows[block.from..block.to])
    for run in block.from..block.to { add_scaled(edit rows[run], -share, total) }
  }
}
