// Puts a finished sheet in a random order. The search's own order won't do, since rounding favors
// some orders over others, and a block's first run is drawn and moved differently from the rest.
import random
import ./chance
import ./exchange { Sheet, put_block }
import ./factors { Point }
import ./layout { Block }
import ./study { Problem }
import ./valid { is_new_block, is_new_run, is_valid_sheet }

// Returns the sheet in a random order, with its merit worked out afresh.
pub fn reordered(problem: Problem, take best: Sheet, seed: Int) -> Sheet {
  proved require is_valid_sheet(problem, best.points) and best.is_fresh(problem, 0.0)
  claim is_valid_sheet(problem, result.points) and result.is_fresh(problem, 0.0)

  var rng = chance.stream(seed, :run_order)
  points = in_random_order(problem, best.points, edit rng)

  // A sheet that only just counts as estimable, or as efficient enough, may not in another order.
  sheet = Sheet.new(problem, points) catch _ { return best }
  if sheet.merit.falls_short() { best } else { sheet }
}

// Shuffles the new runs inside each block, and the new blocks among those of the same size. That
// leaves the information as it was, but for rounding.
fn in_random_order(problem: Problem, points: [Point], edit rng: random.Rng) -> List<Point> {
  proved require is_valid_sheet(problem, points)
  claim is_valid_sheet(problem, result)

  var sheet = copy points
  var blocks_by_size = Map<Int, List<Block>>()
  for block in problem.layout.blocks {
    invariant every size, peers in blocks_by_size {
      every peer in peers { is_new_block(problem, peer) and peer.to - peer.from == size }
    }

    if block.to <= problem.completed.size { continue }
    shuffle_runs(edit sheet, problem, block, edit rng)
    if block.from < problem.completed.size { continue }

    // Each block trades places with a random one of its size so far, which may be itself.
    edit peers = blocks_by_size.get_or_insert(block.to - block.from, [])
    peers.push(block)
    swap_blocks(edit sheet, problem, block, peers[rng.below(peers.size)])
  }

  sheet
}

fn shuffle_runs(edit points: [Point], problem: Problem, block: Block, edit rng: random.Rng) {
  proved require is_valid_sheet(problem, points) and is_new_run(problem, block, block.to - 1)
  claim is_valid_sheet(problem, points)

  from = max(block.from, problem.completed.size)
  rng.shuffle(edit points[from..block.to])
}

fn swap_blocks(edit points: [Point], problem: Problem, one: Block, other: Block) {
  proved require is_valid_sheet(problem, points) and one.to - one.from == other.to - other.from
  proved require is_new_block(problem, one) and is_new_block(problem, other)
  claim is_valid_sheet(problem, points)

  (first, second) = (copy points[one.from..one.to], copy points[other.from..other.to])
  put_block(edit points, problem, one, second)
  put_block(edit points, problem, other, first)
}
