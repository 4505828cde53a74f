// Puts a finished sheet in a random order. The search's own order won't do, since rounding favors
// some orders over others, and a block's first run is drawn and moved differently from the rest.
part of exchange

// Shuffles the new runs inside each block, and the new blocks among those of the same size. That
// leaves the information as it was, but for rounding.
fn in_random_order(problem: Problem, points: [Point], edit rng: random.Rng) -> List<Point> {
  done = problem.completed.size
  var sheet = copy points
  var blocks_by_size = Map<Int, List<Block>>()
  for block in problem.layout.blocks {
    if block.to <= done { continue }
    rng.shuffle(edit sheet[max(block.from, done)..block.to])
    if block.from < done { continue }

    // Each block trades places with a random one of its size so far, which may be itself.
    edit peers = blocks_by_size.get_or_insert(block.to - block.from, [])
    peers.push(block)
    swap_blocks(edit sheet, block, peers[rng.below(peers.size)])
  }

  sheet
}

fn swap_blocks(edit points: [Point], one: Block, other: Block) {
  for at in 0..one.to - one.from { points.swap(one.from + at, other.from + at) }
}
