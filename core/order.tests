import /tests/samples { knobs }
import ./study { Options, Study }

test "shuffling reaches every order that keeps the blocks and the completed runs, and no other" {
  asked = Study {
    factors: knobs(1, 2),
    runs: 9,
    completed: [[:number(1.0)]],
    blocks: :sizes([3, 2, 1, 2, 1]),
  }

  problem = Problem.new(asked, Options {})
  points = List.filled_by(9, at => List.filled(1, Size(at)))
  var rng = random.new(1), orders = Set<List<Size>>()
  for _ in 0..1000 {
    order = in_random_order(problem, points, edit rng).map(point => point[0])
    expect order[0] == 0 and order[1..3].sorted() == [1, 2]
    expect [order[3..5].sorted(), order[6..8].sorted()].sorted() == [[3, 4], [6, 7]]
    expect [order[5], order[8]].sorted() == [5, 8]
    _ = orders.add(order)
  }

  // Three pairs of runs and two pairs of blocks can each come either way round.
  expect orders.size == 32
}
