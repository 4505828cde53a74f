// How center runs are shared among blocks, when no factor is hard to change.
import doptimal { Options, Study, plan }
import ./samples { center_shares, column, knobs, one_knob, suspect }

const quick = Options { starts: 5 }

// One knob in three blocks of three runs.
fn in_threes(center_runs: Size, done: [F64] = []) -> Study {
  Study { ..one_knob(9, center_runs, done), blocks: :of_size(3) }
}

test "three blocks get one center run each" {
  design = plan(in_threes(3))
  expect design.score.to_fixed(3) == "2.603"
  for block in column(design, 0).chunks(3) { expect block.sorted_by(x => x) == [-1.0, 0.0, 1.0] }
}

test "with four center runs in three blocks, one block gets two" {
  design = plan(in_threes(4))
  expect center_shares(design).sorted() == [1, 1, 2] and design.score.to_fixed(3) == "2.363"
}

test "any block may get the extra center run, even a started one" {
  set_time_limit(120s)
  asked = each(in_threes(4), in_threes(4, [0.0]), in_threes(4, [1.0]))
  found = Set.of(List.filled_by(40, seed => center_shares(plan(asked, Options { ..quick, seed }))))
  expect found.keys().sorted() == [[1, 1, 2], [1, 2, 1], [2, 1, 1]]
}

test "a block that's full or done leaves its share of center runs to the others" {
  expect center_shares(plan(Study { ..in_threes(7), blocks: :sizes([1, 4, 4]) }, quick))
    == [1, 3, 3]
  expect center_shares(plan(in_threes(4, [1.0, -1.0, 1.0]), quick)) == [0, 2, 2]
  expect center_shares(plan(in_threes(6, [1.0, -1.0]), quick)).sorted() == [1, 2, 3]
}

test "completed center runs count toward their block's share" {
  expect center_shares(plan(in_threes(3, [0.0]), quick)) == [1, 1, 1]
  expect center_shares(plan(in_threes(4, [0.0, 0.0]), quick)) == [2, 1, 1]
  expect center_shares(plan(in_threes(3, [0.0, 0.0, 0.0]), quick)) == [3, 0, 0]
}

// An odd block can't balance its ends, so it has the most to spare.
test "among blocks of different sizes, the score decides which gets a center run" {
  asked = Study { ..in_threes(1), blocks: :sizes([2, 3, 4]) }
  expect center_shares(plan(asked, Options { seed: each(1..=5) })) == [0, 1, 0]
}

// Of the 4,845 ways to choose four of these blocks, only one takes all the odd ones.
test "among twenty blocks, the score decides which four get a center run" {
  set_time_limit(120s)
  sizes = List.filled_by(20, at => Size([2, 4, 3, 2, 4][at % 5]))
  design = plan(Study { ..in_threes(4), runs: 60, blocks: :sizes(sizes) })
  expect center_shares(design) == sizes.map(size => Int(size == 3))
}

test "a guarded sheet shares its center runs evenly" {
  asked = Study {
    factors: knobs(3, 3),
    runs: 12,
    blocks: :sizes([2, 4, 6]),
    center_runs: 3,
    suspected: [suspect(:interactions)],
  }

  expect center_shares(plan(asked, Options { ..quick, seed: each(1..=5) })) == [1, 1, 1]
}
