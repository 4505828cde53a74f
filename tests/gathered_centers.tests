// With a hard-to-change factor, center runs go wherever the sheet scores best.
import doptimal { Design, Study, plan }
import ./samples { center_shares, column, knobs }

// Knob a is hard to change, so a block with a center run has it at 0 throughout.
fn split_plot(count: Size, runs: Size, block_size: Size, center_runs: Size) -> Study {
  Study {
    factors: knobs(count, 3),
    runs,
    blocks: :of_size(block_size),
    hard_to_change: ["a"],
    center_runs,
  }
}

fn errors(design: Design) -> List<Text> {
  design.precisions.map(each => each.standard_error.to_fixed(3))
}

test "one block takes all four center runs, and the hard knob is run at both ends" {
  design = plan(split_plot(1, 16, 4, 4))
  expect center_shares(design).sorted() == [0, 0, 0, 4]
  expect column(design, 0).has(-1.0) and column(design, 0).has(1.0)
  expect design.score.to_fixed(3) == "1.952" and errors(design)[1] == "0.674"
}

test "so it does with two easy knobs as well" {
  design = plan(split_plot(3, 16, 4, 4))
  expect center_shares(design).sorted() == [0, 0, 0, 4] and design.score.to_fixed(3) == "6.921"
  expect errors(design) == ["0.584", "0.674", "0.289", "0.289"]
}

test "for a curved surface, they take one block or two, whichever scores more" {
  (size, runs, shares, score) = each((3, 15, "0 0 0 0 3", "7.049"), (4, 16, "0 0 2 2", "6.678"))
  study = split_plot(2, runs, size, size)
  design = plan(Study { ..study, effects: [:main_effects, :interactions, :squares] })
  expect center_shares(design).sorted().map(share => "{share}").join(" ") == shares
  expect design.score.to_fixed(3) == score
}
