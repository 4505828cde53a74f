import doptimal { Factor, Options, Study, plan }
import ./algebra { is_close }
import ./samples { knobs, numbers }

const quick = Options { starts: 10 }

// Three corners of a square, so the prediction at the fourth adds two runs and subtracts one.
fn three_corners() -> Study {
  completed = [[-1.0, -1.0], [-1.0, 1.0], [1.0, -1.0]].map(run => numbers(run))
  Study { factors: knobs(2, 5), runs: 3, completed }
}

test "predictions are weakest at the corner that wasn't run" {
  max_scan = each(24, 25)
  design = plan(three_corners(), Options { ..quick, max_scan })
  expect design.weak_spots[0].settings == numbers([1.0, 1.0])
  expect is_close(design.weak_spots[0].standard_error, (3.0).sqrt())
  expect design.is_weakest_exact == (max_scan == 25)
}

test "the neighbors of a weak spot aren't listed as more of them" {
  spots = plan(three_corners(), quick).weak_spots
  expect spots.map(spot => spot.settings) == [numbers([1.0, 1.0]), numbers([-1.0, -1.0])]
}

test "a forbidden setting is no weak spot" {
  study = Study { ..three_corners(), forbidden: [[:above("a", 0.5)]] }
  expect plan(study, quick).weak_spots[0].settings == numbers([0.5, 1.0])
  expect plan(Study { ..study, forbidden: [[]] }, quick).weak_spots.is_empty()
}

test "no more weak spots are listed than were asked for" {
  weak_spots = each(0, 1, 3, 4)
  design = plan(Study { factors: knobs(3, 2), runs: 4 }, Options { ..quick, weak_spots })
  expect design.weak_spots.size == weak_spots
}

test "more combinations than an Int can count are searched, and not scanned" {
  factors = List.filled_by(70, at => Factor.range("x{at}", 0.0, 1.0, 2))
  design = plan(Study { factors, effects: [:term(["x69"])], runs: 2 }, quick)
  expect not design.is_weakest_exact and is_close(design.weak_spots[0].standard_error, 1.0)
}

test "every peak that's found is listed, if there's room" {
  // A full factorial predicts equally well at each of its corners.
  design = plan(Study { factors: knobs(3, 2), runs: 8 }, Options { starts: 50, weak_spots: 20 })
  expect design.weak_spots.size == 8
}

// With room for every climb's peak, none is dropped along the way.
test "after thousands of climbs, the weak spots are the highest of all that they found" {
  study = Study { factors: knobs(8, 2), runs: 10 }
  options = Options { starts: 700, max_scan: each(0, 256) }
  all = plan(study, Options { ..options, weak_spots: 3000 }).weak_spots
  expect all.size > 5 and plan(study, options).weak_spots == all[..5]
}
