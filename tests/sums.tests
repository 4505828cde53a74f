// A rule on a sum is kept however many digits the settings have, and a sum on its limit is allowed.
import doptimal { Design, Effect, Factor, Options, Refusal, Rule, Study, plan }
import random
import ./paper { Verdict }
import ./samples { column, fixed_total, number_of, numbers, unweighted }

// A time in milliseconds.
const t = 1_800_000_000_000.0
const duration: List<(Text, F64)> = [("stop", 1.0), ("start", -1.0)]
const backward: Rule = [:sum_above([("start", 1.0), ("stop", -1.0)], 0.0)]

fn timed(times: [F64], rule: Rule) -> Study {
  Study {
    factors: [Factor.numbers("start", times), Factor.numbers("stop", times)],
    runs: 3,
    forbidden: [rule],
  }
}

fn new_runs(design: Design) -> List<List<F64>> {
  runs = design.runs.filter(run => not run.is_completed)
  runs.map(run => run.settings.map(number_of)).sorted_by(run => (run[0], run[1]))
}

test "no run or weak spot starts after it stops, though the times have 13 digits" {
  design = plan(timed([t, t + 1.0, t + 2.0], backward))
  expect new_runs(design) == [[t, t], [t, t + 2.0], [t + 2.0, t + 2.0]]
  expect design.score.to_fixed(3) == "2.773"
  expect not design.weak_spots.is_empty()
  expect design.weak_spots.all(spot => number_of(spot.settings[0]) <= number_of(spot.settings[1]))
}

test "a completed run that started after it stopped heads the sheet, and isn't repeated" {
  done = numbers([t + 2.0, t])
  design = plan(Study { ..timed([t, t + 1.0, t + 2.0], backward), runs: 4, completed: [done] })
  expect design.runs[0].settings == done
  expect new_runs(design) == [[t, t], [t, t + 2.0], [t + 2.0, t + 2.0]]
  expect design.score.to_fixed(3) == "4.159"
}

test "a least duration that every run misses by a millisecond or more is refused" {
  study = timed([t, t + 1.0, t + 2.0], [:sum_below(duration, 3.0)])
  expect plan(study) fails :everything_forbidden
  expect "{Refusal.everything_forbidden}" == "the rules forbid every run"
}

test "a least duration is kept in seconds to three decimals, right up to its limit" {
  (first, second, third) = (1_800_000_000.0, 1_800_000_000.001, 1_800_000_000.002)
  design = plan(timed([first, second, third], [:sum_below(duration, 0.001)]))
  expect new_runs(design) == [[first, second], [first, third], [second, third]]
  expect design.score.abs() <= 0.001
}

test "0.1 and 0.2 aren't above 0.3" {
  design = plan(Study {
    factors: [Factor.numbers("a", [0.0, 0.1]), Factor.numbers("b", [0.0, 0.2])],
    effects: [:main_effects, :interactions],
    runs: 4,
    forbidden: [[:sum_above([("a", 1.0), ("b", 1.0)], 0.3)]],
  })

  expect new_runs(design) == [[0.0, 0.0], [0.0, 0.2], [0.1, 0.0], [0.1, 0.2]]
  expect design.score.to_fixed(3) == "5.545"
}

test "three thirds make 1" {
  parts = ["x", "y", "z"].map(name => Factor.range(name, 0.0, 1.0, 4))
  terms: List<List<Text>> = [["x"], ["y"], ["x", "y"], ["x", "z"], ["y", "z"], ["x", "y", "z"]]
  design = plan(Study {
    factors: parts,
    effects: terms.map(term => Effect.term(term)),
    runs: 7,
    forbidden: fixed_total(unweighted(parts), 1.0),
  })

  expect new_runs(design).has(List.filled(3, 1.0 / 3.0))
  expect design.score.to_fixed(3) == "-0.367"
}

test "a fraction that's listed lands on its limit, though it's small beside the other levels" {
  design = plan(Study {
    factors: [Factor.numbers("x", [-4.6, 1.0 / 30.0, 14.0 / 3.0, 9.3])],
    runs: 2,
    forbidden: [[:sum_above([("x", 30.0)], 1.0)]],
  })

  expect column(design, 0).sorted_by(x => x) == [-4.6, 1.0 / 30.0]
}

// The search's margin is rounded up in each of these terms, and the audit mustn't panic over that.
test "the smallest floats get a sheet" {
  study = Study {
    factors: [Factor.numbers("x", [3e-310, 1.0])],
    effects: [],
    runs: 1,
    forbidden: [[:sum_above(List.filled(3, ("x", 1.0)), 3.0 * 3e-310 - 1.5e-323)]],
  }

  expect new_runs(plan(study)) == [[3e-310]]
}

// The proofs add up a sum just as the search does, so they can't tell if that's near enough.
test "a run is planned, and is a weak spot, just when its sum is allowed on paper" {
  set_time_limit(120s)
  terms = each(1, 2, 3, 10, 100, 3000)
  var seen = Set<Verdict>()
  for seed in 0..1000 {
    var rng = random.new(seed)
    case = paper.random_case(edit rng, terms)
    _ = seen.add(case.verdict)
    design = plan(case.study, Options { starts: 1 }) catch e {
      expect e == :everything_forbidden and case.is_allowed() != true
      continue
    }

    expect case.is_allowed() != false
    expect design.runs.map(run => run.settings) == [case.run]
    expect design.weak_spots.map(spot => spot.settings) == [case.run]
  }

  expect seen.size == Verdict.all.size
}
