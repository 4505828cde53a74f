// Plans small studies that mix every feature, and checks each answer against the textbook.
import doptimal { Design, Options, Study, plan }
import random
import ./drawn { centered_study, random_sheet, random_study, suspicious_study, tiny_study }
import ./algebra { Grid, is_close }
import ./samples { as_completed, knobs }
import ./textbook { Settings }

fn expect_rules_kept(study: Study, design: Design) {
  runs = design.runs.map(run => run.settings)
  expect design.factors == study.factors.map(factor => factor.name)
  expect design.runs.size == study.runs
  expect runs.count(run => run == textbook.center_of(study)) >= study.center_runs
  expect design.runs.map(run => run.block) == textbook.blocks_of(study)
  for at, run in design.runs {
    expect run.is_completed == (at < study.completed.size)
    if run.is_completed {
      expect run.settings == study.completed[at]
    } else {
      expect textbook.next_runs(study, runs[..at]).has(run.settings)
    }
  }
}

fn expect_true_figures(study: Study, design: Design) {
  runs = design.runs.map(run => run.settings)
  weights = textbook.weights_of(study)
  inverse = algebra.inverse(textbook.information_of(study, weights, runs))
  expect is_close(design.score, textbook.determinant_of(study, weights, runs).ln())
  expect design.precisions.map(precision => precision.effect) == textbook.names_of(study)
  for at, precision in design.precisions {
    expect is_close(precision.standard_error, inverse[at][at].sqrt())
  }
}

fn expect_true_suspects(study: Study, design: Design) {
  runs = design.runs.map(run => run.settings)
  (weights, required) = (textbook.weights_of(study), textbook.names_of(study))
  inverse = algebra.inverse(textbook.information_of(study, weights, runs))
  var next = 0
  for (effect, _) in textbook.suspects_of(study) {
    wider = textbook.requiring(study, [effect])
    (names, information) = (textbook.names_of(wider), textbook.information_of(wider, weights, runs))

    // Blocks don't change what can be estimated, and without them a zero is plain to see.
    unblocked = textbook.information_of(wider, algebra.identity(study.runs), runs)
    is_estimable = algebra.determinant(unblocked) > 1e-9
    for at in required.size..names.size {
      found = design.suspects[next]
      next += 1
      expect found.effect == names[at] and found.leaks.map(leak => leak.into) == required
      leaks = algebra.product([copy information[at][..required.size]], inverse)
      expect algebra.are_close([found.leaks.map(leak => leak.amount)], leaks)
      expect (found.standard_error is not none) == is_estimable
      if found.standard_error is some(error) {
        expect is_close(error, algebra.inverse(information)[at][at].sqrt())
      }
    }
  }

  expect design.suspects.size == next
}

fn expect_true_weak_spots(study: Study, design: Design) {
  runs = design.runs.map(run => run.settings)
  inverse = algebra.inverse(textbook.information_of(study, textbook.weights_of(study), runs))
  allowed = textbook.allowed_runs(study)
  errors = allowed.map(run => textbook.variance_at(study, inverse, run).sqrt())
  spots = design.weak_spots
  expect spots.is_empty() == allowed.is_empty()
  for rank, spot in spots {
    expect allowed.find(spot.settings) is some(at) and is_close(spot.standard_error, errors[at])
    expect spots[..rank].all(earlier => {
      earlier.standard_error >= spot.standard_error and earlier.settings != spot.settings
    })

    for at, run in allowed {
      is_rival = changes_between(run, spot.settings) == 1 or (rank == 0 and design.is_weakest_exact)
      if is_rival { expect errors[at] <= spot.standard_error + 1e-8 }
    }
  }
}

fn changes_between(run: Settings, other: Settings) -> Int {
  List.filled_by(run.size, factor => Int(run[factor] != other[factor])).sum()
}

// `plain_sheet` is the design that the study gets with nothing suspected.
fn expect_floor_kept(study: Study, design: Design, plain_sheet: Design) {
  weights = textbook.weights_of(study)
  efficiency = efficiency_of(study, weights, design.runs.map(run => run.settings), plain_sheet)
  expect is_close(design.efficiency, efficiency) and efficiency >= study.least_efficiency - 1e-9
  expect design.score >= plan(as_completed(study, plain_sheet), Options { starts: 1 }).score
}

fn efficiency_of(study: Study, weights: Grid, runs: [Settings], plain_sheet: Design) -> F64 {
  determinant = algebra.determinant(textbook.information_of(study, weights, runs))
  (determinant / plain_sheet.score.exp()).pow(1.0 / F64(plain_sheet.precisions.size))
}

// Given a plain sheet, an exchange only counts if it keeps the least efficiency. One that changes
// a center run only counts if there's one to spare, and no block to share them among.
fn expect_no_exchange_helps(study: Study, design: Design, plain_sheet: Design? = none) {
  (weights, center) = (textbook.weights_of(study), textbook.center_of(study))
  has_spare = design.runs.count(run => run.settings == center) > study.center_runs
  needs_new = study.completed.count(run => run == center) < study.center_runs
  is_center_held = needs_new and not (has_spare and study.blocks is :unblocked)
  for at, run in design.runs {
    for factor, knob in study.factors {
      is_hard = study.hard_to_change.has(knob.name)
      moved = List.filled_by(study.runs, other => other).filter(other => {
        other == at or (is_hard and design.runs[other].block == run.block)
      })

      if moved[0] != at or run.is_completed { continue }
      if is_center_held and moved.any(other => design.runs[other].settings == center) { continue }
      for setting in textbook.levels_of(knob) {
        var runs = design.runs.map(each => each.settings)
        for other in moved { runs[other][factor] = setting }
        if moved.any(other => textbook.is_forbidden(study, runs[other])) { continue }
        if plain_sheet is some(yardstick) {
          efficiency = efficiency_of(study, weights, runs, yardstick)
          if efficiency < study.least_efficiency - 0.9e-9 { continue }
        }

        determinant = textbook.determinant_of(study, weights, runs)
        expect determinant <= design.score.exp() * (1.0 + 1e-7)
      }
    }
  }
}

test "a design keeps the rules, tells the truth and can't be bettered by one exchange" (seed: u32) {
  set_time_limit(120s)
  var rng = random.new(seed)
  study = random_study(edit rng)
  design = plan(study, Options { starts: 10, seed }) catch _ {
    // A refusal is wrong if luck can find a sheet.
    weights = textbook.weights_of(study)
    for _ in 0..5 {
      runs = random_sheet(study, edit rng) else return
      expect algebra.determinant(textbook.information_of(study, weights, runs)) < 1e-9
    }

    return
  }

  expect_rules_kept(study, design)
  expect_true_figures(study, design)
  expect design.is_weakest_exact
  expect_true_weak_spots(study, design)
  expect_no_exchange_helps(study, design)
}

test "a guarded design keeps the rules and its floor, tells the truth and is a peak" (seed: u32) {
  set_time_limit(120s)
  var rng = random.new(seed)
  study = suspicious_study(edit rng)
  options = Options { starts: 3, seed }
  plain_sheet = plan(Study { ..study, suspected: [] }, options) catch refusal {
    same = plan(study, options) catch other {
      expect other == refusal
      return
    }

    panic("suspecting gave a sheet: {same}")
  }

  design = plan(study, options)
  expect_rules_kept(study, design)
  expect_true_figures(study, design)
  expect_true_suspects(study, design)
  expect_true_weak_spots(study, design)
  expect_floor_kept(study, design, plain_sheet)
  expect_no_exchange_helps(study, design, plain_sheet)
}

test "a design with center runs is sound, and luck finds no sheet that's more even" (seed: u32) {
  set_time_limit(120s)
  var rng = random.new(seed)
  study = centered_study(edit rng)
  (options, weights) = (Options { starts: 30, seed }, textbook.weights_of(study))
  rivals = List
    .filled_by(8, _ => random_sheet(study, edit rng))
    .filter_map(runs => runs)
    .filter(runs => algebra.determinant(textbook.information_of(study, weights, runs)) >= 1e-9)

  plain_sheet = plan(Study { ..study, suspected: [] }, options) catch _ {
    expect rivals.is_empty()
    return
  }

  design = plan(study, options)
  expect_rules_kept(study, design)
  expect_true_figures(study, design)
  expect_true_suspects(study, design)
  expect_true_weak_spots(study, design)
  expect_floor_kept(study, design, plain_sheet)
  expect_no_exchange_helps(study, design, plain_sheet)
  evenness = evenness_that_counts(study, design.runs.map(run => run.settings))
  expect rivals.all(runs => evenness_that_counts(study, runs) <= evenness)
}

// With a hard-to-change factor, evenness doesn't count.
fn evenness_that_counts(study: Study, runs: [Settings]) -> List<Int> {
  evenness = textbook.evenness_of(study, runs) else panic("the sheet has too few center runs")
  if study.hard_to_change.is_empty() { evenness } else { [] }
}

// The evenness and the determinant of the best sheet that begins with these runs, if there is one.
fn best_from(study: Study, weights: Grid, runs: [Settings]) -> (List<Int>, F64)? {
  centers = runs.count(run => run == textbook.center_of(study))
  if centers + study.runs - runs.size < study.center_runs { return none }
  if runs.size < study.runs {
    next = textbook.next_runs(study, runs)
    return next.filter_map(run => best_from(study, weights, runs + [run])).max_by(best => best)
  }

  determinant = textbook.determinant_of(study, weights, runs)
  if determinant < 1e-9 { none } else { (evenness_that_counts(study, runs), determinant) }
}

test "a tiny study gets its best sheet, after any even share, and is only refused if it has none" {
  set_time_limit(120s)
  var planned = 0
  for seed in 0..200 {
    var rng = random.new(seed)
    study = tiny_study(edit rng)
    (evenness, determinant) = best_from(study, textbook.weights_of(study), study.completed) else {
      expect plan(study) fails _
      continue
    }

    design = plan(study)
    expect evenness_that_counts(study, design.runs.map(run => run.settings)) == evenness
    expect is_close(design.score, determinant.ln())
    planned += 1
  }

  expect planned >= 100
}

// The textbook's own rounding is too large here, so the sheet is given back as completed.
test "at a huge block variance, a suspect's standard error is what requiring it would give" {
  set_time_limit(120s)
  var planned = 0
  for seed in 0..100 {
    var rng = random.new(seed)
    study = Study { ..suspicious_study(edit rng), block_variance: 1e9 }
    options = Options { starts: 2, seed, weak_spots: 0 }
    if study.blocks is :unblocked { continue }
    plain_sheet = plan(Study { ..study, suspected: [] }, options) catch _ { continue }
    design = plan(study, options)
    expect_rules_kept(study, design)
    done = Study { ..as_completed(study, design), suspected: [] }
    gain = (plan(done, options).score - plain_sheet.score) / F64(design.precisions.size)
    expect is_close(design.efficiency, gain.exp()) and gain.exp() >= study.least_efficiency - 1e-9
    errors = textbook.suspects_of(study).flat_map(((effect, _)) => {
      wider = textbook.requiring(done, [effect])
      count = textbook.names_of(wider).size - design.precisions.size
      required = plan(wider, options) catch _ { return List<F64?>.filled(count, none) }
      required.precisions.last_items(count).map(each => some(each.standard_error))
    })

    expect design.suspects.map(each => each.standard_error) == errors
    planned += 1
  }

  expect planned >= 25
}

// With one start there are too few climbs to stumble on the weakest spot, so the scan has to find
// it. The seeds are fixed, so that a quick run tries as many studies as a thorough one.
test "each weak spot is a local peak, and the first is the weakest if that's promised" {
  set_time_limit(120s)
  max_scan = each(0, 1000)
  var planned = 0
  for seed in 0..150 {
    var rng = random.new(seed)
    study = random_study(edit rng)
    design = plan(study, Options { starts: 1, seed, weak_spots: 100, max_scan }) catch _ {
      continue
    }

    expect design.is_weakest_exact == (max_scan > 0)
    expect_true_weak_spots(study, design)
    planned += 1
  }

  expect planned >= 75
}

// Each start is a chance to break a rule, but only the best one's sheet is seen. So this uses one.
test "a single start's sheet keeps the rules" {
  set_time_limit(120s)
  var planned = 0
  for seed in 0..600 {
    var rng = random.new(seed)
    study = random_study(edit rng)
    design = plan(study, Options { starts: 1, seed, max_scan: 0 }) catch _ { continue }
    expect_rules_kept(study, design)
    planned += 1
  }

  expect planned >= 300
}

// With levels this fine, the best sheet for a mild variance isn't quite the best for a large one.
test "at a large block variance, the last word on each exchange is the study's own score" {
  set_time_limit(120s)
  study = Study {
    factors: knobs(1, 1001),
    effects: [:main_effects, :squares, :term(["a", "a", "a"])],
    runs: 5,
    blocks: :of_size(2),
    block_variance: 1e4,
  }

  expect_no_exchange_helps(study, plan(study, Options { starts: 1, seed: each(0..4) }))
}
