// Draws small studies that mix every feature.
import doptimal { Blocks, Condition, Effect, Factor, Rule, Study }
import random { Rng }
import ./samples { suspect, varieties }
import ./textbook { Settings }

const names: List<Text> = ["a", "b", "kind"]

fn pick<T: Copy>(edit rng: Rng, items: [T]) -> T { rng.choice(items) else panic("no items") }

fn random_condition(edit rng: Rng) -> Condition {
  name = pick<Text>(edit rng, ["a", "b"])
  limit = F64(rng.between(0, 4))
  weights: List<(Text, F64)> = [("a", 1.0), ("b", pick(edit rng, [1.0, -2.0]))]
  pick<Condition>(edit rng, [
    :equals("kind", :label(pick<Text>(edit rng, ["x", "y", "z"]))),
    :equals("a", :number(1.0)),
    :above(name, limit),
    :below(name, limit),
    :at_least(name, limit),
    :at_most(name, limit),
    :sum_above(weights, limit),
    :sum_below(weights, limit),
  ])
}

// Forbids some pairs of settings, so that many changes need a second factor to make room.
fn random_ties(edit rng: Rng, factors: [Factor]) -> List<Rule> {
  var rules = List<Rule>()
  skipped = rng.below(factors.size)
  (one, other) = (factors[(skipped + 1) % factors.size], factors[(skipped + 2) % factors.size])
  for first in textbook.levels_of(one) {
    for second in textbook.levels_of(other) {
      if rng.chance(0.35) {
        rules.push([:equals(one.name, first), :equals(other.name, second)])
      }
    }
  }

  rules
}

// Some of these overlap, and some name their factors out of order.
fn random_effects(edit rng: Rng) -> List<Effect> {
  terms: List<List<Text>> = [["a"], ["b"], ["kind"], ["a", "a"], ["b", "a"], ["kind", "b"]]
  families: List<Effect> = [:main_effects, :interactions, :squares]
  var effects = terms.filter(_ => rng.chance(0.6)).map(term => Effect.term(term))
  effects.append(families.filter(_ => rng.chance(0.15)))
  rng.shuffle(edit effects)
  effects
}

fn random_blocks(edit rng: Rng, runs: Size) -> Blocks {
  if rng.chance(0.5) { return :of_size(rng.between(1, 4)) }
  var sizes = List<Size>()
  while sizes.sum() < runs { sizes.push(min(rng.between(1, 5), runs - sizes.sum())) }
  :sizes(sizes)
}

pub fn random_study(edit rng: Rng) -> Study {
  var study = Study {
    factors: [
      Factor.numbers("a", [2.0, 0.0, 4.0, 1.0]),
      Factor.range("b", 1.0, 3.0, 3),
      Factor.labels("kind", ["x", "y", "z"]),
    ],
    effects: random_effects(edit rng),
    runs: rng.between(5, 13),
  }

  if rng.chance(0.6) {
    study.blocks = random_blocks(edit rng, study.runs)
    study.block_variance = pick(edit rng, [0.0, 0.5, 1.0, 10.0, 1000.0])
    study.hard_to_change = names.filter(_ => rng.chance(0.35))
  }

  // The completed runs come before the rules, so they may break them. They also had two settings
  // that are no longer offered.
  var earlier = copy study
  earlier.factors[0] = Factor.numbers("a", [0.0, 1.0, 2.0, 3.0, 4.0, 5.0])
  study.completed = random_sheet(earlier, edit rng)?.first_items(rng.below(5)) else []
  for _ in 0..rng.below(3) {
    study.forbidden.push(List.filled_by(rng.between(1, 3), _ => random_condition(edit rng)))
  }

  for _ in 0..2 {
    if rng.chance(0.25) { study.forbidden.append(random_ties(edit rng, study.factors)) }
  }

  study
}

// The same, with some effects suspected. It may have a second factor with labels.
pub fn suspicious_study(edit rng: Rng) -> Study {
  var study = random_study(edit rng)
  if rng.chance(0.3) {
    study.factors.push(Factor.labels("lot", ["old", "new", "mixed"]))
    for edit run in study.completed { run.push(:label(pick<Text>(edit rng, ["old", "mixed"]))) }
    study.suspected.push(suspect(:term(["lot", "kind"]), 0.7))
  }

  for effect in random_effects(edit rng) + random_effects(edit rng) {
    study.suspected.push(suspect(effect, pick(edit rng, [0.01, 0.3, 1.0, 1.0, 4.0, 100.0])))
  }

  study.least_efficiency = pick(edit rng, [0.0, 0.8, 0.9, 0.95, 0.99, 1.0])
  study
}

// Either kind, with center runs asked for. A block that's been started may be at the center.
pub fn centered_study(edit rng: Rng) -> Study {
  var study = if rng.chance(0.3) { suspicious_study(edit rng) } else { random_study(edit rng) }
  study.center_runs = rng.between(1, 5)
  if rng.chance(0.3) {
    study.completed = List.filled(rng.between(1, 3), textbook.center_of(study))
  }

  study
}

// Is small enough that every sheet can be tried.
pub fn tiny_study(edit rng: Rng) -> Study {
  runs = rng.between(4, 6)
  var study = Study {
    factors: [Factor.numbers("a", [3.0, 0.0, 1.0]), Factor.labels("kind", ["x", "y"])],
    runs,
    center_runs: rng.between(1, runs - 2),
    blocks: random_blocks(edit rng, runs),
    hard_to_change: names.filter(name => name != "b" and rng.chance(0.4)),
  }

  if rng.chance(0.4) {
    study.effects.push(pick<Effect>(edit rng, [:interactions, :squares]))
  }

  study.completed = random_sheet(study, edit rng)?.first_items(rng.below(3)) else []
  if rng.chance(0.3) {
    study.forbidden = [[:above("a", 2.0), :equals("kind", :label("x"))]]
  }

  study
}

// Returns none if the rules leave no way to fill the sheet, or it ends up short of center runs.
pub fn random_sheet(study: Study, edit rng: Rng) -> List<Settings>? {
  var runs = copy study.completed
  center = textbook.center_of(study)
  while runs.size < study.runs {
    next = textbook.next_runs(study, runs)
    missing = study.center_runs - runs.count(run => run == center)
    is_center = missing > 0 and next.has(center) and rng.below(study.runs - runs.size) < missing
    runs.push(if is_center { center } else { try rng.choice(next) })
  }

  if runs.count(run => run == center) < study.center_runs { none } else { runs }
}

// Has so few runs to spare that most random sheets are singular. Its numbers are 0, 0.5 and 1.
pub fn tight_study(edit rng: Rng) -> Study {
  doses = List.filled_by(rng.between(1, 3), at => Factor.range("x{at}", 0.0, 1.0, 3))
  extras: List<Effect> = [:squares, :interactions, :term(["x0", "x0", "seed"])]
  var study = Study { factors: doses + [varieties(rng.between(2, 8))], runs: 0 }
  study.effects.append(extras.filter(_ => rng.chance(0.6)))
  study.runs = textbook.names_of(study).size + pick(edit rng, [0, 0, 1, 3])
  study
}
