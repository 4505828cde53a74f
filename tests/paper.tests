// Draws a run and a rule on a sum of decimals, and works the sum out in whole numbers, as on paper.
import doptimal { Condition, Factor, Setting, Study }
import random { Rng }

// The margin is 1e-14 of the terms' sizes. Just inside its edge, either answer is right.
pub type Verdict = within_limit | on_limit | within_margin | at_edge | past_margin

// The study's first rule is on the sum, and the others forbid every run but `run`.
pub data Case { study: Study, run: List<Setting>, verdict: Verdict }

pub fn Case.is_allowed(self) -> Bool? {
  match @verdict {
    :within_limit | :on_limit | :within_margin => true
    :at_edge => none
    :past_margin => false
  }
}

// Settings have up to 15 digits, and are near one another, so terms often cancel. A sum of many
// terms names its factors again, which keeps the study small, and makes rounding errors pile up.
pub fn random_case(edit rng: Rng, terms: Size) -> Case {
  (places, weight_places) = (rng.between(0, 12), rng.between(0, 3))

  // This keeps the whole numbers under 1e18.
  most = min((10).pow(rng.between(1, 15)), (10).pow(17) / terms)
  origin = rng.between(-most, most)
  values = List.filled_by(rng.between(1, 4), _ => origin + rng.between(-3, 3))
  weights = values.map(_ => rng.between(-9, 9))
  var total = 0, size = 0
  for at in 0..terms {
    term = weights[at % values.size] * values[at % values.size]
    total += term
    size += term.abs()
  }

  margin = size / (10).pow(14)
  past = match rng.below(4) {
    0 => 0
    1 => margin + 1
    2 => rng.between(margin * 9 / 10, margin)
    else => rng.between(-margin - 2, 2 * margin + 2)
  }

  named = List.filled_by(terms, at => {
    ("x{at % values.size}", F64.from_decimal(weights[at % values.size], -weight_places))
  })

  condition: Condition = if rng.chance(0.5) {
    :sum_above(named, F64.from_decimal(total - past, -places - weight_places))
  } else {
    :sum_below(named, F64.from_decimal(total + past, -places - weight_places))
  }

  var study = Study { factors: [], effects: [], runs: 1, forbidden: [[condition]] }
  for at, value in values {
    (setting, other) = (F64.from_decimal(value, -places), F64(rng.between(-9, 9)) * 1e16 + 5e15)
    study.factors.push(Factor.numbers("x{at}", [setting, other]))
    study.forbidden.push([:equals("x{at}", :number(other))])
  }

  run = values.map(value => Setting.number(F64.from_decimal(value, -places)))
  Case { study, run, verdict: verdict_of(past, margin) }
}

fn verdict_of(past: Int, margin: Int) -> Verdict {
  if past < 0 { return :within_limit }
  if past == 0 { return :on_limit }
  if past <= margin * 85 / 100 { return :within_margin }
  if past <= margin { :at_edge } else { :past_margin }
}
