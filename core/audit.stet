// Checks a finished sheet against the study's own words. It shares none of the search's tables, so
// that a slip there can't send someone to the lab with a forbidden run.
import math { ExactSum }
import ./design { Run }
import ./factors { Factor, Setting }
import ./region { Condition }
import ./study { Study }

fn position(study: Study, name: Str) -> Size {
  study.factors.find_where(factor => factor.name == name) else panic("the study's names are known")
}

fn number(study: Study, settings: [Setting], name: Str) -> F64 {
  :number(value) = settings[position(study, name)] else panic("only numbers are compared")
  value
}

// Returns how far a weighted sum is above the limit, or zero if rounding could explain that. This
// margin is between the search's and the promised 1e-14, so rounding can't take it past either.
fn excess(study: Study, settings: [Setting], weights: [(Text, F64)], limit: F64) -> F64 {
  var total = ExactSum(), magnitude = 0.0
  for (name, weight) in weights {
    term = weight * number(study, settings, name)
    total.add(term)
    magnitude += term.abs()
  }

  total.add(-limit)
  above = total.value()

  // The smallest floats have few digits, so their rounding is no longer in proportion.
  if above.abs() <= 9.5e-15 * magnitude + F64.smallest_normal() { 0.0 } else { above }
}

fn meets(study: Study, settings: [Setting], condition: Condition) -> Bool {
  match condition {
    :equals(name, setting) => settings[position(study, name)] == setting
    :above(name, limit) => number(study, settings, name) > limit
    :below(name, limit) => number(study, settings, name) < limit
    :at_least(name, limit) => number(study, settings, name) >= limit
    :at_most(name, limit) => number(study, settings, name) <= limit
    :sum_above(weights, limit) => excess(study, settings, weights, limit) > 0.0
    :sum_below(weights, limit) => excess(study, settings, weights, limit) < 0.0
  }
}

fn is_forbidden(study: Study, settings: [Setting]) -> Bool {
  study.forbidden.any(rule => rule.all(condition => meets(study, settings, condition)))
}

fn offers(factor: Factor, setting: Setting) -> Bool {
  match factor.levels {
    :numbers(values) => setting is :number(value) and values.has(value)
    :labels(labels) => setting is :label(label) and labels.has(label)
  }
}

// Whether the sheet may ask for the run at this position.
pub fn may_add(study: Study, runs: [Run], at: Size) -> Bool {
  run = runs[at]
  if run.settings.size != study.factors.size or is_forbidden(study, run.settings) { return false }
  continues_block = at > 0 and runs[at - 1].block == run.block
  for column, factor in study.factors {
    setting = run.settings[column]

    // A block that's under way keeps its hard settings, even ones that aren't offered any more.
    is_right = if continues_block and study.hard_to_change.has(factor.name) {
      setting == runs[at - 1].settings[column]
    } else {
      offers(factor, setting)
    }

    if not is_right { return false }
  }

  true
}
