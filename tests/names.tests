// No two columns of a sheet share a name, and no two coefficients do.
import csv
import doptimal { Design, Effect, Factor, Options, Study, plan }
import random { Rng }
import ./samples { refusal_of, suspect }
import ./textbook

fn switches_named(names: [Text], runs: Size) -> Study {
  Study { factors: names.map(name => Factor.numbers(name, [-1.0, 1.0])), runs }
}

// The words of the line that follows the one that starts with this title.
fn header_under(design: Design, title: Str) -> List<Text> {
  text = "{design}"
  lines = text.lines()
  at = lines.find_where(line => line.starts_with(title)) else panic("no such title")
  lines[at + 1].replace("std error", "std-error").words().map(word => "{word}")
}

fn expect_header(study: Study, header: Str) {
  design = plan(study)
  expect design.csv().starts_with("{header}\n")
  expect header_under(design, "Run sheet").join(",") == header
}

test "the sheet's own columns give way to the factors' names" {
  blocked = Study { ..switches_named(["run", "block", "status"], 4), blocks: :of_size(2) }
  expect_header(blocked, "run_,block_,run,block,status,status_")
  expect_header(switches_named(["run", "run_", "block"], 4), "run__,run,run_,block,status")
}

test "the weak spots' own column gives way to the factors' names" {
  design = plan(switches_named(["std error", "std error_"], 4))
  expect header_under(design, "Weakest") == ["std-error", "std-error_", "std-error__"]
}

test "a factor may be named like a product, unless that product is required or suspected" {
  study = switches_named(["a", "b", "a*b"], 8)
  expect refusal_of(study) is none
  product = Effect.term(["a", "b"])
  expect refusal_of(Study { ..study, effects: [:main_effects, product] })?.contains(`"a*b"`) == true
  expect refusal_of(Study { ..study, suspected: [suspect(product)] })?.contains(`"a*b"`) == true
}

test "an effect can't be named like the intercept" {
  expect refusal_of(switches_named(["intercept"], 4))?.contains(`"intercept"`) == true
}

// These are spelled like the package's own columns and coefficients, or like a marked CSV cell.
const awkward_names: List<Text> = [
  "run", "run_", "run__", "block", "block_", "status", "status_", "std error", "std error_",
  "+", "'+", "intercept", "a*b", "b*k[x]", "a^2", "k[x]", "k[y]",
]

fn awkward_study(edit rng: Rng) -> Study {
  var factors = ["a", "b"].map(name => Factor.numbers(name, [-1.0, 0.0, 1.0]))
  factors.push(Factor.labels("k", ["x", "y"]))
  factors.append(switches_named(rng.sample(awkward_names, 3), 0).factors)
  var study = Study {
    factors,
    runs: 28,
    blocks: if rng.chance(0.5) { :of_size(7) } else { :unblocked },
  }

  for effect in [Effect.interactions, Effect.squares] {
    if rng.chance(0.3) { study.effects.push(effect) }
    if rng.chance(0.3) { study.suspected.push(suspect(effect)) }
  }

  study
}

fn repeated(names: [Text]) -> List<Text> {
  names.filter(name => names.count(each => each == name) > 1)
}

test "whatever the factors are called, they keep their names, and no table repeats one" {
  set_time_limit(120s)
  var planned = 0
  for seed in 0..150 {
    var rng = random.new(seed)
    study = awkward_study(edit rng)
    names = textbook.names_of(textbook.requiring(study, study.suspected.map(each => each.effect)))
    design = plan(study, Options { starts: 1, seed }) catch refusal {
      expect repeated(names).any(name => "{refusal}".contains("\"{name}\""))
      continue
    }

    effects = design.precisions.map(each => each.effect) + design.suspects.map(each => each.effect)
    expect effects == names and repeated(effects) == []
    header = csv.rows(design.csv(), ',')[0]
    expect repeated(header) == []
    expect header[header.size - 7..header.size - 1].map(csv.unescape_formula) == design.factors
    for title in ["Run sheet", "Weakest"] { expect repeated(header_under(design, title)) == [] }
    planned += 1
  }

  expect 50 <= planned <= 130
}
