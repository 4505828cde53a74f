// No two columns of a sheet share a name, and no two coefficients do.
import doptimal { Design, Effect, Factor, Study, plan }
import ./samples { suspect }

fn switches(names: [Text], runs: Size) -> Study {
  Study { factors: names.map(name => Factor.numbers(name, [-1.0, 1.0])), runs }
}

// The words of the line that follows the one that starts with this title.
fn header_under(design: Design, title: Str) -> List<Text> {
  text = "{design}"
  lines = text.lines()
  at = lines.find_where(line => line.starts_with(title)) else panic("no such title")
  lines[at + 1].replace("std error", "std-error").words().map(word => "{word}")
}

fn expect_header(study: Study, header: Str) {
  design = plan(study)
  expect design.csv().starts_with("{header}\n")
  expect header_under(design, "Run sheet").join(",") == header
}

test "the sheet's own columns give way to the factors' names" {
  blocked = Study { ..switches(["run", "block", "status"], 4), blocks: :of_size(2) }
  expect_header(blocked, "run_,block_,run,block,status,status_")
  expect_header(switches(["run", "run_", "block"], 4), "run__,run,run_,block,status")
}

// Why the study is refused, or none if it isn't.
fn refusal_of(study: Study) -> Text? {
  _ = plan(study) catch refusal { return "{refusal}" }
  none
}

test "a factor may be named like a product, unless that product is required or suspected" {
  study = switches(["a", "b", "a*b"], 8)
  expect refusal_of(study) is none
  product = Effect.term(["a", "b"])
  expect refusal_of(Study { ..study, effects: [:main_effects, product] })?.contains(`"a*b"`) == true
  expect refusal_of(Study { ..study, suspected: [suspect(product)] })?.contains(`"a*b"`) == true
}

test "an effect can't be named like the intercept" {
  expect refusal_of(switches(["intercept"], 4))?.contains(`"intercept"`) == true
}
