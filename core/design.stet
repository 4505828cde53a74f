// What a user gets back.
import csv
import unicode
import ./factors { Setting }

pub data Run {
  // One for each factor, in the study's order.
  settings: List<Setting>,
  // Blocks are numbered from 1. It's none if the study has no blocks.
  block: Int?,
  is_completed: Bool,
}

// How well one coefficient will be estimated. The unit is the standard deviation of a run's noise.
pub data Precision { effect: Text, standard_error: F64 }

// Settings at which the predicted mean is at least as uncertain as at any that differ in one
// factor. The unit is the same as a Precision's.
pub data WeakSpot { settings: List<Setting>, standard_error: F64 }

// How far a required coefficient's estimate would be off if a suspected one were really 1.
pub data Leak { into: Text, amount: F64 }

// A suspected coefficient. Nothing here depends on the sizes.
pub data Suspect {
  effect: Text,
  // What it would be if this whole effect, and no other, were required too. It's none if the sheet
  // couldn't then estimate the effect.
  standard_error: F64?,
  // One for each of the design's precisions, in their order.
  leaks: List<Leak>,
}

pub data Design {
  factors: List<Text>,
  runs: List<Run>,
  // The natural logarithm of the information matrix's determinant, with any suspected effects
  // counted. More is better.
  score: F64,
  precisions: List<Precision>,
  // The weakest comes first.
  weak_spots: List<WeakSpot>,
  // Whether the first is the weakest of all. The rest come from a search, which may miss some.
  is_weakest_exact: Bool,
  // The information for each required coefficient, as a share of what the plain sheet has. That's
  // the sheet that the study would get with nothing suspected.
  efficiency: F64 = 1.0,
  suspects: List<Suspect> = [],
}

// The whole design, as three tables, and a fourth if any effects are suspected.
pub Design is Shown {
  fn text(self) -> Text {
    precisions = @precisions.map(each => cells([each.effect, each.standard_error.to_fixed(3)]))
    spots = @weak_spots.map(spot => texts_of(spot.settings) + [spot.standard_error.to_fixed(3)])
    caveat = if @is_weakest_exact { "" } else { ", of those that a search found" }
    var sections: List<Text> = [
      "Run sheet (score {@score.to_fixed(3)})\n{aligned(@sheet_rows())}",
      "Precision, in units of one run's noise\n"
        + aligned([cells(["effect", "std error"])] + precisions),
      "Weakest predictions{caveat}\n{aligned([@factors + [@own_column("std error")]] + spots)}",
    ]

    if not @suspects.is_empty() {
      header = cells(["effect", "std error", "leaks into", "leak"])
      rows = aligned([header] + @suspects.map(suspect => suspect.row()))
      sections.push("Suspected effects (efficiency {@efficiency.to_fixed(3)})\n{rows}")
    }

    sections.join("\n")
  }
}

fn Suspect.row(self) -> List<Text> {
  error = @standard_error.map(value => value.to_fixed(3)) else "-"
  leak = @largest_leak() else return [@effect, error, "-", "-"]
  [@effect, error, leak.into, leak.amount.to_fixed(3)]
}

// Leaves out the intercept, which comes first, and any leak that's too small to print. Rounding
// doesn't get to break a tie.
fn Suspect.largest_leak(self) -> Leak? {
  leaks = @leaks.last_items(max(@leaks.size - 1, 0))
  largest = (try leaks.max_by(leak => leak.amount.abs())).amount.abs()
  if largest <= 0.0005 { return none }
  leaks.first_where(leak => leak.amount.abs() >= largest - 1e-9)
}

// The run sheet, as CSV for a spreadsheet. A cell that would be run as a formula gets a ' first.
pub fn Design.csv(self) -> Text {
  var writer = csv.Writer.for_people(',', line_ending: :lf)
  for row in @sheet_rows() { writer.write_row(row) }
  writer.take_text()
}

// A header, and then a row for each run.
fn Design.sheet_rows(self) -> List<List<Text>> {
  var header = cells([@own_column("run")])
  if @runs.any(run => run.block is not none) { header.push(@own_column("block")) }
  var rows: List<List<Text>> = [header + @factors + [@own_column("status")]]
  for at, run in @runs {
    var row = cells(["{at + 1}"])
    if run.block is some(block) { row.push("{block}") }
    row.append(texts_of(run.settings))
    row.push(if run.is_completed { "done" } else { "new" })
    rows.push(row)
  }

  rows
}

// The name for a column that stands beside the factors'. They keep theirs, so it gives way.
fn Design.own_column(self, usual: Str) -> Text {
  var name: Text = usual
  while @factors.has(name) { name.push('_') }

  name
}

fn cells(texts: [Text]) -> List<Text> { copy texts }
fn texts_of(settings: [Setting]) -> List<Text> { settings.map(setting => setting.text()) }
fn aligned(rows: [List<Text>]) -> Text { unicode.format_table(rows, []) }
