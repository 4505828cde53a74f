// What a user gets back.
import csv
import unicode
import ./factors { Setting }

pub data Run {
  // One for each factor, in the study's order.
  settings: List<Setting>,
  // Blocks are numbered from 1. It's none if the study has no blocks.
  block: Int?,
  is_completed: Bool,
}

// How well one coefficient will be estimated. The unit is the standard deviation of a run's noise.
pub data Precision { effect: Text, standard_error: F64 }

// Settings at which the predicted mean is at least as uncertain as at any that differ in one
// factor. The unit is the same as a Precision's.
pub data WeakSpot { settings: List<Setting>, standard_error: F64 }

pub data Design {
  factors: List<Text>,
  runs: List<Run>,
  // The natural logarithm of the information matrix's determinant, with any suspected effects
  // counted. More is better.
  score: F64,
  precisions: List<Precision>,
  // The weakest comes first.
  weak_spots: List<WeakSpot>,
  // Whether the first is the weakest of all. The rest come from a search, which may miss some.
  is_weakest_exact: Bool,
}

// The whole design, as three tables.
pub Design is Shown {
  fn text(self) -> Text {
    precisions = @precisions.map(each => cells([each.effect, each.standard_error.to_fixed(3)]))
    spots = @weak_spots.map(spot => texts_of(spot.settings) + [spot.standard_error.to_fixed(3)])
    caveat = if @is_weakest_exact { "" } else { ", of those that a search found" }
    sections: List<Text> = [
      "Run sheet (score {@score.to_fixed(3)})\n{aligned(@sheet_rows())}",
      "Precision, in units of one run's noise\n"
        + aligned([cells(["effect", "std error"])] + precisions),
      "Weakest predictions{caveat}\n{aligned([@factors + ["std error"]] + spots)}",
    ]

    sections.join("\n")
  }
}

// The run sheet, as CSV for a spreadsheet. A label that would be run as a formula gets a ' first.
pub fn Design.csv(self) -> Text {
  var writer = csv.Writer.for_people(',', line_ending: :lf)
  for row in @sheet_rows() { writer.write_row(row) }
  writer.take_text()
}

// A header, and then a row for each run.
fn Design.sheet_rows(self) -> List<List<Text>> {
  var header = cells(["run"])
  if @runs.any(run => run.block is not none) { header.push("block") }
  var rows: List<List<Text>> = [header + @factors + ["status"]]
  for at, run in @runs {
    var row = cells(["{at + 1}"])
    if run.block is some(block) { row.push("{block}") }
    row.append(texts_of(run.settings))
    row.push(if run.is_completed { "done" } else { "new" })
    rows.push(row)
  }

  rows
}

fn cells(texts: [Text]) -> List<Text> { copy texts }
fn texts_of(settings: [Setting]) -> List<Text> { settings.map(setting => setting.text()) }
fn aligned(rows: [List<Text>]) -> Text { unicode.format_table(rows, []) }
