fn sample(block: Int?) -> Design {
  Design {
    factors: ["heat", "flour"],
    runs: [
      Run { settings: [:number(-2.5), :label("rye, dark")], block, is_completed: true },
      Run { settings: [:number(200.0), :label("oat")], block, is_completed: false },
    ],
    score: 1.23456,
    precisions: [Precision { effect: "intercept", standard_error: 0.70711 }],
    weak_spots: [WeakSpot { settings: [:number(150.0), :label("oat")], standard_error: 1.0 }],
    is_weakest_exact: false,
  }
}

test "a design prints as three tables" {
  expect "{sample(1)}" == """
    Run sheet (score 1.235)
    run  block  heat  flour      status
    1    1      -2.5  rye, dark  done
    2    1      200   oat        new

    Precision, in units of one run's noise
    effect     std error
    intercept  0.707

    Weakest predictions, of those that a search found
    heat  flour  std error
    150   oat    1.000

    """
}

test "the CSV reads back as the sheet, with no block column unless there are blocks" {
  expect csv.rows(sample(none).csv(), ',') == [
    ["run", "heat", "flour", "status"],
    ["1", "-2.5", "rye, dark", "done"],
    ["2", "200", "oat", "new"],
  ]
}

test "weak spots that are exact are printed without a caveat" {
  expect "{Design { ..sample(1), is_weakest_exact: true }}".contains("\nWeakest predictions\n")
}

test "a name or label that a spreadsheet would run as a formula is marked as text" {
  var design = sample(none)
  (text, cell) = each(("=1+1", "'=1+1"), ("+", "'+"), ("-20C", "'-20C"), ("-5%", "-5%"))
  (design.factors[1], design.runs[1].settings[1]) = (text, :label(text))
  rows = csv.rows(design.csv(), ',')
  expect rows[0][2] == cell and rows[2][2] == cell
}

// No claim reaches the text, and it's what goes to the lab.
test "the printed sheet and the CSV have each run's own block, status and exact number" (
  entries: List<(F64, u8, Bool)>,
) {
  runs = entries
    .filter(((value, _, _)) => value.is_finite())
    .map(((value, block, is_completed)) => {
      Run { settings: [:number(value), :label("oat")], block: Int(block) + 1, is_completed }
    })

  design = Design { ..sample(1), runs }
  (rows, lines) = (csv.rows(design.csv(), ','), "{design}".lines().map(line => "{line}"))
  expect rows.size == runs.size + 1
  for at, run in runs {
    row = rows[at + 1]
    expect row[0].to_int() == at + 1 and row[1].to_int() == run.block
    expect row[2].to_float() is some(value) and run.settings[0] == :number(value)
    expect row[3..] == ["oat", if run.is_completed { "done" } else { "new" }]
    expect lines[at + 2].words().map(word => "{word}") == row
  }
}

// The last line that's printed, given a suspect's leaks into the intercept, a and b.
fn row_for(amounts: [F64]) -> Text {
  names: List<Text> = ["intercept", "a", "b"]
  leaks = List.filled_by(amounts.size, at => Leak { into: names[at], amount: amounts[at] })
  design = Design {
    ..sample(1),
    suspects: [Suspect { effect: "a*b", standard_error: 0.25, leaks }],
  }

  text = "{design}"
  (text.lines().last() else panic("it has lines")).words().list().join(" ")
}

test "a suspect's row has its largest leak outside the intercept, and the first of a tie" {
  expect row_for([9.0, 0.2, -0.3]) == "a*b 0.250 b -0.300"
  expect row_for([9.0, -0.3, 0.3 + 0.9e-9]) == "a*b 0.250 a -0.300"
  expect row_for([9.0, -0.3, 0.3 + 1.1e-9]) == "a*b 0.250 b 0.300"
  expect row_for([9.0, 0.0005, -0.0005]) == "a*b 0.250 - -"
  expect row_for([9.0, 0.0005, -0.00051]) == "a*b 0.250 b -0.001"
  expect row_for([9.0]) == "a*b 0.250 - -"
}
