fn sample(block: Int?) -> Design {
  Design {
    factors: ["heat", "flour"],
    runs: [
      Run { settings: [:number(-2.5), :label("rye, dark")], block, is_completed: true },
      Run { settings: [:number(200.0), :label("oat")], block, is_completed: false },
    ],
    score: 1.23456,
    precisions: [Precision { effect: "intercept", standard_error: 0.70711 }],
    weak_spots: [WeakSpot { settings: [:number(150.0), :label("oat")], standard_error: 1.0 }],
    is_weakest_exact: false,
  }
}

test "a design prints as three tables" {
  expect "{sample(1)}" == """
    Run sheet (score 1.235)
    run  block  heat  flour      status
    1    1      -2.5  rye, dark  done
    2    1      200   oat        new

    Precision, in units of one run's noise
    effect     std error
    intercept  0.707

    Weakest predictions, of those that a search found
    heat  flour  std error
    150   oat    1.000

    """
}

test "the CSV reads back as the sheet, with no block column unless there are blocks" {
  expect csv.rows(sample(none).csv(), ',') == [
    ["run", "heat", "flour", "status"],
    ["1", "-2.5", "rye, dark", "done"],
    ["2", "200", "oat", "new"],
  ]
}

test "weak spots that are exact are printed without a caveat" {
  expect "{Design { ..sample(1), is_weakest_exact: true }}".contains("\nWeakest predictions\n")
}

test "a label that a spreadsheet would run as a formula is marked as text" {
  var design = sample(none)
  design.runs[1].settings[1] = :label("=1+1")
  expect csv.rows(design.csv(), ',')[2][2] == "'=1+1"
}
