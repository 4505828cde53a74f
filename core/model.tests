import ./factors { Factor, axes_of }

fn model_of(effects: [Effect]) -> Model {
  axes = axes_of([
    Factor.numbers("heat", [100.0, 175.0, 200.0]),
    Factor.numbers("salt", [1.0, 2.0]),
    Factor.labels("flour", ["rye", "oat", "wheat"]),
  ])

  Model.new(axes, terms_of(axes, effects))
}

fn names(effects: [Effect]) -> Text {
  model_of(effects).columns.map(column => column.name()).join(" ")
}

test "each kind of effect has its columns" {
  expect names([]) == "intercept"
  expect names([:main_effects]) == "intercept heat salt flour[rye] flour[oat]"
  expect names([:squares]) == "intercept heat^2"
  expect names([:term(["heat", "salt", "heat"])]) == "intercept heat^2*salt"
  expect names([:interactions])
    == "intercept heat*salt heat*flour[rye] heat*flour[oat] salt*flour[rye] salt*flour[oat]"
}

test "an effect that's asked for twice is estimated once" {
  expect names([:term(["salt", "heat"]), :term(["heat", "salt"]), :term([])])
    == "intercept heat*salt"
}

test "numbers are coded from -1 to 1, and labels sum to zero" {
  model = model_of([:main_effects, :squares, :term(["heat", "flour"])])
  expect model.row_at([1, 0, 0]) == [1.0, 0.5, -1.0, 1.0, 0.0, 0.25, 0.5, 0.0]
  expect model.row_at([0, 1, 2]) == [1.0, -1.0, 1.0, -1.0, -1.0, 1.0, 1.0, 1.0]
  expect model.columns_using == [[1, 5, 6, 7], [2], [3, 4, 6, 7]]
}

test "an effect that means nothing is refused" {
  expect model_of([:term(["sugar"])]) fails :unknown_factor("sugar")
  expect model_of([:term(["flour", "heat", "flour"])]) fails :not_numeric("flour")
}
