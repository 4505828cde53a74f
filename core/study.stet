// What a user asks for, and the checked form of it that the search works on.
import ./factors { Axis, Factor, Point, axes_of }
import ./information { Information }
import ./model { Effect, Model }
import ./refusal { Refusal }

pub data Study {
  factors: List<Factor>,
  // The intercept is always estimated too.
  effects: List<Effect> = [:main_effects],
  runs: Size,
}

pub data Problem { axes: List<Axis>, model: Model, runs: Size }

pub fn Problem.new(study: Study) -> Problem {
  axes = axes_of(study.factors)
  terms = model.terms_of(axes, study.effects)

  // This comes first, since a model that's far too large might not fit in memory.
  needed = model.column_count(axes, terms)
  if study.runs < needed { fail Refusal.too_few_runs(needed: needed) }
  Problem { axes, model: Model.new(axes, terms), runs: study.runs }
}

// Works out a sheet's information afresh.
pub fn Problem.information(self, points: [Point], ridge: F64 = 0.0) -> Information {
  Information.of(points.map(point => @model.row_at(point)), @model.columns.size, ridge)
}
