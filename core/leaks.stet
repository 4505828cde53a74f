// What a sheet can tell of the suspected effects, and what they'd do to the required estimates.
import ./design { Leak, Suspect }
import ./factors { Point }
import ./information { Information }
import ./matrix { Matrix, combine }
import ./study { Problem }

// `information` is that of the points, for the required effects.
pub fn report(problem: Problem, points: [Point], information: Information) -> List<Suspect> {
  if problem.suspects.is_empty() { return [] }
  whole = problem.suspects.whole_model
  rows = problem.whitened(whole, points)
  names = problem.model.columns.map(column => column.name())
  required = rows.map(row => copy row[..names.size])
  var suspects = List<Suspect>()
  for columns in problem.suspects.terms {
    widened = information_with(rows, names.size, columns)
    for at, column in columns {
      // A leak is what fitting the required effects to the suspected column would give.
      amounts = combine(combine(rows.map(row => row[column]), required), information.inverse)
      place = names.size + at
      suspects.push(Suspect {
        effect: whole.columns[column].name(),
        standard_error: widened.map(found => found.inverse[place][place].sqrt()),
        leaks: List.filled_by(names.size, into => Leak {
          into: names[into],
          amount: amounts[into],
        }),
      })
    }
  }

  suspects
}

// Returns the information for the first `width` columns and these, if they can all be estimated.
fn information_with(rows: Matrix, width: Size, columns: [Size]) -> Information? {
  if rows.size < width + columns.size { return none }
  widened = rows.map(row => row[..width] + columns.map(column => row[column]))
  Information.of(widened, width + columns.size) catch _ { return none }
}
