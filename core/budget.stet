// Counts the runs that a study needs, and refuses one that has too few.
import ./factors { Level, Point }
import ./matrix { Cholesky }
import ./model { Model }
import ./refusal { Refusal }

// A larger model with too few runs gets a rough count of them, since it might not fit in memory.
const max_counted_columns = 2_000

// The size of the sheet, and the runs on it that are spoken for.
pub data Budget { runs: Size, completed: [Point], center: [Level], center_runs: Size }

// How many center runs the new runs have to supply.
pub fn Budget.missing_centers(self) -> Size {
  max(@center_runs - @completed.count(point => point == @center), 0)
}

// Refuses a model that's too large to count exactly, if the runs plainly can't cover it. This needs
// only the number of its columns, so it comes before the model is built.
pub fn Budget.check_roughly(self, columns: Int) {
  if columns <= max_counted_columns or @runs >= max(columns, @completed.size) { return }
  repeats = max(@center_runs - 1, 0)
  needed = max(columns.saturating_add(repeats), @completed.size + @missing_centers())
  fail Refusal.too_few_runs(needed: needed)
}

// Counts the completed runs, the missing center runs, and one more for each column that those leave
// open. The count doesn't depend on `runs`, so asking again can't change it.
pub fn Budget.check_exactly(self, required: Model) {
  claim if succeeds { max(required.columns.size, @completed.size) <= @runs }

  (columns, missing) = (required.columns.size, @missing_centers())
  var rows = required.rows_at(@completed)
  if missing > 0 { rows.push(required.row_at(@center)) }
  open = Cholesky.new(matrix.cross_products(rows, columns)).dependent.size
  needed = max(columns, @completed.size + missing + open)
  if @runs < needed { fail Refusal.too_few_runs(needed: needed) }
}
