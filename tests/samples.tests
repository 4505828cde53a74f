// Pieces of studies that several tests use.
import doptimal { Design, Factor, Setting }

// Factors named a, b, c and so on, which run from -1 to 1.
pub fn knobs(count: Size, levels: Size) -> List<Factor> {
  List.filled_by(count, at => Factor.range("{Char(u8('a' + at))}", -1.0, 1.0, levels))
}

pub fn varieties(count: Size) -> Factor {
  Factor.labels("seed", List.filled_by(count, at => "no. {at}"))
}

pub fn numbers(values: [F64]) -> List<Setting> { values.map(value => Setting.number(value)) }

pub fn number_of(setting: Setting) -> F64 {
  :number(value) = setting else panic("expected a number")
  value
}

// One numeric factor's settings, down the sheet.
pub fn column(design: Design, factor: Size) -> List<F64> {
  design.runs.map(run => number_of(run.settings[factor]))
}
