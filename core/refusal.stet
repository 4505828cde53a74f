// The reasons why a study gets no sheet.

pub type Refusal =
  | duplicate_factor(Text)
  | bad_levels(Text)
  | unknown_factor(Text)
  | not_numeric(Text)

pub Refusal is Shown {
  fn text(self) -> Text {
    match self {
      :duplicate_factor(name) => "two factors are named \"{name}\""
      :bad_levels(name) =>
        "\"{name}\" needs two or more levels, all different and none infinite or NaN"
      :unknown_factor(name) => "no factor is named \"{name}\""
      :not_numeric(name) => "\"{name}\" has labels, but is used as a number"
    }
  }
}
