// The reasons why a study gets no sheet. Runs are numbered from 1.

pub type Refusal =
  | duplicate_factor(Text)
  | bad_levels(Text)
  | unknown_factor(Text)
  | not_numeric(Text)
  | too_few_runs(needed: Int)
  | cannot_estimate(Text)
  | bad_completed_run(run: Int)
  | unknown_setting(Text, Text)
  | rule_not_finite
  | too_many_dead_ends
  | everything_forbidden
  | bad_block_sizes
  | bad_block_variance
  | too_few_blocks(needed: Int)
  | changed_in_block(Text, run: Int)
  | block_forbidden(block: Int)
  | bad_suspected_size
  | bad_least_efficiency
  | too_many_suspected
  | center_forbidden
  | block_off_center(block: Int)
  | centers_hide(Text)
  | duplicate_coefficient(Text)

pub Refusal is Shown {
  fn text(self) -> Text {
    match self {
      :duplicate_factor(name) => "two factors are named \"{name}\""
      :bad_levels(name) =>
        "\"{name}\" needs two or more levels, all different and none infinite or NaN"
      :unknown_factor(name) => "no factor is named \"{name}\""
      :not_numeric(name) => "\"{name}\" has labels, but is used as a number"
      :too_few_runs(needed) => "too few runs: this study needs at least {needed}"
      :cannot_estimate(effect) => "found no sheet that can tell {effect} from the other effects"
      :bad_completed_run(run) =>
        "completed run {run} needs a usable number or a known label for each factor"
      :unknown_setting(name, setting) =>
        "a rule mentions \"{setting}\", which isn't a setting of \"{name}\""
      :rule_not_finite => "a rule has a limit or a sum that's infinite or NaN"
      :too_many_dead_ends =>
        "gave up looking for an allowed run: loosen the rules, or raise max_dead_ends"
      :everything_forbidden => "the rules forbid every run"
      :bad_block_sizes => "block sizes must be above zero, and add up to the number of runs"
      :bad_block_variance => "block_variance must be from 0 to 1e9"
      :too_few_blocks(needed) => "too few blocks: the hard-to-change factors need at least {needed}"
      :changed_in_block(name, run) =>
        "\"{name}\" is hard to change, but completed run {run} changes it inside a block"
      :block_forbidden(block) => "the rules forbid every run that could finish block {block}"
      :bad_suspected_size => "a suspected effect's size must be from 0.01 to 100"
      :bad_least_efficiency => "least_efficiency must be from 0 to 1"
      :too_many_suspected => "the suspected effects have more than the limit of 2,000 coefficients"
      :center_forbidden => "the rules forbid a center run"
      :block_off_center(block) => "too little room for the center runs: block {block} holds a hard-to-change factor off center"
      :centers_hide(effect) =>
        "center runs hold their blocks' hard-to-change factors at the center, "
          + "and then no sheet was found that can tell {effect} from the other effects"
      :duplicate_coefficient(name) =>
        "two coefficients would be named \"{name}\": rename a factor or a label"
    }
  }
}
