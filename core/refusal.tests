test "a refusal says what to change" {
  expect "{Refusal.too_few_runs(needed: 10)}" == "too few runs: this study needs at least 10"
  expect "{Refusal.unknown_setting("flour", "Rye")}"
    == `a rule mentions "Rye", which isn't a setting of "flour"`
  expect "{Refusal.changed_in_block("oven", run: 2)}"
    == `"oven" is hard to change, but completed run 2 changes it inside a block`
  expect "{Refusal.bad_suspected_size}" == "a suspected effect's size must be from 0.01 to 100"
  expect "{Refusal.bad_least_efficiency}" == "least_efficiency must be from 0 to 1"
}
