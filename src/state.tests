import ./samples { plan_of }

// Whether the store would save this plan in place of one that has had just `field 9 9`.
fn is_taken(lines: [Str]) -> Bool {
  before = State { plan: plan_of(["field 9 9"]) }
  var tx = saved_state.fake_tx("", Moment.epoch())
  saved_state.run_rules(before, State { plan: plan_of(lines) }, edit tx)
  tx.broken_rule is none
}

test "the store takes the plan's next revision, but won't go back, skip one or rewrite one" {
  expect is_taken(["field 9 9", "field 8 8"]) and is_taken(["field 9 9"])
  expect not is_taken([])
  expect not is_taken(["field 9 9", "field 8 8", "field 7 7"])
  expect not is_taken(["field 7 7"])
}
