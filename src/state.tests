// These tests break each rule in `State.rules` on purpose. The routes never do, so nothing else
// would notice if a rule were weakened.

// Returns whether the rules allow this edit, starting from a State with the one suite "s".
fn is_allowed(make_edit: fn(edit State)) -> Bool {
  var before = State {}
  before.suites.insert("s", Suite { name: "Payments" })
  var after = copy before, tx = saved_state.fake_tx("ann", Moment.epoch())
  make_edit(edit after)
  saved_state.run_rules(before, after, edit tx)
  tx.broken_rule is none
}

test "a suite is never deleted" {
  expect is_allowed(state => state.suites.insert("t", Suite { name: "Loans" }))
  expect not is_allowed(state => state.suites.remove("s"))
}
