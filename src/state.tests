// These tests break each rule in `State.rules` on purpose. The routes never do, so nothing else
// would notice if a rule were weakened.
import ./definition { Parameter }

fn sample(value: Name) -> Definition {
  Definition {
    parameters: Frozen.of([
      Parameter { name: "a", values: [value] },
      Parameter { name: "b", values: [value] },
    ]),
  }
}

fn sample_run(outcome: Outcome) -> Run {
  Run { outcome, note: "", tester_id: "ann", tester_name: "Ann", at: Moment.epoch() }
}

// Returns whether the rules allow this edit, starting from a suite "s" whose one case "c" has
// failed.
fn is_allowed(make_edit: fn(edit State), role: Role = :lead) -> Bool {
  var before = State {}
  before.suites.insert("s", Suite { name: "Payments", revision: 1 })
  before.definitions.insert(("s", 1), sample("x"))
  before.cases.insert(("s", "c"), StoredCase { revision: 1, values: [0, 1] })
  before.current.insert(("s", "c"), 1)
  before.runs.insert(("s", "c", "r"), sample_run(:failed))
  var after = copy before, tx = saved_state.fake_tx("ann", Moment.epoch(), role.rank)
  make_edit(edit after)
  saved_state.run_rules(before, after, edit tx)
  tx.broken_rule is none
}

test "a suite is never deleted" {
  expect is_allowed(state => state.suites.insert("t", Suite { name: "Loans", revision: 0 }))
  expect not is_allowed(state => state.suites.remove("s"))
}

test "a case is never altered or deleted" {
  expect not is_allowed(state => state.cases.put(("s", "c"), StoredCase {
    revision: 2,
    values: [0, 1],
  }))

  expect not is_allowed(state => _ =
    state.cases.update(("s", "c"), case => { case.follow_up_of = "d" }))

  expect not is_allowed(state => state.cases.remove(("s", "c")))
}

test "a saved definition is never altered or deleted" {
  expect not is_allowed(state => state.definitions.put(("s", 1), sample("y")))
  expect not is_allowed(state => state.definitions.remove(("s", 1)))
}

test "only a lead can change a definition" {
  expect is_allowed(state => state.definitions.insert(("s", 2), sample("y")))
  expect not is_allowed(state => state.definitions.insert(("s", 2), sample("y")), :tester)
}

test "every case is either in its suite's table or retired" {
  retirement = Retirement { revision: 2, reason: :forbidden }
  expect is_allowed(state => {
    state.current.remove(("s", "c"))
    state.retired.insert(("s", "c"), retirement)
  })

  expect not is_allowed(state => state.current.remove(("s", "c")))
  expect not is_allowed(state => state.retired.insert(("s", "c"), retirement))
  expect not is_allowed(state => state.cases.insert(("s", "d"), StoredCase {
    revision: 1,
    values: [0, 1],
  }))

  expect not is_allowed(state => state.current.insert(("t", "c"), 1))
}

test "a result is never altered, moved or deleted" {
  expect is_allowed(state => state.runs.insert(("s", "c", "r2"), sample_run(:passed)), :tester)
  expect not is_allowed(state => state.runs.put(("s", "c", "r"), sample_run(:passed)))
  expect not is_allowed(state => state.runs.remove(("s", "c", "r")))
}

test "a result is for a case that already exists" {
  expect not is_allowed(state => {
    state.cases.insert(("s", "d"), StoredCase { revision: 1, values: [0, 1] })
    state.current.insert(("s", "d"), 1)
    state.runs.insert(("s", "d", "r"), sample_run(:failed))
  })
}
