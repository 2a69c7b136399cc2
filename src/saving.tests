// Tests that plan and save without a server, so that they can choose what happens in between.
import json
import tasks
import server/saved_state
import ./definition { Definition, Numbered, Parameter }
import ./pairs { planned_only_in_failures }
import ./proposals { propose_first, propose_follow_ups, propose_next, propose_withdrawal }
import ./report { report_on }
import ./scenes { payments, with_status }
import ./state { Run, Suite }

fn numbered(definition: Str) -> Numbered { Numbered(json.decode<Definition>("\{{definition}}")) }

fn add_payments(edit state: State, edit tx: Tx, suite_id: Str) {
  state.suites.insert(suite_id, Suite { name: "Payments", revision: 0 })
  _ = save(propose_first(numbered(payments).definition), edit state, edit tx, suite_id)
}

fn passed() -> Run {
  Run { outcome: :passed, note: "", tester_id: "tom", tester_name: "tom", at: Moment.epoch() }
}

// The race in main.tests can't tell which request was saved first, so these fix the order.
test "a plan that would retire a case as never run isn't saved once it has been" {
  var state = State.empty(), tx = saved_state.fake_tx("ann", Moment.epoch())
  add_payments(edit state, edit tx, "s")
  wider = numbered(with_status())
  proposal = propose_next(state, "s", wider)

  state.add_run(state.current.all().keys()[0], "r", passed())
  expect save(proposal, edit state, edit tx, "s") fails error.Error { status: 409, .. }
  expect save(propose_next(state, "s", wider), edit state, edit tx, "s").kept == 1
}

test "a plan that passed over a retired case as never run isn't saved once it has been" {
  var state = State.empty(), tx = saved_state.fake_tx("ann", Moment.epoch())
  add_payments(edit state, edit tx, "s")
  first = state.current.all().keys()[0]
  _ = save(propose_next(state, "s", numbered(with_status())), edit state, edit tx, "s")
  proposal = propose_next(state, "s", numbered(payments))

  state.add_run(first, "r", passed())
  expect save(proposal, edit state, edit tx, "s") fails error.Error { status: 409, .. }
  expect save(propose_next(state, "s", numbered(payments)), edit state, edit tx, "s").restored == 1
}

test "a plan that would withdraw a follow-up isn't saved once it has been run" {
  var state = State.empty(), tx = saved_state.fake_tx("ann", Moment.epoch())
  add_payments(edit state, edit tx, "s")
  failed = state.current.all().keys()[0]
  asked = save(propose_follow_ups(state, failed), edit state, edit tx, "s")
  follow_ups = state.current.all().keys()[asked.kept..]
  expect follow_ups.size >= 2
  proposal = propose_withdrawal(state, failed)

  state.add_run(follow_ups[0], "r", passed())
  expect save(proposal, edit state, edit tx, "s") fails error.Error { status: 409, .. }
  expect save(propose_withdrawal(state, failed), edit state, edit tx, "s")
    == Changes { kept: asked.kept + 1, retired: asked.added - 1 }
  expect state.retired.all().keys() == follow_ups[1..]
  expect state.retired.all()
    .values()
    .all(row => row == Retirement { revision: 3, reason: :withdrawn })
}

test "a plan can't be saved to another suite" {
  var state = State.empty(), tx = saved_state.fake_tx("ann", Moment.epoch())
  for suite_id in ["s", "t"] { add_payments(edit state, edit tx, suite_id) }
  proposal = propose_next(state, "s", numbered(payments))
  expect save(proposal, edit state, edit tx, "t") fails error.Error { status: 500, .. }
}

type Revising = by_edit | by_follow_ups | by_withdrawal

// Its names take 40 KB, and the first merchant has a new one for each `round`.
fn merchants(round: Int) -> Definition {
  names =
    List<definition.Name>.filled_by(200, n => "{if n == 0 { -round } else { n }}".pad_end(200, '.'))
  Definition {
    parameters: Frozen.of([
      Parameter { name: "merchant", values: names },
      Parameter { name: "card", values: ["debit", "credit"] },
      Parameter { name: "cur", values: ["EUR", "USD"] },
    ]),
  }
}

// Does all that the route does, and has to save a revision.
fn revise(edit state: State, edit tx: Tx, kind: Revising, failed: CaseKey) {
  revision = state.suite("s").revision + 1
  proposal = match kind {
    :by_edit => propose_next(state, "s", Numbered(merchants(revision)))
    :by_follow_ups => propose_follow_ups(state, failed)
    :by_withdrawal => propose_withdrawal(state, failed)
  }

  expect planned_only_in_failures(state, "s", proposal).total > 0
  changes = save(proposal, edit state, edit tx, "s")
  expect changes.added + changes.retired > 0 and report_on(state, failed).revision == revision
}

// Each revision leaves cases for later ones to judge, in the table or retired. Their definitions
// take 6 MB in all.
test "no kind of revision needs memory for the definitions of a long history" {
  set_time_limit(120s)
  var state = State.empty(), tx = saved_state.fake_tx("ann", Moment.epoch())
  state.suites.insert("s", Suite { name: "Merchants", revision: 0 })
  _ = save(propose_first(merchants(1)), edit state, edit tx, "s")
  (history, cases) = (each(Revising.by_edit, :by_follow_ups), state.current.all().keys()[10..160])
  for failed in cases {
    state.add_run(failed, "r", Run { ..passed(), outcome: :failed })
    revise(edit state, edit tx, history, failed)
    if history is :by_edit {
      state.add_run(state.current.all().reversed().keys()[0], "r", passed())
    }
  }

  last = state.current.all().keys()[200]
  state.add_run(last, "r", Run { ..passed(), outcome: :failed })
  tasks.isolated(limits: tasks.Limits { memory: 2 << 20 }, () => {
    var draft = copy state, change = copy tx
    for kind in Revising.all { revise(edit draft, edit change, kind, last) }
  })
}
