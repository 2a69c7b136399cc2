import json
import tasks
import server/saved_state
import server/scenarios { TestClient }
import ./definition { Parameter }
import ./pairs { planned_suspects }
import ./report { report_on }
import ./state { Run, Suite }
import ./scenes {
  SeenCase, add_suite, cards_with, cases_at, channel, pairs_at, payments, post_result,
  put_definition, sign_in, spelled, with_server, with_status,
}

with scenarios

// Runs a scene on a new `payments` suite, with its lead, its path and its table.
fn with_suite(scene: fn(TestClient, Text, List<SeenCase>)) {
  with_server(() => {
    lead = sign_in("root")
    suite = add_suite(lead, payments)
    scene(lead, suite, cases_at(lead, "{suite}/cases"))
  })
}

fn prepaid(table: [SeenCase]) -> SeenCase {
  table.first_where(case => spelled(case.values) == "prepaid EUR atm") else panic("it's missing")
}

test "a new value keeps every case, and adds only what's missing" {
  with_suite((lead, suite, before) => {
    reply = put_definition(lead, suite, 1, payments.replace(`["EUR"`, `["GBP", "EUR"`))
    expect reply.json_at("changes") == `{"kept":7,"restored":0,"added":3,"retired":0}`
    expect reply.json_at("pairs") == `{"total":27,"covered":23,"impossible":4,"undecided":0}`
    after = cases_at(lead, "{suite}/cases")
    expect after[..7] == before and after[7..].all(case => case.values["currency"] == "GBP")
  })
}

test "a new parameter leaves a run case as it was, and replaces those that weren't run" {
  with_suite((lead, suite, before) => {
    run = prepaid(before)
    expect post_result(lead, suite, run.id, "passed").status() == 201
    reply = put_definition(lead, suite, 1, with_status())
    expect reply.int_at("changes.kept") == 1 and reply.int_at("changes.retired") == 6
    expect reply.int_at("pairs.covered") == 33

    after = cases_at(lead, "{suite}/cases")
    expect after[0] == SeenCase { ..run, outcome: "passed" }
    expect after[1..].all(case => case.values.size == 4 and case.outcome is none)
    expect after[1..].count(case => case.values["card"] == "prepaid") == 2
    expect lead.get("{suite}/retired-cases").text_at("cases.0.retired.reason") == "incomplete"
  })
}

test "a run case that's no longer valid is retired with its result, and comes back with it" {
  with_suite((lead, suite, before) => {
    run = prepaid(before)
    expect post_result(lead, suite, run.id, "failed").status() == 201
    (reason, definition) = each(
      ("forbidden", payments.replace(`"forbidden": [`, `"forbidden": [{"card": "prepaid"},`)),
      ("value_removed", payments.replace("prepaid", "gift")),
      (
        "impossible",
        with_status().replace(
          `"forbidden": [`,
          `"forbidden": [{"card":"prepaid","status":"new"},{"channel":"atm","status":"vip"},`,
        ),
      ),
    )

    expect put_definition(lead, suite, 1, definition).int_at("results.failed") == 0
    expect cases_at(lead, "{suite}/retired-cases").has(SeenCase { ..run, outcome: "failed" })
    expect lead.get("{suite}/cases/{run.id}").text_at("retired.reason") == reason

    expect put_definition(lead, suite, 2, payments).int_at("changes.restored") == 1
    expect prepaid(cases_at(lead, "{suite}/cases")) == SeenCase { ..run, outcome: "failed" }
  })
}

// `payments` with two more parameters. A prepaid card can't go with any mix of them, which takes a
// search to see.
fn without_prepaid() -> Text {
  mixes = `
    {"card": "prepaid", "status": "new", "region": "eu"},
    {"card": "prepaid", "status": "new", "region": "us"},
    {"card": "prepaid", "status": "vip", "region": "eu"},
    {"card": "prepaid", "status": "vip", "region": "us"},
    `
  with_status()
    .replace(`"parameters": [`, `"parameters": [{"name": "region", "values": ["eu", "us"]},`)
    .replace(`"forbidden": [`, `"forbidden": [` + mixes)
}

test "a run case that the search couldn't judge is marked, until a larger budget settles it" {
  with_suite((lead, suite, before) => {
    run = prepaid(before)
    expect post_result(lead, suite, run.id, "passed").status() == 201

    // The case stays, is retired, and then comes back.
    for done, budget in [0, 10, 0] {
      reply =
        put_definition(lead, suite, done + 1, "{without_prepaid()}, \"search_budget\": {budget}")
      undecided = pairs_at(lead, "{suite}/pairs?status=undecided").map(pair => spelled(pair.values))
      expect undecided.join(", ") == if budget == 0 { "prepaid EUR, prepaid atm" } else { "" }
      expect cases_at(lead, "{suite}/cases").any(case => case.id == run.id) == (budget == 0)
      expect reply.int_at("unsettled_cases") == if budget == 0 { 1 } else { 0 }
      expect lead.get("{suite}/cases/{run.id}").json_at("unsettled") == "{budget == 0}"
    }
  })
}

test "a late result goes to the retired case, and not to its replacement" {
  with_suite((lead, suite, before) => {
    expect put_definition(lead, suite, 1, with_status()).status() == 200
    expect post_result(lead, suite, before[0].id, "passed").status() == 201
    expect lead.get(suite).int_at("results.passed") == 0
    expect cases_at(lead, "{suite}/retired-cases")[0] == SeenCase { ..before[0], outcome: "passed" }
  })
}

test "a removed parameter stays in the cases that had it" {
  with_server(() => {
    lead = sign_in("root")
    suite = add_suite(lead, with_status())
    before = cases_at(lead, "{suite}/cases")
    expect put_definition(lead, suite, 1, payments).int_at("pairs.total") == 21
    expect cases_at(lead, "{suite}/cases") == before
  })
}

test "an edit or a page of an old revision is refused, but a repeat gets its first reply" {
  with_suite((lead, suite, _) => {
    cursor = lead.get("{suite}/pairs?limit=1").text_at("next")
    keyed = lead.with_header("idempotency-key", "k")
    for _ in 0..2 {
      expect put_definition(keyed, suite, 1, with_status()).int_at("revision") == 2
    }

    expect put_definition(lead, suite, 1, payments).text_at("error") == "stale_revision"
    expect lead.get("{suite}/pairs?from={cursor}").status() == 409
    expect lead.put("{suite}/definition", lead.get("{suite}/definition").body)
        .int_at("changes.added")
      == 0
  })
}

test "an edit that leaves out the forbidden combinations and the budget resets them" {
  with_server(() => {
    lead = sign_in("root")
    extras = `"forbidden": [{"cur": "USD", "channel": "atm"}], "search_budget": 5`
    suite = add_suite(lead, "{cards_with([channel])}, {extras}")
    expect put_definition(lead, suite, 1, cards_with([channel])).json_at("pairs")
      == `{"total":12,"covered":12,"impossible":0,"undecided":0}`
    saved = lead.get("{suite}/definition")
    expect saved.json_at("forbidden") == "[]" and saved.int_at("search_budget") == 10_000
  })
}

test "an edit's suite and revision are checked before its names" {
  with_server(() => {
    lead = sign_in("root")
    suite = add_suite(lead, cards_with([channel]))
    expect put_definition(lead, suite, 1, cards_with([channel])).status() == 200
    debit_twice = cards_with([channel]).replace(`"debit"`, `"debit", "debit"`)
    expect put_definition(lead, suite, 2, debit_twice).status() == 400
    for revision in [1, 3] {
      stale = put_definition(lead, suite, revision, debit_twice)
      expect stale.status() == 409 and stale.text_at("error") == "stale_revision"
    }

    expect put_definition(lead, "/suites/unknown", 2, debit_twice).status() == 404
  })
}

fn numbered(definition: Str) -> Numbered { Numbered(json.decode<Definition>("\{{definition}}")) }

fn add_payments(edit state: State, edit tx: Tx, suite_id: Str) {
  state.suites.insert(suite_id, Suite { name: "Payments", revision: 0 })
  _ = propose_first(numbered(payments).definition).save(edit state, edit tx, suite_id)
}

fn passed() -> Run {
  Run { outcome: :passed, note: "", tester_id: "tom", tester_name: "tom", at: Moment.epoch() }
}

// The race in main.tests can't tell which request was saved first, so these fix the order.
test "a plan that would retire a case as never run isn't saved once it has been" {
  var state = State.empty(), tx = saved_state.fake_tx("ann", Moment.epoch())
  add_payments(edit state, edit tx, "s")
  wider = numbered(with_status())
  proposal = propose_next(state, "s", wider)

  state.add_run(state.current.all().keys()[0], "r", passed())
  expect proposal.save(edit state, edit tx, "s") fails error.Error { status: 409, .. }
  expect propose_next(state, "s", wider).save(edit state, edit tx, "s").kept == 1
}

test "a plan that passed over a retired case as never run isn't saved once it has been" {
  var state = State.empty(), tx = saved_state.fake_tx("ann", Moment.epoch())
  add_payments(edit state, edit tx, "s")
  first = state.current.all().keys()[0]
  _ = propose_next(state, "s", numbered(with_status())).save(edit state, edit tx, "s")
  proposal = propose_next(state, "s", numbered(payments))

  state.add_run(first, "r", passed())
  expect proposal.save(edit state, edit tx, "s") fails error.Error { status: 409, .. }
  expect propose_next(state, "s", numbered(payments)).save(edit state, edit tx, "s").restored == 1
}

test "a plan that would withdraw a follow-up isn't saved once it has been run" {
  var state = State.empty(), tx = saved_state.fake_tx("ann", Moment.epoch())
  add_payments(edit state, edit tx, "s")
  failed = state.current.all().keys()[0]
  asked = propose_follow_ups(state, failed).save(edit state, edit tx, "s")
  follow_ups = state.current.all().keys()[asked.kept..]
  expect follow_ups.size >= 2
  proposal = propose_withdrawal(state, failed)

  state.add_run(follow_ups[0], "r", passed())
  expect proposal.save(edit state, edit tx, "s") fails error.Error { status: 409, .. }
  expect propose_withdrawal(state, failed).save(edit state, edit tx, "s")
    == Changes { kept: asked.kept + 1, retired: asked.added - 1 }
  expect state.retired.all().keys() == follow_ups[1..]
  expect state.retired.all()
    .values()
    .all(row => row == Retirement { revision: 3, reason: :withdrawn })
}

test "a plan can't be saved to another suite" {
  var state = State.empty(), tx = saved_state.fake_tx("ann", Moment.epoch())
  for suite_id in ["s", "t"] { add_payments(edit state, edit tx, suite_id) }
  proposal = propose_next(state, "s", numbered(payments))
  expect proposal.save(edit state, edit tx, "t") fails error.Error { status: 500, .. }
}

type Revising = by_edit | by_follow_ups | by_withdrawal

// Its names take 40 KB, and the first merchant has a new one for each `round`.
fn merchants(round: Int) -> Definition {
  names =
    List<definition.Name>.filled_by(200, n => "{if n == 0 { -round } else { n }}".pad_end(200, '.'))
  Definition {
    parameters: Frozen.of([
      Parameter { name: "merchant", values: names },
      Parameter { name: "card", values: ["debit", "credit"] },
      Parameter { name: "cur", values: ["EUR", "USD"] },
    ]),
  }
}

// Does all that the route does, and has to save a revision.
fn revise(edit state: State, edit tx: Tx, kind: Revising, failed: CaseKey) {
  revision = state.suite("s").revision + 1
  proposal = match kind {
    :by_edit => propose_next(state, "s", Numbered(merchants(revision)))
    :by_follow_ups => propose_follow_ups(state, failed)
    :by_withdrawal => propose_withdrawal(state, failed)
  }

  expect planned_suspects(state, "s", revision, proposal).total > 0
  changes = proposal.save(edit state, edit tx, "s")
  expect changes.added + changes.retired > 0 and report_on(state, failed).revision == revision
}

// Each revision leaves cases for later ones to judge, in the table or retired. Their definitions
// take 6 MB in all.
test "no kind of revision needs memory for the definitions of a long history" {
  set_time_limit(120s)
  var state = State.empty(), tx = saved_state.fake_tx("ann", Moment.epoch())
  state.suites.insert("s", Suite { name: "Merchants", revision: 0 })
  _ = propose_first(merchants(1)).save(edit state, edit tx, "s")
  (history, cases) = (each(Revising.by_edit, :by_follow_ups), state.current.all().keys()[10..160])
  for failed in cases {
    state.add_run(failed, "r", Run { ..passed(), outcome: :failed })
    revise(edit state, edit tx, history, failed)
    if history is :by_edit {
      state.add_run(state.current.all().reversed().keys()[0], "r", passed())
    }
  }

  last = state.current.all().keys()[200]
  state.add_run(last, "r", Run { ..passed(), outcome: :failed })
  tasks.isolated(limits: tasks.Limits { memory: 2 << 20 }, () => {
    var draft = copy state, change = copy tx
    for kind in Revising.all { revise(edit draft, edit change, kind, last) }
  })
}
