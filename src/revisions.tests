import server/scenarios { TestClient }
import ./scenes {
  SeenCase, add_suite, cards_with, cases_at, channel, payments, post_result, put_definition,
  sign_in, spelled, with_server, with_status,
}

with scenarios

// Runs a scene on a new `payments` suite, with its lead, its path and its table.
fn with_suite(scene: fn(TestClient, Text, List<SeenCase>)) {
  with_server(() => {
    lead = sign_in("root")
    suite = add_suite(lead, payments)
    scene(lead, suite, cases_at(lead, "{suite}/cases"))
  })
}

fn prepaid(table: [SeenCase]) -> SeenCase {
  table.first_where(case => spelled(case.values) == "prepaid EUR atm") else panic("it's missing")
}

test "a new value keeps every case, and adds only what's missing" {
  with_suite((lead, suite, before) => {
    reply = put_definition(lead, suite, 1, payments.replace(`["EUR"`, `["GBP", "EUR"`))
    expect reply.json_at("changes") == `{"kept":7,"restored":0,"added":3,"retired":0}`
    expect reply.json_at("pairs") == `{"total":27,"covered":23,"impossible":4,"undecided":0}`
    after = cases_at(lead, "{suite}/cases")
    expect after[..7] == before and after[7..].all(case => case.values["currency"] == "GBP")
  })
}

test "a new parameter leaves a run case as it was, and replaces those that weren't run" {
  with_suite((lead, suite, before) => {
    run = prepaid(before)
    expect post_result(lead, suite, run.id, "passed").status() == 201
    reply = put_definition(lead, suite, 1, with_status())
    expect reply.int_at("changes.kept") == 1 and reply.int_at("changes.retired") == 6
    expect reply.int_at("pairs.covered") == 33

    after = cases_at(lead, "{suite}/cases")
    expect after[0] == SeenCase { ..run, outcome: "passed" }
    expect after[1..].all(case => case.values.size == 4 and case.outcome is none)
    expect after[1..].count(case => case.values["card"] == "prepaid") == 2
    expect lead.get("{suite}/retired-cases").text_at("cases.0.retired.reason") == "incomplete"
  })
}

test "a run case that's no longer valid is retired with its result, and comes back with it" {
  with_suite((lead, suite, before) => {
    run = prepaid(before)
    expect post_result(lead, suite, run.id, "failed").status() == 201
    failed = SeenCase { ..run, outcome: "failed" }
    (reason, definition) = each(
      ("forbidden", payments.replace(`"forbidden": [`, `"forbidden": [{"card": "prepaid"},`)),
      ("value_removed", payments.replace("prepaid", "gift")),
      (
        "impossible",
        with_status().replace(
          `"forbidden": [`,
          `"forbidden": [{"card":"prepaid","status":"new"},{"channel":"atm","status":"vip"},`,
        ),
      ),
    )

    expect put_definition(lead, suite, 1, definition).int_at("results.failed") == 0
    expect cases_at(lead, "{suite}/retired-cases").has(failed.retired_by(2, reason))
    expect lead.get("{suite}/cases/{run.id}").text_at("retired.reason") == reason

    expect put_definition(lead, suite, 2, payments).int_at("changes.restored") == 1
    expect prepaid(cases_at(lead, "{suite}/cases")) == failed
  })
}

test "a late result goes to the retired case, and not to its replacement" {
  with_suite((lead, suite, before) => {
    expect put_definition(lead, suite, 1, with_status()).status() == 200
    expect post_result(lead, suite, before[0].id, "passed").status() == 201
    expect lead.get(suite).int_at("results.passed") == 0
    expect cases_at(lead, "{suite}/retired-cases")[0]
      == SeenCase { ..before[0], outcome: "passed" }.retired_by(2, "incomplete")
  })
}

test "a removed parameter stays in the cases that had it" {
  with_server(() => {
    lead = sign_in("root")
    suite = add_suite(lead, with_status())
    before = cases_at(lead, "{suite}/cases")
    expect put_definition(lead, suite, 1, payments).int_at("pairs.total") == 21
    expect cases_at(lead, "{suite}/cases") == before
  })
}

test "an edit or a page of an old revision is refused, but a repeat gets its first reply" {
  with_suite((lead, suite, _) => {
    cursor = lead.get("{suite}/pairs?limit=1").text_at("next")
    keyed = lead.with_header("idempotency-key", "k")
    for _ in 0..2 {
      expect put_definition(keyed, suite, 1, with_status()).int_at("revision") == 2
    }

    expect put_definition(lead, suite, 1, payments).text_at("error") == "stale_revision"
    expect lead.get("{suite}/pairs?from={cursor}").status() == 409
    expect lead.put("{suite}/definition", lead.get("{suite}/definition").body)
        .int_at("changes.added")
      == 0
  })
}

test "an edit that leaves out the forbidden combinations and the budget resets them" {
  with_server(() => {
    lead = sign_in("root")
    extras = `"forbidden": [{"cur": "USD", "channel": "atm"}], "search_budget": 5`
    suite = add_suite(lead, "{cards_with([channel])}, {extras}")
    expect put_definition(lead, suite, 1, cards_with([channel])).json_at("pairs")
      == `{"total":12,"covered":12,"impossible":0,"undecided":0}`
    saved = lead.get("{suite}/definition")
    expect saved.json_at("forbidden") == "[]" and saved.int_at("search_budget") == 10_000
  })
}

test "an edit's suite and revision are checked before its names" {
  with_server(() => {
    lead = sign_in("root")
    suite = add_suite(lead, cards_with([channel]))
    expect put_definition(lead, suite, 1, cards_with([channel])).status() == 200
    debit_twice = cards_with([channel]).replace(`"debit"`, `"debit", "debit"`)
    expect put_definition(lead, suite, 2, debit_twice).status() == 400
    for revision in [1, 3] {
      stale = put_definition(lead, suite, revision, debit_twice)
      expect stale.status() == 409 and stale.text_at("error") == "stale_revision"
    }

    expect put_definition(lead, "/suites/unknown", 2, debit_twice).status() == 404
  })
}
