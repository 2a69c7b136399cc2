// Tests of what a run case counts for when the search can't tell whether it's still valid.
import json
import server/scenarios { TestClient }
import ./scenes {
  Named, SeenCase, add_suite, cards_with, cases_at, channel, holds, pairs_at, payments, post_result,
  put_definition, sign_in, spelled, with_server, with_status,
}
import ./suite_scene { Scene }

with scenarios

const no_budget = `, "search_budget": 0`

// Adds t0, t1 and t2 to `cards_with(others)`, and forbids `doomed` with any two of them equal.
// They have only two values, so that rules it out, which takes a search to see.
fn dooming(doomed: [(Text, Text)], others: [Str] = []) -> Text {
  var forbidden = List<Named>()
  for (first, second) in [("t0", "t1"), ("t0", "t2"), ("t1", "t2")] {
    for value in ["a", "b"] {
      var combination = Map.of_pairs(doomed)
      combination[first] = value
      combination[second] = value
      forbidden.push(combination)
    }
  }

  toggles = `
    {"name": "t0", "values": ["a", "b"]},
    {"name": "t1", "values": ["a", "b"]},
    {"name": "t2", "values": ["a", "b"]}
    `
  cards_with(others + [toggles]) + `, "forbidden": ` + json.encode(forbidden)
}

fn without_debit() -> Text { dooming([("card", "debit")]) }

// Adds a suite and runs all of its cases. Only the one that's spelled `failing` fails.
fn add_run_suite(lead: TestClient, definition: Str, failing: Str = "") -> Text {
  suite = add_suite(lead, definition)
  for case in cases_at(lead, "{suite}/cases") {
    outcome = if spelled(case.values) == failing { "failed" } else { "passed" }
    expect post_result(lead, suite, case.id, outcome).status() == 201
  }

  suite
}

fn cases_marked(client: TestClient, suite: Str, unsettled: Bool) -> List<SeenCase> {
  cases_at(client, "{suite}/cases").filter(case => case.unsettled == unsettled)
}

test "an unsettled case stays with its result, but covers no pair" {
  with_server(() => {
    lead = sign_in("root")
    suite = add_run_suite(lead, cards_with([]))
    reply = put_definition(lead, suite, 1, without_debit() + no_budget)
    expect reply.int_at("pairs.total") == 40 and reply.int_at("pairs.covered") <= 32
    covered = pairs_at(lead, "{suite}/pairs?status=covered")
    expect not covered.any(pair => pair.values.get("card") == "debit")

    unsettled = cases_marked(lead, suite, unsettled: true)
    expect unsettled.map(case => spelled(case.values)).sorted() == ["debit EUR", "debit USD"]
    expect unsettled.all(case => case.outcome == "passed")
    expect reply.int_at("changes.kept") == 4 and reply.int_at("results.passed") == 4
    expect reply.int_at("unsettled_cases") == 2
    expect reply.int_at("cases") == 4 + reply.int_at("changes.added")
  })
}

test "a case that comes back unsettled covers no pair either" {
  with_server(() => {
    lead = sign_in("root")
    suite = add_run_suite(lead, cards_with([]))
    expect put_definition(lead, suite, 1, without_debit() + no_budget).status() == 200
    debit_cases = cases_marked(lead, suite, unsettled: true)

    settled = put_definition(lead, suite, 2, without_debit())
    expect settled.json_at("pairs") == `{"total":40,"covered":32,"impossible":8,"undecided":0}`
    expect settled.int_at("unsettled_cases") == 0
    expect debit_cases.map(case => lead.get("{suite}/cases/{case.id}").text_at("retired.reason"))
      == ["impossible", "impossible"]

    starved = put_definition(lead, suite, 3, without_debit() + no_budget)
    expect cases_marked(lead, suite, unsettled: true) == debit_cases
    expect starved.int_at("changes.restored") == 2 and starved.int_at("changes.added") == 0
    expect starved.int_at("pairs.covered") == 32
  })
}

test "a pair that only an unsettled case holds is searched for like any other" {
  with_server(() => {
    lead = sign_in("root")
    suite = add_run_suite(lead, cards_with([channel]))
    definition = dooming([("card", "debit"), ("channel", "atm")], [channel])
    expect put_definition(lead, suite, 1, definition + no_budget).status() == 200
    expect cases_marked(lead, suite, unsettled: true).map(case => spelled(case.values))
      == ["debit EUR atm"]

    settled = cases_marked(lead, suite, unsettled: false)
    for pair in pairs_at(lead, "{suite}/pairs") {
      is_held = settled.any(case => holds(case.values, pair.values))
      expect (pair.status == "covered") == is_held
      match spelled(pair.values) {
        "debit atm" => expect not is_held
        "debit EUR" | "debit USD" => expect is_held or pair.status == "undecided"
        else => {}
      }
    }

    expect put_definition(lead, suite, 2, definition).json_at("pairs")
      == `{"total":60,"covered":59,"impossible":1,"undecided":0}`
  })
}

test "an unsettled case that failed still counts toward the pairs seen only in failures" {
  with_server(() => {
    lead = sign_in("root")
    suite = add_run_suite(lead, cards_with([]), failing: "debit EUR")
    reply = put_definition(lead, suite, 1, without_debit() + no_budget)
    only_in_failures = pairs_at(lead, "{suite}/pairs-only-in-failures")
    expect only_in_failures.map(pair => spelled(pair.values)) == ["debit EUR"]
    expect only_in_failures[0].status != "covered"
    expect reply.json_at("only_in_failures") == lead.get("{suite}/pairs-only-in-failures").body
  })
}

// `payments` with two more parameters. A prepaid card can't go with any mix of them, which takes a
// search to see.
fn without_prepaid() -> Text {
  mixes = `
    {"card": "prepaid", "status": "new", "region": "eu"},
    {"card": "prepaid", "status": "new", "region": "us"},
    {"card": "prepaid", "status": "vip", "region": "eu"},
    {"card": "prepaid", "status": "vip", "region": "us"},
    `
  with_status()
    .replace(`"parameters": [`, `"parameters": [{"name": "region", "values": ["eu", "us"]},`)
    .replace(`"forbidden": [`, `"forbidden": [` + mixes)
}

test "a run case that the search couldn't judge is marked, until a larger budget settles it" {
  with_server(() => {
    scene = Scene(payments)
    (lead, suite, run_id) = (scene.lead, scene.suite, scene.id_of("prepaid EUR atm"))
    scene.record("prepaid EUR atm", "passed")

    // The case stays, is retired, and then comes back.
    for budget in [0, 10, 0] {
      reply = scene.put("{without_prepaid()}, \"search_budget\": {budget}")
      undecided = pairs_at(lead, "{suite}/pairs?status=undecided").map(pair => spelled(pair.values))
      expect undecided.join(", ") == if budget == 0 { "prepaid EUR, prepaid atm" } else { "" }
      expect scene.table().any(case => case.id == run_id) == (budget == 0)
      expect reply.int_at("unsettled_cases") == if budget == 0 { 1 } else { 0 }
      expect lead.get("{suite}/cases/{run_id}").json_at("unsettled") == "{budget == 0}"
    }
  })
}
