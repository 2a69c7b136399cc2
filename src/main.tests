// Tests of the whole service: races, failures, and who may do what.
import server/access_test { Customer }
import server/request_search
import server/scenarios
import ./scenes {
  add_person, add_suite, cases_at, hire, payments, post_result, put_definition, race, with_server,
  with_status,
}

with scenarios

test "when two leads edit the same revision, only one succeeds" {
  with_server(() => {
    (root, lea) = (scenes.sign_in("root"), hire("lea", "lead"))
    suite = add_suite(root, payments)
    replies = race(
      () => put_definition(root, suite, 1, with_status()),
      () => put_definition(lea, suite, 1, with_status()),
    )
    expect replies.map(reply => reply.status()).sorted() == [200, 409]
    expect root.get(suite).int_at("revision") == 2
  })
}

test "a result that races with a change of definition stays with its case" {
  with_server(() => {
    (lead, tom) = (scenes.sign_in("root"), hire("tom", "tester"))
    suite = add_suite(lead, payments)
    case = cases_at(tom, "{suite}/cases")[0]
    replies = race(
      () => put_definition(lead, suite, 1, with_status()),
      () => post_result(tom, suite, case.id, "failed"),
    )
    expect replies[1].status() == 201
    expect replies[0].status() == 200 or replies[0].text_at("error") == "try_again"
    all = cases_at(tom, "{suite}/cases") + cases_at(tom, "{suite}/retired-cases")
    failed = scenes.SeenCase { ..case, outcome: "failed" }
    was_too_late = cases_at(tom, "{suite}/retired-cases").any(seen => seen.id == case.id)
    expect all.filter(seen => seen.outcome is not none)
      == [if was_too_late { failed.retired_by(2, "incomplete") } else { failed }]
  })
}

test "whatever fails, a change of definition is saved whole or not at all, and only once" {
  set_time_limit(120s)
  with_server(() => {
    root = scenes.sign_in("root")
    (suite, keyed) = (add_suite(root, payments), root.with_header("idempotency-key", "k"))
    before = cases_at(root, "{suite}/cases")
    reply = simulate(() => put_definition(keyed, suite, 1, with_status()))
    if root.get(suite).int_at("revision") == 1 {
      expect reply.end is not :status(200) and cases_at(root, "{suite}/cases") == before
    }

    expect put_definition(keyed, suite, 1, with_status()).int_at("revision") == 2
    expect cases_at(root, "{suite}/retired-cases")
      == before.map(case => case.retired_by(2, "incomplete"))
    expect root.get(suite).int_at("pairs.covered") == 33
  })
}

// Everyone shares every suite, so a customer here is just a lead, a tester and one who will leave.
fn set_up_team(name: Str) -> Customer {
  (lead, tester) = (hire("{name}-lead", "lead"), hire("{name}-tester", "tester"))
  _ = add_person(scenes.sign_in("root"), "{name}-admin", "admin")
  spare_id = add_person(lead, "{name}-spare", "tester").text_at("id")
  suite = add_suite(lead, payments + `, "search_budget": 5`)
  _ = post_result(tester, suite, lead.get("{suite}/cases").text_at("cases.0.id"), "failed")
  _ = put_definition(lead, suite, 1, with_status() + `, "search_budget": 50`)
  failed = cases_at(lead, "{suite}/cases")[1].id
  _ = post_result(tester, suite, failed, "failed")
  expect lead.post("{suite}/cases/{failed}/narrowing", "").int_at("revision") == 3
  expect lead.delete("{suite}/cases/{failed}/narrowing").int_at("revision") == 4
  expect lead.post("{suite}/cases/{failed}/narrowing", "").int_at("revision") == 5
  Customer {
    people: [lead, tester],
    refused: [
      (tester, "/people/*"),
      (tester, "POST /suites"),
      (tester, "PUT /suites/:id/definition"),
      (tester, "POST /suites/:id/cases/:case_id/narrowing"),
      (tester, "DELETE /suites/:id/cases/:case_id/narrowing"),
    ],
    leavers: [
      (scenes.sign_in("{name}-spare"), lead.new_request("DELETE", "/people/{spare_id}", "")),
    ],
  }
}

test "no route lets in a stranger, or lets a tester act as a lead" {
  set_time_limit(5m)
  access_test.run(with_server, set_up_team, [:shared("/*")])
}

// This sends thousands of generated requests, and fails if one breaks a rule in state.stet, causes
// a panic or gets a 500.
test "no sequence of requests breaks a rule" (seed: request_search.Seed) {
  request_search.run(with_server, seed, set_up_team)
}
