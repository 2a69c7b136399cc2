import tasks
import server/scenarios { TestClient }
import ./scenes {
  add_suite, cases_at, hire, payments, post_result, refuses_field, sign_in, with_server,
}

with scenarios

test "a case keeps every result, and counts by its latest" {
  with_server(() => {
    (suite, tom) = (add_suite(hire("lea", "lead"), payments), hire("tom", "tester"))
    ids = cases_at(tom, "{suite}/cases").map(case => case.id)
    path = "{suite}/cases/{ids[0]}/results"
    expect tom.post(path, `{"outcome":"failed","note":"BUG-7"}`).text_at("tester") == "tom"
    expect post_result(tom, suite, ids[0], "passed").status() == 201
    expect post_result(tom, suite, ids[2], "failed").status() == 201

    expect cases_at(tom, "{suite}/cases").map(case => case.outcome else "")
      == ["passed", "", "failed", "", "", "", ""]
    expect tom.get(suite).json_at("results") == `{"passed":1,"failed":1,"not_run":5}`
    history = tom.get(path)
    expect history.int_at("results.size") == 2 and history.text_at("results.0.note") == "BUG-7"
  })
}

test "a result needs an outcome, and a case of that suite" {
  with_server(() => {
    lea = hire("lea", "lead")
    (suite, other) = (add_suite(lea, payments), add_suite(lea, payments))
    id = lea.get("{suite}/cases").text_at("cases.0.id")
    expect post_result(lea, suite, id, "maybe").status() == 400
    expect post_result(lea, other, id, "passed").status() == 404
    expect lea.get("{other}/cases/{id}/results").status() == 404
  })
}

test "a note has at most 4,000 bytes, however few characters that is" {
  with_server(() => {
    root = sign_in("root")
    suite = add_suite(root, payments)
    path = "{suite}/cases/{cases_at(root, "{suite}/cases")[0].id}/results"
    longest = json.object().put("outcome", "passed").put("note", "é".repeat(2_000)).finish()
    expect root.post(path, longest).status() == 201
    expect refuses_field(root.post(path, longest.replace(`é"`, `éx"`)), "note")
  })
}

test "a result outlasts its tester's account" {
  with_server(() => {
    (root, tom) = (sign_in("root"), hire("tom", "tester"))
    suite = add_suite(root, payments)
    id = tom.get("{suite}/cases").text_at("cases.0.id")
    expect post_result(tom, suite, id, "passed").status() == 201
    expect root.delete("/people/{root.get("/people").text_at("people.1.id")}").status() == 204
    expect root.get("{suite}/cases/{id}/results").text_at("results.0.tester") == "tom"
  })
}

fn keyed(client: TestClient, n: Int) -> TestClient { client.with_header("idempotency-key", "k{n}") }

// `simulate` runs this many times, with a crash, a power loss or a bad disk at each step in turn.
test "whatever fails, an acknowledged result is kept and a retry doesn't save it twice" {
  set_time_limit(120s)
  with_server(() => {
    root = sign_in("root")
    suite = add_suite(root, payments)
    id = root.get("{suite}/cases").text_at("cases.0.id")
    replies =
      simulate(() => tasks.map_index(3, n => post_result(keyed(root, n), suite, id, "failed")))
    saved = root.get("{suite}/cases/{id}/results")
    for reply in replies {
      if reply.end is :status(201) { expect saved.contains(reply.text_at("id")) }
    }

    for n in 0..3 {
      expect post_result(keyed(root, n), suite, id, "failed").status() == 201
    }

    expect root.get("{suite}/cases/{id}/results").int_at("results.size") == 3
  })
}
