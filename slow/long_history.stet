// Takes the built server through long histories of large suites. That takes minutes, so it isn't in
// test/. README.md says how to run it.
import exec
import json
import tasks
import web
import /test/client {
  Definition, Parameter, Revised, Suite, case_ids, ensure, parameters, sign_in, start,
}

fn create(api: web.Client, first: [Parameter]) -> Suite {
  api.post_json<Suite>("/suites", json.encode(Definition { name: "long", parameters: first }))
}

fn redefine(api: web.Client, suite: Suite, revision: Int, next: [Parameter]) -> Revised {
  body = json.encode(Definition { revision, parameters: next })
  sent =
    api.request("/suites/{suite.id}/definition", web.Request { method: "PUT", body: :json(body) })
  json.decode<Revised>(sent.body)
}

fn record(api: web.Client, suite: Suite, case_id: Str, outcome: Str) {
  body = json.object().put("outcome", outcome).finish()
  _ = api.post("/suites/{suite.id}/cases/{case_id}/results", :json(body))
}

fn many_edits(api: web.Client, edit server: exec.Child) {
  var merchants = parameters([998, 2], 200)
  suite = create(api, merchants)
  for revision in 1..=1_500 {
    merchants[0].values[0] = "new{revision}".pad_end(200, '.')
    ensure(redefine(api, suite, revision, merchants).cases == 1_996, "the table keeps its length")
    record(api, suite, case_ids(api, suite)[1_995], "passed")
  }

  _ = exec.stop(server, :kill, 0s)
  server = start()
  ensure(
    redefine(api, suite, 1_501, merchants).revision == 1_502,
    "it takes an edit after a restart",
  )
}

fn many_follow_ups(api: web.Client) {
  suite = create(api, parameters([994, 2, 2, 2], 200))
  ids = case_ids(api, suite)
  ensure(ids.size == 1_988, "each merchant has two cases")
  for failed in ids[..1_500] {
    record(api, suite, failed, "failed")
    _ = api.request("/suites/{suite.id}/cases/{failed}/narrowing", web.Request { method: "POST" })
  }

  sent =
    api.request("/suites/{suite.id}/cases/{ids[0]}/narrowing", web.Request { method: "DELETE" })
  ensure(json.decode<Revised>(sent.body).changes.retired == 3, "the first follow-ups are withdrawn")
}

// Each edit replaces a table of 9,500 run cases of 100 parameters, so the last one reads 85,500.
fn many_run_cases(api: web.Client) {
  var widest = parameters([95, 100] + List.filled(98, 8), 4)
  suite = create(api, widest)
  for revision in 1..=9 {
    ids = case_ids(api, suite)
    ensure(ids.size == 9_500, "the table keeps its length")
    _ = tasks.map_index(20, tester => {
      for index in tester..ids.size by 20 { record(api, suite, ids[index], "passed") }
    })

    widest[0].values = List.filled_by(95, value => "v{value}.{revision}")
    ensure(redefine(api, suite, revision, widest).changes.retired == 9_500, "each case is retired")
  }
}

fn main() {
  var server = start()
  api = sign_in()
  many_run_cases(api)
  many_edits(api, edit server)
  many_follow_ups(api)
  ensure(exec.stop(server, :term, 10s) is :exited(0), "the server stops cleanly")
}
