// Takes the built server through the largest table and the hardest search that its limits allow,
// on real sockets and files. Tests of behavior are in src/.
import exec
import json
import random
import web
import ./client {
  Changes, Definition, Narrowed, Pairs, Progress, Report, Revised, Suite, case_ids, ensure,
  parameters, sign_in, start,
}

// It has 100 parameters, 1,000 values, 10,000 cases and names of 200 bytes.
fn largest_table(api: web.Client) -> Suite {
  widest = parameters([100, 100] + List.filled(82, 8) + List.filled(16, 9), 200)
  made =
    api.post_json<Suite>("/suites", json.encode(Definition { name: "large", parameters: widest }))
  ensure(made.cases == 10_000 and made.pairs.covered == made.pairs.total, "every pair is covered")

  ids = case_ids(api, made)
  ensure(Set.of(ids).size == made.cases, "each case is on one page")

  _ = api.post("/suites/{made.id}/cases/{ids[0]}/results", :json(`{"outcome":"failed"}`))
  reordered = json.encode(Definition { revision: 1, parameters: widest.reversed() })
  _ = api.request("/suites/{made.id}/definition", web.Request {
    method: "PUT",
    body: :json(reordered),
  })

  only_in_failures = api.get_json<Pairs>("/suites/{made.id}/pairs-only-in-failures?limit=1000")
  ensure(only_in_failures.total == 100 * 99 / 2, "each pair of the failed case is listed")
  listed = api.get_json<Pairs>("/suites/{made.id}/pairs?limit=1000")
  ensure(listed.total == made.pairs.total, "every pair is listed")
  Suite { ..made, results: Progress { failed: 1 } }
}

// This table has just enough room for a follow-up for each of its 100 parameters.
fn largest_narrowing(api: web.Client) {
  widest = parameters([99, 100] + List.filled(81, 8) + List.filled(17, 9), 200)
  made =
    api.post_json<Suite>("/suites", json.encode(Definition { name: "roomy", parameters: widest }))
  failed = case_ids(api, made)[0]
  _ = api.post("/suites/{made.id}/cases/{failed}/results", :json(`{"outcome":"failed"}`))
  rows = api.get_json<Report>("/suites/{made.id}/cases/{failed}/narrowing").parameters
  ensure(rows.count(row => row.verdict == "missing") == 100, "every verdict is missing")

  for added in [100, 0] {
    sent = api.request("/suites/{made.id}/cases/{failed}/narrowing", web.Request { method: "POST" })
    reply = json.decode<Narrowed>(sent.body)
    ensure(reply.changes.added == added, "each parameter gets one follow-up")
    ensure(reply.revision == 2 and reply.cases == 10_000, "the table is full")
    ensure(reply.narrowing.parameters.all(row => row.verdict == "waiting"), "they're all waiting")
  }

  for retired in [100, 0] {
    sent =
      api.request("/suites/{made.id}/cases/{failed}/narrowing", web.Request { method: "DELETE" })
    reply = json.decode<Revised>(sent.body)
    ensure(reply.changes == Changes { added: 0, retired }, "each follow-up is withdrawn once")
    ensure(reply.revision == 3 and reply.cases == made.cases, "the table is as short as it was")
  }
}

// 5,000 random combinations of seven values are too tangled to settle, so the search has to give
// up.
fn hardest_search(api: web.Client) {
  switches = parameters(List.filled(100, 2), 4)
  var rng = random.new(1)
  forbidden = List.filled_by(5_000, _ => {
    Map.of(rng.sample(switches, 7), switch => (switch.name, switch.values[rng.below(2)]))
  })

  hard = Definition { name: "hard", parameters: switches, forbidden }
  pairs = api.post_json<Suite>("/suites", json.encode(hard)).pairs
  ensure(pairs.undecided > 0, "some pairs are undecided")
  ensure(pairs.covered + pairs.impossible + pairs.undecided == 19_800, "every pair is counted")
}

fn main() {
  var server = start()
  api = sign_in()
  suite = largest_table(api)
  largest_narrowing(api)
  hardest_search(api)

  _ = exec.stop(server, :kill, 0s)
  server = start()
  ensure(api.get_json<Suite>("/suites/{suite.id}") == suite, "the table outlasts a kill")
  ensure(exec.stop(server, :term, 10s) is :exited(0), "the server stops cleanly")
}
