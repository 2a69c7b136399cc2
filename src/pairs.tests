import server/scenarios { Reply, TestClient, kill, start }
import ./scenes {
  add_suite, cards_with, cases_at, channel, hire, holds, pairs_at, payments, post_result,
  put_definition, sign_in, spelled, with_server,
}

with scenarios

test "each pair is on one page, and is covered just if a case holds it" {
  with_server(() => {
    lea = hire("lea", "lead")
    suite = add_suite(lea, payments)
    (table, pairs) = (cases_at(lea, "{suite}/cases"), pairs_at(lea, "{suite}/pairs"))
    expect pairs.size == 21 and Set.of(pairs.map(pair => spelled(pair.values))).size == 21
    for pair in pairs {
      expect (pair.status == "covered") == table.any(case => holds(case.values, pair.values))
    }

    expect pairs_at(lea, "{suite}/pairs?status=impossible").map(pair => spelled(pair.values))
      == ["prepaid USD", "prepaid web", "prepaid branch", "USD atm"]
    expect lea.get("{suite}/pairs?from=nonsense").status() == 400
  })
}

fn suspects_of(client: TestClient, suite: Str) -> List<Text> {
  pairs_at(client, "{suite}/pairs-only-in-failures").map(pair => spelled(pair.values))
}

test "a pair is seen only in failures until some case with it passes" {
  with_server(() => {
    lead = sign_in("root")
    suite = add_suite(lead, payments)
    ids = Map.of(cases_at(lead, "{suite}/cases"), case => (spelled(case.values), case.id))
    expect suspects_of(lead, suite) == []

    _ = post_result(lead, suite, ids["prepaid EUR atm"], "failed")
    expect suspects_of(lead, suite) == ["prepaid EUR", "prepaid atm", "EUR atm"]
    _ = post_result(lead, suite, ids["debit EUR atm"], "passed")
    expect suspects_of(lead, suite) == ["prepaid EUR", "prepaid atm"]
    _ = post_result(lead, suite, ids["prepaid EUR atm"], "passed")
    expect suspects_of(lead, suite) == []
    _ = post_result(lead, suite, ids["debit EUR atm"], "failed")
    expect suspects_of(lead, suite) == ["debit EUR", "debit atm"]
  })
}

test "a change of definition lists them, even if the case that failed is retired" {
  with_server(() => {
    lead = sign_in("root")
    suite = add_suite(lead, payments)
    ids = Map.of(cases_at(lead, "{suite}/cases"), case => (spelled(case.values), case.id))
    _ = post_result(lead, suite, ids["prepaid EUR atm"], "failed")
    reply = put_definition(lead, suite, 1, payments.replace("prepaid", "gift"))
    expect reply.json_at("only_in_failures.pairs")
      == `[{"values":{"currency":"EUR","channel":"atm"},"status":"covered"}]`
    expect suspects_of(lead, suite) == ["EUR atm"]
  })
}

// Records a result for the case of the table that has these values.
fn record(client: TestClient, suite: Str, values: Str, outcome: Str) {
  ids = Map.of(cases_at(client, "{suite}/cases"), case => (spelled(case.values), case.id))
  expect post_result(client, suite, ids[values], outcome).status() == 201
}

// The reply to a revision has these pairs, and so does the list that's read after it.
fn expect_listed(client: TestClient, suite: Str, reply: Reply, pairs: [Text]) {
  expect suspects_of(client, suite) == pairs
  expect reply.json_at("only_in_failures") == client.get("{suite}/pairs-only-in-failures").body
}

const new_channels = `{"name": "channel", "values": ["app", "pos"]}`

test "a retired case's pass doesn't hide a pair that only fails in the table" {
  with_server(() => {
    lead = sign_in("root")
    suite = add_suite(lead, cards_with([channel]))
    for case in cases_at(lead, "{suite}/cases") {
      record(lead, suite, spelled(case.values), "passed")
    }

    expect put_definition(lead, suite, 1, cards_with([new_channels])).int_at("changes.retired") == 4
    for values in cases_at(lead, "{suite}/cases").map(case => spelled(case.values)) {
      record(lead, suite, values, if values == "debit EUR app" { "failed" } else { "passed" })
    }

    failing: List<Text> = ["debit EUR", "debit app", "EUR app"]
    expect suspects_of(lead, suite) == failing
    kill()
    start([])
    expect suspects_of(lead, suite) == failing
    expect_listed(lead, suite, put_definition(lead, suite, 2, cards_with([new_channels])), failing)

    record(lead, suite, "debit EUR app", "passed")
    expect suspects_of(lead, suite) == []
  })
}

test "an edit's reply goes by the table that it leaves" {
  with_server(() => {
    lead = sign_in("root")
    suite = add_suite(lead, cards_with([channel]))
    failed = cases_at(lead, "{suite}/cases")[0].id
    record(lead, suite, "debit EUR atm", "failed")
    expect lead.post("{suite}/cases/{failed}/narrowing", "").status() == 200
    record(lead, suite, "debit EUR web", "passed")
    expect suspects_of(lead, suite) == ["debit atm", "EUR atm"]

    ban = `"forbidden": [{"card": "debit", "cur": "EUR", "channel": "web"}]`
    banned = put_definition(lead, suite, 2, "{cards_with([channel])}, {ban}")
    expect_listed(lead, suite, banned, ["debit EUR", "debit atm", "EUR atm"])

    // Lifting the ban brings the pass back, unless new channels retire the failure too.
    if each(false, true) {
      expect_listed(lead, suite, put_definition(lead, suite, 3, cards_with([new_channels])), [])
    } else {
      lifted = put_definition(lead, suite, 3, cards_with([channel]))
      expect_listed(lead, suite, lifted, ["debit atm", "EUR atm"])
    }
  })
}

test "a retired case's failure is listed while no case has passed the pair" {
  with_server(() => {
    lead = sign_in("root")
    suite = add_suite(lead, cards_with([channel]))
    record(lead, suite, "debit EUR atm", "failed")
    reply = put_definition(lead, suite, 1, cards_with([new_channels]))
    expect_listed(lead, suite, reply, ["debit EUR"])
  })
}
