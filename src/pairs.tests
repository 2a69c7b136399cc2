import server/scenarios { TestClient }
import ./scenes {
  add_suite, cases_at, hire, holds, pairs_at, payments, post_result, put_definition, sign_in,
  spelled, with_server,
}

with scenarios

test "each pair is on one page, and is covered just if a case holds it" {
  with_server(() => {
    lea = hire("lea", "lead")
    suite = add_suite(lea, payments)
    (table, pairs) = (cases_at(lea, "{suite}/cases"), pairs_at(lea, "{suite}/pairs"))
    expect pairs.size == 21 and Set.of(pairs.map(pair => spelled(pair.values))).size == 21
    for pair in pairs {
      expect (pair.status == "covered") == table.any(case => holds(case.values, pair.values))
    }

    expect pairs_at(lea, "{suite}/pairs?status=impossible").map(pair => spelled(pair.values))
      == ["prepaid USD", "prepaid web", "prepaid branch", "USD atm"]
    expect lea.get("{suite}/pairs?from=nonsense").status() == 400
  })
}

fn suspects_of(client: TestClient, suite: Str) -> List<Text> {
  pairs_at(client, "{suite}/pairs-only-in-failures").map(pair => spelled(pair.values))
}

test "a pair is seen only in failures until some case with it passes" {
  with_server(() => {
    lead = sign_in("root")
    suite = add_suite(lead, payments)
    ids = Map.of(cases_at(lead, "{suite}/cases"), case => (spelled(case.values), case.id))
    expect suspects_of(lead, suite) == []

    _ = post_result(lead, suite, ids["prepaid EUR atm"], "failed")
    expect suspects_of(lead, suite) == ["prepaid EUR", "prepaid atm", "EUR atm"]
    _ = post_result(lead, suite, ids["debit EUR atm"], "passed")
    expect suspects_of(lead, suite) == ["prepaid EUR", "prepaid atm"]
    _ = post_result(lead, suite, ids["prepaid EUR atm"], "passed")
    expect suspects_of(lead, suite) == []
    _ = post_result(lead, suite, ids["debit EUR atm"], "failed")
    expect suspects_of(lead, suite) == ["debit EUR", "debit atm"]
  })
}

test "a change of definition lists them, even if the case that failed is retired" {
  with_server(() => {
    lead = sign_in("root")
    suite = add_suite(lead, payments)
    ids = Map.of(cases_at(lead, "{suite}/cases"), case => (spelled(case.values), case.id))
    _ = post_result(lead, suite, ids["prepaid EUR atm"], "failed")
    reply = put_definition(lead, suite, 1, payments.replace("prepaid", "gift"))
    expect reply.json_at("only_in_failures.pairs")
      == `[{"values":{"currency":"EUR","channel":"atm"},"status":"covered"}]`
    expect suspects_of(lead, suite) == ["EUR atm"]
  })
}
