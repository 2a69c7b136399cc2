import server/scenarios { kill, start }
import ./scenes {
  SeenCase, add_suite, cards_with, cases_at, channel, hire, payments, post_result, put_definition,
  sign_in, spelled, with_server,
}

with scenarios

test "a tester gets a table of whole cases, none of them forbidden" {
  with_server(() => {
    (suite, tom) = (add_suite(hire("lea", "lead"), payments), hire("tom", "tester"))
    table = cases_at(tom, "{suite}/cases")
    expect table.size == 7
      and table.all(case => case.values.keys() == ["card", "currency", "channel"])
    rows = table.map(case => spelled(case.values))
    expect rows.filter(row => row.contains("prepaid")) == ["prepaid EUR atm"]
    expect not rows.any(row => row.contains("USD atm"))
    expect tom.get("{suite}/cases/{table[6].id}").json_at("values") == json.encode(table[6].values)
  })
}

test "a case is found only in its own suite" {
  with_server(() => {
    lea = hire("lea", "lead")
    (suite, other) = (add_suite(lea, payments), add_suite(lea, payments))
    id = lea.get("{suite}/cases").text_at("cases.0.id")
    expect lea.get("{other}/cases/{id}").status() == 404
    expect lea.get("/suites/none/cases").status() == 404
  })
}

test "the next page of an earlier revision's cases is refused" {
  with_server(() => {
    lead = sign_in("root")
    suite = add_suite(lead, cards_with([]))
    for done, list in ["cases", "retired-cases"] {
      (path, revision) = ("{suite}/{list}?limit=2", done + 1)
      first = lead.get(path)
      expect put_definition(lead, suite, revision, cards_with([channel])).status() == 200

      rest = lead.get("{path}&from={first.text_at("next")}")
      expect rest.status() == 409 and rest.text_at("error") == "stale_revision"
      expect first.int_at("revision") == revision
      expect lead.get(path).int_at("revision") == revision + 1
    }
  })
}

test "the next page outlasts a result, a refused edit, another suite's edit and a restart" {
  with_server(() => {
    lead = sign_in("root")
    (suite, other) = (add_suite(lead, cards_with([])), add_suite(lead, cards_with([])))
    table = cases_at(lead, "{suite}/cases")
    next = lead.get("{suite}/cases?limit=2").text_at("next")

    expect post_result(lead, suite, table[2].id, "failed").status() == 201
    expect put_definition(lead, suite, 1, cards_with([channel, channel])).status() == 400
    expect put_definition(lead, other, 1, cards_with([channel])).status() == 200
    kill()
    start([])

    expect cases_at(lead, "{suite}/cases", next)
      == [SeenCase { ..table[2], outcome: "failed" }, table[3]]
    expect lead.get("{suite}/cases?limit=2&from={next}").json_at("next") == "null"
  })
}
