import server/scenarios
import ./scenes { add_suite, cases_at, hire, payments, spelled, with_server }

with scenarios

test "a tester gets a table of whole cases, none of them forbidden" {
  with_server(() => {
    (suite, tom) = (add_suite(hire("lea", "lead"), payments), hire("tom", "tester"))
    table = cases_at(tom, "{suite}/cases")
    expect table.size == 7
      and table.all(case => case.values.keys() == ["card", "currency", "channel"])
    rows = table.map(case => spelled(case.values))
    expect rows.filter(row => row.contains("prepaid")) == ["prepaid EUR atm"]
    expect not rows.any(row => row.contains("USD atm"))
    expect tom.get("{suite}/cases/{table[6].id}").json_at("values") == json.encode(table[6].values)
  })
}

test "a case is found only in its own suite" {
  with_server(() => {
    lea = hire("lea", "lead")
    (suite, other) = (add_suite(lea, payments), add_suite(lea, payments))
    id = lea.get("{suite}/cases").text_at("cases.0.id")
    expect lea.get("{other}/cases/{id}").status() == 404
    expect lea.get("/suites/none/cases").status() == 404
  })
}
