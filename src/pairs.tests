import server/scenarios
import ./scenes { add_suite, cases_at, hire, holds, pairs_at, payments, spelled, with_server }

with scenarios

test "each pair is on one page, and is covered just if a case holds it" {
  with_server(() => {
    lea = hire("lea", "lead")
    suite = add_suite(lea, payments)
    (table, pairs) = (cases_at(lea, "{suite}/cases"), pairs_at(lea, "{suite}/pairs"))
    expect pairs.size == 21 and Set.of(pairs.map(pair => spelled(pair.values))).size == 21
    for pair in pairs {
      expect (pair.status == "covered") == table.any(case => holds(case.values, pair.values))
    }

    expect pairs_at(lea, "{suite}/pairs?status=impossible").map(pair => spelled(pair.values))
      == ["prepaid USD", "prepaid web", "prepaid branch", "USD atm"]
    expect lea.get("{suite}/pairs?from=nonsense").status() == 400
  })
}
