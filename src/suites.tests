import server/scenarios { anonymous, kill, start }
import ./scenes { add_suite, hire, payments, post_suite, refuses_field, with_server }

with scenarios

test "a new suite has a table, and a count of its pairs" {
  with_server(() => {
    (suite, tom) = (add_suite(hire("lea", "lead"), payments), hire("tom", "tester"))
    shown = tom.get(suite)
    expect shown.json_at("pairs") == `{"total":21,"covered":17,"impossible":4,"undecided":0}`
    expect shown.int_at("cases") == 7 and shown.int_at("revision") == 1
    expect tom.get("{suite}/definition").json_at("forbidden.2")
      == `{"currency":"USD","channel":"atm"}`
    expect tom.get("/suites").text_at("suites.0.name") == "Payments"
    expect tom.get("/suites/other").status() == 404
    expect anonymous().get(suite).status() == 401
  })
}

test "a suite is saved once for each idempotency key, even across a crash" {
  with_server(() => {
    lea = hire("lea", "lead").with_header("idempotency-key", "k")
    first = post_suite(lea, payments)
    expect first.status() == 201

    kill()
    start([])
    expect post_suite(lea, payments).text_at("id") == first.text_at("id")
    expect lea.get("/suites").int_at("suites.size") == 1
  })
}

test "a tester can't create a suite" {
  with_server(() => {
    expect post_suite(hire("tom", "tester"), payments).status() == 403
  })
}

test "a mistake in a definition is refused, and not ignored" {
  with_server(() => {
    lea = hire("lea", "lead")
    misnamed = post_suite(lea, payments.replace(`"currency": "USD"`, `"currency": "usd"`))
    expect misnamed.status() == 400 and misnamed.text_at("field") == "forbidden[2]"
    expect post_suite(lea, payments.replace("forbidden", "forbiden")).status() == 400
    expect post_suite(lea, payments + `, "search_budget": -1`).status() == 400
    expect lea.get("/suites").int_at("suites.size") == 0
  })
}

test "a suite's name has 1 to 200 bytes, however few characters that is" {
  with_server(() => {
    (lea, longest) = (hire("lea", "lead"), "é".repeat(100))
    expect post_suite(lea, payments, name: longest).status() == 201
    expect refuses_field(post_suite(lea, payments, name: longest + "x"), "name")
    expect refuses_field(post_suite(lea, payments, name: ""), "name")
  })
}

test "a definition that allows no case has only impossible pairs" {
  with_server(() => {
    nothing =
      payments.replace(`"forbidden": [`, `"forbidden": [{"currency":"EUR"},{"currency":"USD"},`)
    created = post_suite(hire("lea", "lead"), nothing)
    expect created.int_at("cases") == 0 and created.int_at("pairs.impossible") == 21
  })
}
