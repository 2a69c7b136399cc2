import server/scenarios { kill, start }
import ./scenes { hire, with_server }

with scenarios

test "a suite is saved once for each idempotency key, even across a crash" {
  with_server(() => {
    lea = hire("lea", "lead").with_header("idempotency-key", "k")
    first = lea.post("/suites", `{"name":"Payments"}`)
    expect first.status() == 201

    kill()
    start([])
    expect lea.post("/suites", `{"name":"Payments"}`).text_at("id") == first.text_at("id")
  })
}

test "a tester can't create a suite" {
  with_server(() => {
    expect hire("tom", "tester").post("/suites", `{"name":"Payments"}`).status() == 403
  })
}
