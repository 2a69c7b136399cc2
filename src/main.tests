// These tests run the real server on a simulated network, disk and clock.
import server/scenarios { anonymous, as_user, kill, start }

test "a suite is saved once for each idempotency key, even across a crash" with scenarios {
  scenarios.run(main, () => {
    joined = anonymous().post("/join", "name=ann&password=ann+password", :form)
    ann = as_user("ann").with_login(joined).with_header("idempotency-key", "k")
    first = ann.post("/suites", `{"name":"Payments"}`)
    expect first.status() == 201

    kill()
    start([])
    expect ann.post("/suites", `{"name":"Payments"}`).text_at("id") == first.text_at("id")
  })
}
