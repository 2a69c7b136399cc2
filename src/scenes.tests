// Helpers for the tests that run the real server on a simulated network, disk and clock.
import json
import server/scenarios { Reply, TestClient, anonymous, as_user }
import ./main

pub fn with_server(scene: fn()) {
  scenarios.run(main.main, settings: ["ADMIN_NAME=root", "ADMIN_PASSWORD=root password"], scene)
}

pub fn try_login(name: Str, password: Str) -> Reply {
  anonymous().post("/login", json.object().put("name", name).put("password", password).finish())
}

pub fn sign_in(name: Str) -> TestClient {
  as_user(name).with_login(try_login(name, "{name} password"))
}

pub fn add_person(by: TestClient, name: Str, role: Str) -> Reply {
  person = json.object().put("name", name).put("password", "{name} password").put("role", role)
  by.post("/people", person.finish())
}

// Has the admin add someone, and returns them signed in.
pub fn hire(name: Str, role: Str) -> TestClient {
  expect add_person(sign_in("root"), name, role).status() == 201
  sign_in(name)
}

// Three of its 21 pairs are forbidden, and those make a fourth impossible: prepaid cards work only
// at an ATM, which has no dollars.
pub const payments = `
  "parameters": [
    {"name": "card", "values": ["debit", "credit", "prepaid"]},
    {"name": "currency", "values": ["EUR", "USD"]},
    {"name": "channel", "values": ["atm", "web", "branch"]}
  ],
  "forbidden": [
    {"card": "prepaid", "channel": "web"},
    {"card": "prepaid", "channel": "branch"},
    {"currency": "USD", "channel": "atm"}
  ]
  `

pub fn post_suite(lead: TestClient, definition: Str) -> Reply {
  lead.post("/suites", "\{\"name\": \"Payments\", {definition}}")
}

// Returns the new suite's path.
pub fn add_suite(lead: TestClient, definition: Str) -> Text {
  "/suites/{post_suite(lead, definition).text_at("id")}"
}
