// Helpers for the tests that run the real server on a simulated network, disk and clock.
import json { Json }
import tasks
import server/scenarios { Reply, TestClient, anonymous, as_user }
import ./main

pub fn with_server(scene: fn()) {
  scenarios.run(main.main, settings: ["ADMIN_NAME=root", "ADMIN_PASSWORD=root password"], scene)
}

pub fn try_login(name: Str, password: Str) -> Reply {
  anonymous().post("/login", json.object().put("name", name).put("password", password).finish())
}

pub fn sign_in(name: Str) -> TestClient {
  as_user(name).with_login(try_login(name, "{name} password"))
}

pub fn add_person(by: TestClient, name: Str, role: Str) -> Reply {
  person = json.object().put("name", name).put("password", "{name} password").put("role", role)
  by.post("/people", person.finish())
}

// Has the admin add someone, and returns them signed in.
pub fn hire(name: Str, role: Str) -> TestClient {
  expect add_person(sign_in("root"), name, role).status() == 201
  sign_in(name)
}

// Three of its 21 pairs are forbidden, and those make a fourth impossible: prepaid cards work only
// at an ATM, which has no dollars.
pub const payments = `
  "parameters": [
    {"name": "card", "values": ["debit", "credit", "prepaid"]},
    {"name": "currency", "values": ["EUR", "USD"]},
    {"name": "channel", "values": ["atm", "web", "branch"]}
  ],
  "forbidden": [
    {"card": "prepaid", "channel": "web"},
    {"card": "prepaid", "channel": "branch"},
    {"currency": "USD", "channel": "atm"}
  ]
  `

// Two cards and two currencies, which take four cases, and then any other parameters.
pub fn cards_with(others: [Str]) -> Text {
  var parameters =
    `{"name": "card", "values": ["debit", "credit"]}, {"name": "cur", "values": ["EUR", "USD"]}`
  for other in others { parameters += ", {other}" }

  "\"parameters\": [{parameters}]"
}

pub const channel = `{"name": "channel", "values": ["atm", "web"]}`

pub fn post_suite(lead: TestClient, definition: Str, name: Str = "Payments") -> Reply {
  lead.post("/suites", "\{\"name\": {json.quote(name)}, {definition}}")
}

// Returns the new suite's path.
pub fn add_suite(lead: TestClient, definition: Str) -> Text {
  "/suites/{post_suite(lead, definition).text_at("id")}"
}

pub fn put_definition(lead: TestClient, suite: Str, revision: Int, definition: Str) -> Reply {
  lead.put("{suite}/definition", "\{\"revision\": {revision}, {definition}}")
}

// `payments` with a fourth parameter.
pub fn with_status() -> Text {
  payments.replace(
    `"parameters": [`,
    `"parameters": [{"name": "status", "values": ["new", "vip"]},`,
  )
}

pub fn post_result(tester: TestClient, suite: Str, case_id: Str, outcome: Str) -> Reply {
  tester.post("{suite}/cases/{case_id}/results", json.object().put("outcome", outcome).finish())
}

// Sends two requests at once, with no faults, and with the server's tasks in every order.
pub fn race(first: fn() -> Reply, second: fn() -> Reply) -> List<Reply> {
  simulate(only: [], () => tasks.map_index(2, n => if n == 0 { first() } else { second() }))
}

pub fn error_of(reply: Reply) -> Text? {
  if reply.status() < 400 { none } else { reply.text_at("error") }
}

// The request was refused for what it had in this field.
pub fn refuses_field(reply: Reply, field: Str) -> Bool {
  reply.status() == 400
    and reply.text_at("error") == "bad_request"
    and reply.text_at("field") == field
}

pub type Named = Map<Text, Text>

pub data SeenCase {
  id: Text,
  revision: Int,
  values: Named,
  outcome: Text?,
  unsettled: Bool,
  retired: Retired?,
  follow_up_of: Text?,
}

pub data Retired { revision: Int, reason: Text }

// The same case, as it's shown once that revision has retired it.
pub fn SeenCase.retired_by(self, revision: Int, reason: Str) -> SeenCase {
  SeenCase { ..self, retired: Retired { revision, reason } }
}

pub data SeenPair { values: Named, status: Text }
data Page is Json { cases: List<SeenCase> = [], pairs: List<SeenPair> = [], next: Text? }

// Reads a list to its end, a few items at a time.
fn all_pages(client: TestClient, path: Str, start: Str = "") -> List<Page> {
  var pages = List<Page>(), from = Text(start)
  loop {
    reply = client.get("{path}{if path.has('?') { "&" } else { "?" }}limit=6&from={from}")
    expect reply.status() == 200
    page = json.decode<Page>(reply.body) catch e { panic("{e}") }
    pages.push(page)
    from = page.next else return pages
  }
}

pub fn cases_at(client: TestClient, path: Str, from: Str = "") -> List<SeenCase> {
  all_pages(client, path, from).flat_map(page => page.cases)
}

pub fn pairs_at(client: TestClient, path: Str) -> List<SeenPair> {
  all_pages(client, path).flat_map(page => page.pairs)
}

pub fn holds(values: Named, part: Named) -> Bool {
  part.all((name, value) => values.get(name) == value)
}

// As in "debit EUR atm".
pub fn spelled(values: Named) -> Text { values.values().join(" ") }
