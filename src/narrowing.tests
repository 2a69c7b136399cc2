import server/scenarios { Reply, TestClient }
import ./scenes {
  SeenCase, add_suite, cards_with, cases_at, channel, hire, post_result, put_definition, sign_in,
  spelled, with_server,
}

with scenarios

// A suite, and the id of the failed case that's being narrowed down.
data Scene { lead: TestClient, suite: Text, failed: Text }

// Adds a suite of card, cur and channel, where debit EUR atm has failed and the rest have passed.
fn the_start() -> Scene {
  lead = sign_in("root")
  suite = add_suite(lead, cards_with([channel]))
  table = cases_at(lead, "{suite}/cases")
  expect table.map(case => spelled(case.values))
    == ["debit EUR atm", "debit USD web", "credit USD atm", "credit EUR web"]

  scene = Scene { lead, suite, failed: table[0].id }
  for index, case in table {
    scene.record(spelled(case.values), if index == 0 { "failed" } else { "passed" })
  }

  scene
}

fn Scene.path(self) -> Text { "{@suite}/cases/{@failed}/narrowing" }
fn Scene.report(self) -> Reply { @lead.get(@path()) }
fn Scene.table(self) -> List<SeenCase> { cases_at(@lead, "{@suite}/cases") }

// Finds a case, which may be retired, by its values.
fn Scene.id_of(self, values: Str) -> Text {
  all = @table() + cases_at(@lead, "{@suite}/retired-cases")
  all.first_where(case => spelled(case.values) == values)?.id else panic("there's no such case")
}

fn Scene.record(self, values: Str, outcome: Str) {
  expect post_result(@lead, @suite, @id_of(values), outcome).status() == 201
}

fn Scene.redefine(self, definition: Str) {
  revision = @lead.get(@suite).int_at("revision")
  expect put_definition(@lead, @suite, revision, definition).status() == 200
}

// One field of each of the report's rows, as JSON without its quotes.
fn Scene.column(self, field: Str) -> List<Text> {
  report = @report()
  List.filled_by(Size(report.int_at("parameters.size")), n => {
    report.json_at("parameters.{n}.{field}").replace(`"`, "")
  })
}

fn Scene.is_refused(self, status: Int, code: Str) -> Bool {
  reply = @report()
  reply.status() == status and reply.text_at("error") == code
}

test "a failed case with no neighbors has every verdict missing, and no cause" {
  with_server(() => {
    scene = the_start()
    report = hire("tom", "tester").get(scene.path())
    expect report.status() == 200 and report.int_at("revision") == 1
    expect report.json_at("parameters.0")
      == `{"parameter":"card","value":"debit","verdict":"missing","case":null,"tried":null}`
    expect scene.column("parameter") == ["card", "cur", "channel"]
    expect scene.column("value") == ["debit", "EUR", "atm"]
    expect scene.column("verdict") == ["missing", "missing", "missing"]
    expect report.json_at("cause") == "null"
  })
}

test "the values of a removed parameter are ignored" {
  with_server(() => {
    scene = the_start()
    scene.redefine(cards_with([]))
    expect scene.column("verdict") == ["matters", "matters"]
    expect scene.column("case") == [scene.id_of("credit EUR web"), scene.id_of("debit USD web")]
    expect scene.column("tried") == ["credit", "USD"]
    expect scene.report().json_at("cause") == `{"card":"debit","cur":"EUR"}`
  })
}

test "a pass comes before a failure, a failure before no result, and then the table's order" {
  with_server(() => {
    lead = sign_in("root")
    suite = add_suite(
      lead,
      `"parameters": [{"name": "a", "values": ["0", "1", "2", "3"]}, {"name": "b", "values": ["x"]}]`,
    )
    table = cases_at(lead, "{suite}/cases")
    scene = Scene { lead, suite, failed: table[0].id }
    scene.record(spelled(table[0].values), "failed")
    expect scene.column("verdict") == ["waiting", "tied"]
    expect scene.column("case") == [table[1].id, "null"]
      and scene.report().json_at("cause") == "null"

    // Each step is a result for one case, and then the verdict and which case gives it.
    for (run, outcome, verdict, witness) in [
      (3, "failed", "ruled_out", 3),
      (2, "failed", "ruled_out", 2),
      (3, "passed", "matters", 3),
      (1, "passed", "matters", 1),
      (1, "failed", "matters", 3),
    ] {
      scene.record(spelled(table[run].values), outcome)
      expect scene.column("verdict") == [verdict, "tied"]
      expect scene.column("case") == [table[witness].id, "null"]
      expect scene.column("tried") == [table[witness].values["a"], "null"]
    }
  })
}

test "only a whole case of the table that has failed can be narrowed down" {
  with_server(() => {
    scene = the_start()
    expect Scene { ..scene, failed: "unknown" }.is_refused(404, "not_found")
    expect Scene { ..scene, suite: "/suites/unknown" }.is_refused(404, "not_found")
    expect Scene { ..scene, suite: the_start().suite }.is_refused(404, "not_found")
    passed = Scene { ..scene, failed: scene.id_of("debit USD web") }
    expect passed.is_refused(409, "not_failed")

    with_auth = cards_with([channel, `{"name": "auth", "values": ["pin", "3ds"]}`])
    scene.redefine(with_auth)
    expect scene.is_refused(409, "incomplete_case") and passed.is_refused(409, "not_failed")
    expect Scene { ..scene, failed: scene.table()[4].id }.is_refused(409, "not_failed")

    scene.redefine(with_auth.replace(`"atm", `, ""))
    expect scene.is_refused(409, "retired_case")
    expect Scene { ..scene, failed: scene.id_of("credit USD atm") }.is_refused(409, "retired_case")
  })
}
