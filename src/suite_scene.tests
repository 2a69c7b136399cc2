// Helpers for the tests that follow one suite, and name its cases by their values.
import server/scenarios { Reply, TestClient }
import ./scenes {
  SeenCase, add_suite, cards_with, cases_at, channel, pairs_at, post_result, put_definition,
  sign_in, spelled,
}

// A suite, and the case that the narrowing requests are about.
pub data Scene { lead: TestClient, suite: Text, case_id: Text }

// Adds a suite. The scene is about the first case of its table.
pub fn Scene.new(definition: Str) -> Scene {
  lead = sign_in("root")
  suite = add_suite(lead, definition)
  Scene { lead, suite, case_id: lead.get("{suite}/cases?limit=1").text_at("cases.0.id") }
}

// A suite of card, cur and channel, with no results.
pub fn the_start() -> Scene {
  scene = Scene(cards_with([channel]))
  expect scene.table().map(case => spelled(case.values))
    == ["debit EUR atm", "debit USD web", "credit USD atm", "credit EUR web"]
  scene
}

// The same, but its first case has failed.
pub fn one_failure() -> Scene {
  scene = the_start()
  scene.record("debit EUR atm", "failed")
  scene
}

// The same, but the other three have passed.
pub fn rest_passed() -> Scene {
  scene = one_failure()
  for case in scene.table()[1..] { scene.record(spelled(case.values), "passed") }

  scene
}

pub fn forbidding(combination: Str, definition: Str = cards_with([channel])) -> Text {
  "{definition}, \"forbidden\": [{combination}]"
}

pub fn Scene.table(self) -> List<SeenCase> { cases_at(@lead, "{@suite}/cases") }
pub fn Scene.retired(self) -> List<SeenCase> { cases_at(@lead, "{@suite}/retired-cases") }

// Finds a case by its values, in the table or else among the retired ones.
pub fn Scene.id_of(self, values: Str) -> Text {
  all = @table() + @retired()
  all.first_where(case => spelled(case.values) == values)?.id else panic("there's no such case")
}

// The same suite, with requests for another of its cases.
pub fn Scene.about(self, values: Str) -> Scene { Scene { ..self, case_id: @id_of(values) } }

// The same scene, with one `Idempotency-Key` on every request.
pub fn Scene.keyed(self) -> Scene {
  Scene { ..self, lead: @lead.with_header("idempotency-key", "k") }
}

pub fn Scene.record(self, values: Str, outcome: Str) {
  expect post_result(@lead, @suite, @id_of(values), outcome).status() == 201
}

pub fn Scene.retirement(self, values: Str) -> Text {
  @lead.get("{@suite}/cases/{@id_of(values)}").json_at("retired")
}

// Edits the latest revision.
pub fn Scene.put(self, definition: Str) -> Reply {
  put_definition(@lead, @suite, @lead.get(@suite).int_at("revision"), definition)
}

pub fn Scene.redefine(self, definition: Str) { expect @put(definition).status() == 200 }

pub fn Scene.only_in_failures(self) -> List<Text> {
  pairs_at(@lead, "{@suite}/pairs-only-in-failures").map(pair => spelled(pair.values))
}

// A revision's reply has the same pairs seen only in failures as the list that's read now.
pub fn Scene.lists_same_pairs(self, reply: Reply) -> Bool {
  reply.json_at("only_in_failures") == @lead.get("{@suite}/pairs-only-in-failures").body
}

pub fn Scene.path(self) -> Text { "{@suite}/cases/{@case_id}/narrowing" }
pub fn Scene.report(self) -> Reply { @lead.get(@path()) }
pub fn Scene.ask(self) -> Reply { @lead.post(@path(), "") }
pub fn Scene.withdraw(self) -> Reply { @lead.delete(@path()) }

// The values of the case's follow-ups that are in the table.
pub fn Scene.follow_ups(self) -> List<Text> {
  @table().filter(case => case.follow_up_of == @case_id).map(case => spelled(case.values))
}

// One field of each of the report's rows, as JSON without its quotes.
pub fn Scene.column(self, field: Str) -> List<Text> {
  report = @report()
  List.filled_by(Size(report.int_at("parameters.size")), n => {
    report.json_at("parameters.{n}.{field}").replace(`"`, "")
  })
}

// The report and a request for follow-ups both give this error.
pub fn Scene.is_refused(self, status: Int, code: Str) -> Bool {
  [@report(), @ask()].all(reply => reply.status() == status and reply.text_at("error") == code)
}

// What a revision's reply says that it did.
pub data Effect { revision: Int, kept: Int, restored: Int = 0, added: Int = 0, retired: Int = 0 }

pub fn effect_of(reply: Reply) -> Effect {
  expect reply.status() == 200
  Effect {
    revision: reply.int_at("revision"),
    kept: reply.int_at("changes.kept"),
    restored: reply.int_at("changes.restored"),
    added: reply.int_at("changes.added"),
    retired: reply.int_at("changes.retired"),
  }
}
