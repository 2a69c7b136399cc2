// Takes the server through random histories of edits and results, and compares all that it says
// with a slow model. The model works on names, and uses none of the service's code.
import json { Json }
import random { Rng }
import server/scenarios { Reply, TestClient }
import ./scenes {
  Named, Retired, SeenCase, SeenPair, cases_at, holds, pairs_at, post_result, sign_in, with_server,
}

data Column is Json { name: Text, values: List<Text> }

// A random draft has at most 81 mixes of values, so no search can meet this many dead ends.
const ample_budget = 1_000

data Draft is Json {
  name: Text? = none,
  revision: Int? = none,
  parameters: List<Column>,
  forbidden: List<Named>,
  search_budget: Int = ample_budget,
}

// The names come from a small pool and in any order, so that edits add, remove and move them.
fn random_columns(edit rng: Rng) -> List<Column> {
  (names, values) = (List<Text>.filled_by(4, n => "p{n}"), List<Text>.filled_by(3, n => "v{n}"))
  rng.sample(names, Size(rng.between(2, 4))).map(name => {
    Column { name, values: rng.sample(values, Size(rng.between(2, 3))) }
  })
}

// Half of the edits leave the columns of the last draft as they were, so that more cases stay.
fn random_draft(edit rng: Rng, last: [Column]) -> Draft {
  var parameters = random_columns(edit rng)
  if rng.chance(0.5) {
    parameters = last + parameters.filter(column => not last.any(it => it.name == column.name))
  }

  var forbidden = List.filled_by(rng.below(5), _ => {
    size = if rng.below(6) == 0 { 1 } else { rng.between(2, min(3, parameters.size)) }
    Map.of(rng.sample(parameters, Size(size)), column => {
      (column.name, column.values[rng.below(column.values.size)])
    })
  })

  // This rules out a value by way of two other columns, which takes a search to see.
  if parameters.size > 2 and rng.chance(0.5) {
    doomed = Column { ..parameters[0], values: [parameters[0].values[0]] }
    forbidden.extend(every_mix([doomed] + parameters.last_items(2)))
  }

  search_budget = if rng.chance(0.5) { ample_budget } else { rng.below(2) }
  Draft { parameters, forbidden, search_budget }
}

fn every_mix(columns: [Column]) -> List<Named> {
  var mixes: List<Named> = [Map()]
  for column in columns {
    mixes = mixes.flat_map(mix => column.values.map(value => {
      var longer = copy mix
      longer[column.name] = value
      longer
    }))
  }

  mixes
}

fn Draft.allowed(self) -> List<Named> {
  every_mix(@parameters).filter(mix => not @forbidden.any(combination => holds(mix, combination)))
}

fn Draft.pairs(self) -> List<Named> {
  var pairs = List<Named>()
  for index, column in @parameters {
    for other in @parameters[..index] { pairs.extend(every_mix([other, column])) }
  }

  pairs
}

// Why a case can't be in this draft's table, or none if it can.
fn Draft.objection(self, case: SeenCase) -> Text? {
  var relevant = Named()
  for column in @parameters {
    value = case.values.get(column.name) else continue
    if not column.values.has(value) { return "value_removed" }
    relevant[column.name] = value
  }

  if @forbidden.any(combination => holds(relevant, combination)) { return "forbidden" }
  if relevant.size == @parameters.size { return none }
  if case.outcome is none or relevant.size < 2 { return "incomplete" }
  if @allowed().any(mix => holds(mix, relevant)) { none } else { "impossible" }
}

data Changes is Json { kept: Int = 0, restored: Int = 0, added: Int = 0, retired: Int = 0 }

// What the suite at `path` should hold.
data History {
  path: Text,
  draft: Draft,
  revision: Int = 1,
  known: List<SeenCase>,   // every case so far, with the last result that was sent for it
  met: Set<Text> = Set(),  // the kinds of event that have come up
}

fn History.table(self) -> List<SeenCase> { @known.filter(case => case.retired is none) }
fn History.settled(self) -> List<SeenCase> { @table().filter(case => not case.unsettled) }

fn History.run_some_cases(edit self, tester: TestClient, edit rng: Rng) {
  for edit case in @known {
    if rng.below(3) > 0 { continue }
    outcome = if rng.chance(0.5) { "passed" } else { "failed" }
    expect post_result(tester, @path, case.id, outcome).status() == 201
    case.outcome = outcome
  }
}

fn History.redefine(edit self, lead: TestClient, draft: Draft) {
  reply = lead.put("{@path}/definition", json.encode(Draft { ..draft, revision: @revision }))
  expect @follow_revision(lead, draft, reply).all(case => case.follow_up_of is none)
}

// Checks the reply to a request that saved this draft, and returns the cases that it added.
fn History.follow_revision(
  edit self,
  lead: TestClient,
  draft: Draft,
  reply: Reply,
  withdrawn: [SeenCase] = [],
) -> List<SeenCase> {
  expect reply.status() == 200
  (@draft, @revision) = (draft, @revision + 1)
  table = cases_at(lead, "{@path}/cases")
  added = table.filter(case => case.revision == @revision)
  expect added.all(case => case.outcome is none and draft.allowed().has(case.values))

  var changes = Changes { added: added.size }
  for edit case in @known {
    var objection = draft.objection(case)
    if withdrawn.has(case) { objection = "withdrawn" }

    // The model can't tell where a search with a small budget gives up, so it takes the marks as
    // they're shown. `expect_no_hidden_doubt` checks them.
    case.unsettled = table.any(shown => shown.id == case.id and shown.unsettled)
    if objection == "impossible" and draft.search_budget < ample_budget and case.unsettled {
      @met.add("unsettled case")
      objection = none
    }

    if case.retired is not none {
      if objection is not none or case.outcome is none { continue }
      case.retired = none
      changes.restored += 1
      @met.add("restored")
    } else if objection is some(reason) {
      case.retired = Retired { revision: @revision, reason }
      changes.retired += 1
      @met.add(reason)
    } else {
      changes.kept += 1
    }
  }

  @known.extend(added)
  expect reply.json_at("changes") == json.encode(changes)
  expect reply.int_at("only_in_failures.total")
    == draft.pairs().count(pair => @is_only_in_failures(pair))
  added
}

fn only_fails(pair: Named, cases: [SeenCase]) -> Bool {
  outcomes = cases.filter(case => holds(case.values, pair)).filter_map(case => case.outcome)
  outcomes.has("failed") and not outcomes.has("passed")
}

fn History.is_only_in_failures(self, pair: Named) -> Bool {
  only_fails(pair, @known) or only_fails(pair, @table())
}

fn History.expect_right_cases(self, client: TestClient) {
  expect cases_at(client, "{@path}/cases") == @table()
  expect cases_at(client, "{@path}/retired-cases")
    == @known.filter(case => case.retired is not none)

  (summary, outcomes) = (client.get(@path), @table().map(case => case.outcome else "not_run"))
  expect summary.int_at("cases") == outcomes.size and summary.int_at("revision") == @revision
  for kind in ["passed", "failed", "not_run"] {
    expect summary.int_at("results.{kind}") == outcomes.count(outcome => outcome == kind)
  }
}

fn History.expect_right_pairs(edit self, client: TestClient) {
  (table, allowed) = (@table(), @draft.allowed())
  listed = pairs_at(client, "{@path}/pairs")
  only_in_failures = pairs_at(client, "{@path}/pairs-only-in-failures")
  expect listed.size == @draft.pairs().size
  for pair in @draft.pairs() {
    [SeenPair { status, .. }] =
      listed.filter(seen => seen.values == pair) else panic("a pair isn't listed exactly once")
    holders = table.filter(case => holds(case.values, pair))
    expect (status == "covered") == holders.any(case => not case.unsettled)
    is_possible = allowed.any(mix => holds(mix, pair))
    if @draft.search_budget == ample_budget {
      expect status == if is_possible { "covered" } else { "impossible" }
    } else {
      expect status != if is_possible { "impossible" } else { "covered" }
    }

    if status == "undecided" { @met.add("undecided") }
    if only_fails(pair, table) and not only_fails(pair, @known) { @met.add("only a retired pass") }
    if status != "covered" and not holders.is_empty() { @met.add("pair only in unsettled cases") }
  }

  expect only_in_failures == listed.filter(seen => @is_only_in_failures(seen.values))
  summary = client.get(@path)
  expect summary.int_at("pairs.total") == listed.size
  for status in ["covered", "impossible", "undecided"] {
    expect summary.int_at("pairs.{status}") == listed.count(seen => seen.status == status)
  }
}

// The table and its coverage can be taken at their word, apart from the cases marked as unsettled.
fn History.expect_no_hidden_doubt(self, client: TestClient) {
  settled = @settled()
  expect settled.all(case => @draft.objection(case) is none)

  allowed = @draft.allowed()
  for pair in @draft.pairs() {
    if settled.any(case => holds(case.values, pair)) { expect allowed.any(mix => holds(mix, pair)) }
  }

  // Only a small budget leaves any, and then only run cases of the table that lack a parameter.
  unsettled = @known.filter(case => case.unsettled)
  expect unsettled.size == client.get(@path).int_at("unsettled_cases")
  for case in unsettled {
    expect @draft.search_budget < ample_budget and case.outcome is not none and case.retired is none
    expect @draft.parameters.any(column => not case.values.has(column.name))
  }
}

data SeenRow { parameter: Text, value: Text, verdict: Text, case: Text?, tried: Text? }
data SeenReport is Json { revision: Int, parameters: List<SeenRow>, cause: Named?, untried: Named }

fn History.refusal(self, case: SeenCase) -> Text? {
  if case.retired is not none { return "retired_case" }
  if case.outcome != "failed" { return "not_failed" }
  if @draft.parameters.all(column => case.values.has(column.name)) {
    none
  } else {
    "incomplete_case"
  }
}

fn Draft.is_neighbor(self, failed: SeenCase, values: Named, name: Str) -> Bool {
  clashes =
    values.count((other, value) => failed.values.has(other) and failed.values[other] != value)
  clashes == 1 and @is_variation(failed, values, name)
}

// Unlike `is_neighbor`, this leaves removed parameters aside.
fn Draft.is_variation(self, failed: SeenCase, values: Named, name: Str) -> Bool {
  @parameters.all(column => {
    values.has(column.name)
      and (values.get(column.name) != failed.values.get(column.name)) == (column.name == name)
  })
}

// The allowed mixes that are neighbors for a parameter, in the order of its values.
fn Draft.options(self, failed: SeenCase, name: Str) -> List<Named> {
  @allowed().filter(mix => @is_neighbor(failed, mix, name))
}

fn History.row(self, failed: SeenCase, parameter: Str) -> SeenRow {
  row = SeenRow { parameter, value: failed.values[parameter], verdict: "", case: none, tried: none }
  neighbors = @table().filter(case => @draft.is_neighbor(failed, case.values, parameter))
  for (outcome, verdict) in [("passed", "matters"), ("failed", "ruled_out"), ("", "waiting")] {
    case = neighbors.first_where(case => (case.outcome else "") == outcome) else continue
    return SeenRow { ..row, verdict, case: case.id, tried: case.values[parameter] }
  }

  is_tied = @draft.options(failed, parameter).is_empty()
  SeenRow { ..row, verdict: if is_tied { "tied" } else { "missing" } }
}

fn History.report(self, failed: SeenCase) -> SeenReport {
  rows = @draft.parameters.map(column => @row(failed, column.name))
  guilty = rows.filter(row => row.verdict is "matters" | "tied")
  is_open = rows.any(row => row.verdict is "waiting" | "missing")
  cause: Named? = if is_open { none } else { Map.of(guilty, row => (row.parameter, row.value)) }
  untried = failed.values.filter((name, _) => rows.all(row => row.parameter != name))
  SeenReport { revision: @revision, parameters: rows, cause, untried }
}

fn History.expect_right_reports(edit self, client: TestClient) {
  for case in @known {
    reply = client.get("{@path}/cases/{case.id}/narrowing")
    if @refusal(case) is some(code) {
      expect reply.status() == 409 and reply.text_at("error") == code
      @met.add(code)
    } else {
      report = @report(case)
      expect json.decode<SeenReport>(reply.body) == report
      @met.extend(report.parameters.map(row => row.verdict))
    }
  }
}

fn History.pairs_never_passed(self, mix: Named) -> Int {
  passed = @known.filter(case => case.outcome == "passed")
  @draft.pairs()
    .count(pair => holds(mix, pair) and not passed.any(case => holds(case.values, pair)))
}

// The follow-ups that are due for these parameters.
fn History.follow_ups(edit self, failed: SeenCase, missing: [Text]) -> List<Named> {
  returning = @known.filter(case => case.outcome is not none and @draft.objection(case) is none)
  var due = List<Named>()
  for name in missing {
    if returning.any(case => @draft.is_neighbor(failed, case.values, name)) {
      @met.add("neighbor came back")
      continue
    }

    if returning.any(case => @draft.is_variation(failed, case.values, name)) {
      @met.add("differed in a removed parameter")
    }

    options = @draft.options(failed, name)
    best = options.sorted_by(mix => @pairs_never_passed(mix))[0]
    @met.add(if best == options[0] { "first value tried" } else { "later value tried" })
    due.push(best)
  }

  due
}

fn History.ask_for_follow_ups(edit self, lead: TestClient, failed: SeenCase) {
  missing = @report(failed).parameters.filter(row => row.verdict == "missing")
  due = @follow_ups(failed, missing.map(row => row.parameter))
  definition = lead.get("{@path}/definition").body.cut(',').1
  reply = lead.post("{@path}/cases/{failed.id}/narrowing", "")
  if missing.is_empty() {
    expect reply.json_at("changes") == json.encode(Changes { kept: @table().size })
  } else {
    added = @follow_revision(lead, @draft, reply)
    expect added.first_items(due.size).map(case => case.values) == due
    if added.size > due.size { @met.add("other cases added too") }
    for index, case in added {
      expect case.follow_up_of == if index < due.size { some(failed.id) } else { none }
    }
  }

  report = @report(failed)
  expect json.decode<SeenReport>(reply.json_at("narrowing")) == report
  expect reply.int_at("revision") == @revision
  expect report.parameters.all(row => row.verdict != "missing")
  expect lead.get("{@path}/definition").body.cut(',').1 == definition
}

// Asks twice in a row for one failed case's follow-ups, and checks every case's report.
fn History.narrow_a_failure(edit self, lead: TestClient, edit rng: Rng) {
  @expect_right_reports(lead)
  failures = @known.filter(case => @refusal(case) is none)
  failed = rng.choice(failures) else return
  if failed.follow_up_of is not none { @met.add("follow-up narrowed") }
  for _ in 0..2 { @ask_for_follow_ups(lead, failed) }
}

fn History.withdraw(edit self, lead: TestClient, named: SeenCase) {
  follow_ups = @table().filter(case => case.follow_up_of == named.id)
  due = follow_ups.filter(case => case.outcome is none)
  definition = lead.get("{@path}/definition").body.cut(',').1
  reply = lead.delete("{@path}/cases/{named.id}/narrowing")
  if due.is_empty() {
    expect reply.json_at("changes") == json.encode(Changes { kept: @table().size })
  } else {
    added = @follow_revision(lead, @draft, reply, withdrawn: due)
    @expect_no_replacements(added)
    if due.size < follow_ups.size { @met.add("run follow-up stayed") }
    if named.retired is not none { @met.add("withdrawn for a retired case") }
    if reply.int_at("changes.restored") > 0 { @met.add("restored by a withdrawal") }
    if not added.is_empty() { @met.add("added by a withdrawal") }
    if @table().any(case => case.follow_up_of is not none and case.outcome is none) {
      @met.add("another case's follow-up stayed")
    }
  }

  expect reply.int_at("revision") == @revision
  expect lead.get("{@path}/definition").body.cut(',').1 == definition
}

// Each added case is an ordinary one, and holds a pair that no earlier case still covers.
fn History.expect_no_replacements(self, added: [SeenCase]) {
  earlier = @settled().filter(case => not added.has(case))
  missing = @draft.pairs().filter(pair => not earlier.any(case => holds(case.values, pair)))
  for case in added {
    expect case.follow_up_of is none and missing.any(pair => holds(case.values, pair))
  }
}

// Withdraws twice in a row for one of the cases that were ever given follow-ups.
fn History.withdraw_for_a_case(edit self, lead: TestClient, edit rng: Rng) {
  narrowed = @known.filter(case => @known.any(other => other.follow_up_of == case.id))
  named = rng.choice(narrowed) else return
  for _ in 0..2 { @withdraw(lead, named) }

  @expect_right_cases(lead)
  @expect_right_pairs(lead)
}

// Returns the kinds of event that came up.
fn check_history(
  lead: TestClient,
  seed: u32,
  narrows: Bool = false,
  withdraws: Bool = false,
) -> Set<Text> {
  var rng = random.new(seed)
  first = random_draft(edit rng, random_columns(edit rng))
  path = "/suites/{lead.post("/suites", json.encode(Draft { ..first, name: "s" })).text_at("id")}"
  var history = History { path, draft: first, known: cases_at(lead, "{path}/cases") }
  expect history.known.all(case => first.allowed().has(case.values))

  for revision in 1..=5 {
    if revision > 1 {
      history.redefine(lead, random_draft(edit rng, history.draft.parameters))
    }

    history.run_some_cases(lead, edit rng)
    if withdraws { history.withdraw_for_a_case(lead, edit rng) }
    if narrows { history.narrow_a_failure(lead, edit rng) }
    history.expect_right_cases(lead)
    history.expect_right_pairs(lead)
    history.expect_no_hidden_doubt(lead)
    if history.draft.forbidden.any(combination => combination.size == 1) {
      history.met.add("forbidden value")
    }
  }

  history.met
}

test "the service agrees with a slow model through any history" (seed: u32) with scenarios {
  set_time_limit(120s)
  with_server(() => _ = check_history(sign_in("root"), seed))
}

// Some events are rare, so these seeds were picked to have them all. The suites share a server,
// so this also shows that one's cases and results don't turn up in another.
test "some fixed histories have every kind of event" with scenarios {
  set_time_limit(120s)
  with_server(() => {
    lead = sign_in("root")
    var met = Set<Text>()
    for seed in [u32(12), 14, 19, 33, 39] { met.add_all(check_history(lead, seed)) }
    expect met.keys().sorted() == [
      "forbidden",
      "forbidden value",
      "impossible",
      "incomplete",
      "only a retired pass",
      "pair only in unsettled cases",
      "restored",
      "undecided",
      "unsettled case",
      "value_removed",
    ]
  })
}

test "so does narrowing failures down, through any history" (seed: u32) with scenarios {
  set_time_limit(120s)
  with_server(() => _ = check_history(sign_in("root"), seed, narrows: true))
}

test "some fixed histories have every kind of event in narrowing" with scenarios {
  set_time_limit(120s)
  with_server(() => {
    lead = sign_in("root")
    var met = Set<Text>()
    for seed in [u32(5), 12, 20, 44, 143] { met.add_all(check_history(lead, seed, narrows: true)) }
    expect met.has_all(Set.of([
      "retired_case",
      "not_failed",
      "incomplete_case",
      "matters",
      "ruled_out",
      "waiting",
      "tied",
      "missing",
      "first value tried",
      "later value tried",
      "neighbor came back",
      "differed in a removed parameter",
      "follow-up narrowed",
      "other cases added too",
      "unsettled case",
      "undecided",
    ]))
  })
}

test "so does withdrawing follow-ups, through any history" (seed: u32) with scenarios {
  set_time_limit(120s)
  with_server(() => _ = check_history(sign_in("root"), seed, narrows: true, withdraws: true))
}

test "some fixed histories have every kind of event in withdrawing" with scenarios {
  set_time_limit(120s)
  with_server(() => {
    lead = sign_in("root")
    var met = Set<Text>()
    for seed in [u32(20), 23] {
      met.add_all(check_history(lead, seed, narrows: true, withdraws: true))
    }

    expect met.has_all(Set.of([
      "withdrawn",
      "run follow-up stayed",
      "another case's follow-up stayed",
      "withdrawn for a retired case",
      "restored by a withdrawal",
      "added by a withdrawal",
    ]))
  })
}
