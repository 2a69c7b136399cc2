// The stored data, and the rules that every change to it has to pass.
import error
import server/saved_state { Tx }
import server/store
import ./accounts { Role }
import ./definition { Choices, Definition, Name, name_values }
import ./meaning { Label, named, spells }
import ./pairwise/ledger { Entry }
import ./pairwise/model { Value }
import ./revision_rules { is_untouched, is_well_revised }

// A suite's id and a case's.
pub type CaseKey = (Text, Text)

pub data Suite {
  name: Name,
  revision: Int,  // the number of its latest definition, counting from 1
  // The ids of the cases that are in its table only because the search couldn't judge them.
  unsettled: Set<Text> = Set(),
}

// The values are numbered by the definition that the case was made for, and not by the latest one.
pub data StoredCase {
  revision: Int,
  values: List<Value>,
  follow_up_of: Text? = none,  // the id of the failed case that it was made for
}

pub type Reason = value_removed | forbidden | impossible | incomplete | withdrawn

// Which revision took a case out of the table, and why.
pub data Retirement { revision: Int, reason: Reason }

pub type Outcome = passed | failed
pub type Note = Text where it.size <= 4_000

// One result for a case. It has the tester's name too, since their account may be removed.
pub data Run { outcome: Outcome, note: Note, tester_id: Text, tester_name: Text, at: Moment }

pub type State {
  pub suites: store.Table<Text, Suite> = store.Table(),
  pub definitions: store.Table<(Text, Int), Definition> = store.Table(),  // by suite and revision
  pub cases: store.Table<CaseKey, StoredCase> = store.Table(),  // every case that was ever made
  // those in the table, and since which revision
  pub current: store.Table<CaseKey, Int> = store.Table(),
  pub retired: store.Table<CaseKey, Retirement> = store.Table(),  // all of the others
  pub pairs: store.Table<Text, List<Entry>> = store.Table(),  // for each suite's latest revision
  // by case, oldest first
  pub readonly runs: store.Table<(Text, Text, Text), Run> = store.Table(),
}

pub State is store.Tables

pub fn State.empty() -> State { State {} }

pub const database = saved_state.Database<State>.new()

// Fails with 404 if there's no such suite.
pub fn State.suite(self, suite_id: Str) -> Suite { error.found(@suites.get(suite_id)) }

pub fn State.definition(self, suite_id: Str, revision: Int) -> Definition {
  @definitions.get((suite_id, revision)) else panic("a revision has no definition")
}

// A saved case's values, by the names that its own revision gave them.
pub spec fn State.labels_of(self, key: CaseKey) -> [Label] {
  case = @cases.row(key) else return []
  definition = @definitions.row((key.0, case.revision)) else return []
  named(definition.parameters, case.values)
}

pub spec fn State.has_result(self, key: CaseKey) -> Bool {
  any run_id: Text { @runs.row((key.0, key.1, run_id)) is not none }
}

// The next revision has to judge each case that's in the table or has been run.
pub spec fn State.is_candidate(self, key: CaseKey) -> Bool {
  @current.row(key) is not none or @has_result(key)
}

pub fn State.table_ids(self, suite_id: Str) -> Set<Text> {
  claim every case_id: Text {
    result.has(case_id) == (@current.row((suite_id, case_id)) is not none)
  }

  Set.of(@current.all().under(suite_id).keys().map(key => key.1))
}

pub fn State.was_run(self, key: CaseKey) -> Bool {
  claim result == @has_result(key)

  @runs.count_under(key) > 0
}

// The case is in the table, was made as a follow-up of `failed_id`, and has no result.
pub spec fn State.is_pending_follow_up(self, key: CaseKey, failed_id: Text) -> Bool {
  case = @cases.row(key) else return false
  @current.row(key) is not none and case.follow_up_of == failed_id and not @has_result(key)
}

pub fn State.has_pending_follow_ups(self, key: CaseKey) -> Bool {
  claim result == any case_id: Text { @is_pending_follow_up((key.0, case_id), key.1) }

  @current.all().under(key.0).keys().any(other => {
    @cases.get(other)?.follow_up_of == key.1 and not @was_run(other)
  })
}

pub fn State.is_unsettled(self, key: CaseKey) -> Bool {
  claim result == (@suites.row(key.0) is some(suite) and suite.unsettled.has(key.1))

  @suites.read(key.0, suite => suite.unsettled.has(key.1)) else panic("a suite is missing")
}

pub fn State.case_values(self, key: CaseKey) -> Choices {
  claim spells(result, @labels_of(key))

  case = @cases.get(key) else panic("a case is missing")
  @definitions.read(
    (key.0, case.revision),
    definition => name_values(definition.parameters, case.values),
  ) else panic("a revision has no definition")
}

// This is the only way for another module to change `runs`.
pub fn State.add_run(edit self, key: CaseKey, run_id: Str, run: Run) {
  claim @runs.row((key.0, key.1, run_id)) == run
  claim @runs.differs_only_at(old @runs, (key.0, key.1, run_id))

  @runs.insert((key.0, key.1, run_id), run)
}

// `outcome` is that of one of the case's own results, or none if it has none. That it's the latest
// is only tested, since a proof doesn't know the order of a narrowed walk.
pub spec fn State.is_own_outcome(self, key: CaseKey, outcome: Outcome?) -> Bool {
  if outcome is none { return not @has_result(key) }
  any run_id: Text { @runs.row((key.0, key.1, run_id))?.outcome == outcome }
}

// A case counts by its latest result. Returns none if it hasn't been run.
pub fn State.outcome(self, key: CaseKey) -> Outcome? {
  claim @is_own_outcome(key, result)

  (run_key, run) = try @runs.all().under(key).reversed().limit(1).to_list().first()
  prove @runs.row((key.0, key.1, run_key.2)) == run
  run.outcome
}

// The latest result of each case that has been run, by its id. That includes retired cases.
pub fn State.outcomes(self, suite_id: Str) -> Map<Text, Outcome> {
  claim every case_id: Text { @is_own_outcome((suite_id, case_id), result.get(case_id)) }

  var latest = Map<Text, Outcome>()
  for row in @runs.all().under(suite_id) {
    invariant every case_id, outcome in latest { @is_own_outcome((suite_id, case_id), outcome) }
    invariant every case_id: Text, run_id: Text {
      key = (Text(suite_id), case_id, run_id)
      @runs.row(key) is none or latest.has(case_id) or _rest.rows_left().has(key)
    }

    latest[row.key().1] = row.value().outcome
  }

  latest
}

// There may be half a million, so this lends them to `f` and doesn't copy them.
pub fn State.read_pairs<R: Owned>(self, suite_id: Str, f: fn([Entry]) -> R) -> R {
  @pairs.read(suite_id, entries => f(entries)) else panic("a suite has no pairs")
}

fn State.is_placed(self, key: CaseKey) -> Bool {
  @cases.has(key) and @current.has(key) != @retired.has(key)
}

pub State is saved_state.Stored {
  keeps_members = true

  fn rules(before: State, after: State, edit tx: Tx) {
    // A new table won't compile until it's listed here.
    State { suites, definitions, cases, current, retired, pairs: _, runs } = after

    suites_stay = suites.all_changes(before.suites, (_, _, suite) => suite is not none)
    kept_suites_stay = tx.keeps_rule("a suite is never deleted", suites_stay)
    proved require kept_suites_stay

    // A case's meaning depends on its definition, so it takes both of these to keep it the same.
    cases_are_fixed = cases.all_old_rows(before.cases, _ => false)
    kept_cases_are_fixed = tx.keeps_rule("a case is never altered or deleted", cases_are_fixed)
    proved require kept_cases_are_fixed

    definitions_are_fixed = definitions.all_old_rows(before.definitions, _ => false)
    kept_definitions_are_fixed =
      tx.keeps_rule("a saved definition is never altered or deleted", definitions_are_fixed)
    proved require kept_definitions_are_fixed

    by_lead = definitions.all_changes(before.definitions, (_, _, _) => tx.role >= Role.lead.rank)
    kept_by_lead = tx.keeps_rule("only a lead can change a definition", by_lead)
    proved require kept_by_lead

    all_placed = cases.all_changes(before.cases, (key, _, _) => after.is_placed(key))
      and current.all_changes(before.current, (key, _, _) => after.is_placed(key))
      and retired.all_changes(before.retired, (key, _, _) => after.is_placed(key))
    tx.guard_rule("every case is either in its suite's table or retired", all_placed)

    runs_are_fixed = runs.all_old_rows(before.runs, _ => false)
    kept_runs_are_fixed =
      tx.keeps_rule("a result is never altered, moved or deleted", runs_are_fixed)
    proved require kept_runs_are_fixed

    runs_have_cases = runs.all_changes(
      before.runs,
      ((suite_id, case_id, _), _, _) => before.cases.has((suite_id, case_id)),
    )
    kept_runs_have_cases =
      tx.keeps_rule("a result is for a case that already exists", runs_have_cases)
    proved require kept_runs_have_cases

    // This one is only proved. The `if` lets tests break the other rules on purpose.
    if not tx.skips_proof {
      proved require every suite_id: Text {
        is_untouched(before, after, suite_id) or is_well_revised(before, after, suite_id)
      }
    }
  }
}
