// What's proved of a change that gives a suite a new revision. Testing these would take as long as
// planning does, so unlike the other rules in state.stet, they never run.
import ./definition { Definition }
import ./meaning { Label, accounts_for_pairs, allows, holds_pair, is_variation, objection, pair_of }
import ./state { CaseKey, State }

// The suite has the same definitions, cases, table, marks and pairs as before.
pub spec fn is_untouched(before: State, after: State, suite_id: Text) -> Bool {
  after.suites.row(suite_id)?.revision == before.suites.row(suite_id)?.revision
    and after.suites.row(suite_id)?.unsettled == before.suites.row(suite_id)?.unsettled
    and after.pairs.row(suite_id) == before.pairs.row(suite_id)
    and (every revision: Int {
      identical(
        after.definitions.row((suite_id, revision)),
        before.definitions.row((suite_id, revision)),
      )
    })
    and every case_id: Text {
      key = (suite_id, case_id)
      after.cases.row(key) == before.cases.row(key)
        and after.current.row(key) == before.current.row(key)
        and after.retired.row(key) == before.retired.row(key)
    }
}

pub spec fn is_well_revised(before: State, after: State, suite_id: Text) -> Bool {
  any false_alarm: Text? { is_revised_for(before, after, suite_id, false_alarm) }
}

// Its cases and pairs are right for what's now its latest definition. That has a higher revision
// than before, so one revision never stands for two tables. `false_alarm` is the id of the case
// whose follow-ups it withdraws, if any, and then the definition is the same as before.
pub spec fn is_revised_for(
  before: State,
  after: State,
  suite_id: Text,
  false_alarm: Text?,
) -> Bool {
  suite = after.suites.row(suite_id) else return false
  definition = after.definitions.row((suite_id, suite.revision)) else return false
  if before.suites.row(suite_id) is some(was) {
    if suite.revision <= was.revision { return false }
    if false_alarm is not none and not is_latest(before, suite_id, definition) { return false }
  }

  has_right_pairs(after, suite_id, definition) and every case_id: Text {
    is_rightly_placed(before, after, (suite_id, case_id), definition, suite.revision, false_alarm)
  }
}

pub spec fn is_latest(state: State, suite_id: Text, definition: Definition) -> Bool {
  suite = state.suites.row(suite_id) else return false
  state.definitions.row((suite_id, suite.revision)) == definition
}

pub spec fn has_right_pairs(state: State, suite_id: Text, definition: Definition) -> Bool {
  entries = state.pairs.row(suite_id) else return false
  accounts_for_pairs(definition, entries) and every entry in entries {
    (entry.status is :covered) == table_covers(state, suite_id, pair_of(definition, entry))
  }
}

// A case in the table holds the pair, and isn't unsettled.
pub spec fn table_covers(state: State, suite_id: Text, pair: [Label]) -> Bool {
  any case_id: Text {
    state.current.row((suite_id, case_id)) is not none
      and not state.is_unsettled((suite_id, case_id))
      and holds_pair(state.labels_of((suite_id, case_id)), pair)
  }
}

pub spec fn is_rightly_placed(
  before: State,
  after: State,
  key: CaseKey,
  definition: Definition,
  revision: Int,
  false_alarm: Text?,
) -> Bool {
  is_in_table = after.current.row(key) is not none
  case = after.cases.row(key) else return not is_in_table

  // A new case is one that the definition allows, and starts with no result. If it's a follow-up,
  // it differs from its failed case in exactly one value, and doesn't come from a withdrawal.
  if before.cases.row(key) is none {
    return is_in_table
      and case.revision == revision
      and allows(definition, after.labels_of(key))
      and not after.has_result(key)
      and if case.follow_up_of is some(failed_id) {
        failed = before.labels_of((key.0, failed_id))
        is_variation(definition.parameters, failed, after.labels_of(key)) and false_alarm is none
      }
  }

  // One that was retired and has never been run doesn't come back.
  if not before.is_candidate(key) { return not is_in_table }

  // Each of a false alarm's follow-ups that has no result is withdrawn.
  if false_alarm is some(failed_id) and before.is_pending_follow_up(key, failed_id) {
    return not is_in_table
      and after.retired.row(key) is some(retirement)
      and retirement.revision == revision
      and retirement.reason is :withdrawn
  }

  // Any other valid one is in the table. An invalid one is only there if it took a search to tell,
  // and then it's marked as unsettled. One that leaves is given the reason.
  reason =
    objection(definition, before.labels_of(key), before.has_result(key)) else return is_in_table
  if is_in_table { return reason is :impossible and after.is_unsettled(key) }
  before.current.row(key) is none
    or (after.retired.row(key) is some(retirement)
      and retirement.revision == revision
      and retirement.reason == reason)
}
