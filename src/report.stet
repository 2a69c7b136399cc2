// What the results of a failed case's neighbors say about each of its values.
part proofs/report

import error
import json { Json }
import ./definition { Choices, Definition, Numbered }
import ./meaning { Label, agree_except, is_neighbor, is_removed, is_tied, spells }
import ./pairwise/model { Case }
import ./pairwise/variations { allowed_variations, changed_parameter, numbers_differ_only_at }
import ./state { CaseKey, Outcome, State }

pub type Verdict = matters | ruled_out | waiting | tied | missing

// `case` is the neighbor that gives the verdict, and `tried` is its value.
pub data Row { parameter: Text, value: Text, verdict: Verdict, case: Text?, tried: Text? }
pub Row is Json { writes_null = true }

// `untried` has the case's values for removed parameters, which can no longer be varied.
pub data Report { revision: Int, parameters: List<Row>, cause: Choices?, untried: Choices }
pub Report is Json { writes_null = true }

// A neighbor that's in the table, and whose result is `outcome`.
spec fn is_witness(
  state: State,
  key: CaseKey,
  definition: Definition,
  index: Int,
  case_id: Text,
  outcome: Outcome?,
) -> Bool {
  other = (key.0, case_id)
  state.current.row(other) is not none
    and is_neighbor(definition.parameters, state.labels_of(key), state.labels_of(other), index)
    and state.outcome(other) == outcome
}

spec fn due_verdict(state: State, key: CaseKey, definition: Definition, index: Int) -> Verdict {
  if any id: Text { is_witness(state, key, definition, index, id, :passed) } { return :matters }
  if any id: Text { is_witness(state, key, definition, index, id, :failed) } { return :ruled_out }
  if any id: Text { is_witness(state, key, definition, index, id, none) } { return :waiting }
  if is_tied(definition, state.labels_of(key), index) { :tied } else { :missing }
}

// The row has the failed case's value, the verdict that's due, and a neighbor that gives it.
spec fn is_right(state: State, key: CaseKey, definition: Definition, index: Int, row: Row) -> Bool {
  if definition.parameters.get(index)?.name != row.parameter { return false }
  if not state.labels_of(key).has((row.parameter, row.value)) { return false }
  if row.verdict != due_verdict(state, key, definition, index) { return false }
  outcome: Outcome? = match row.verdict {
    :matters => :passed
    :ruled_out => :failed
    :waiting => none
    :tied | :missing => return row.case is none and row.tried is none
  }

  (some(case_id), some(tried)) = (row.case, row.tried) else return false
  is_witness(state, key, definition, index, case_id, outcome)
    and state.labels_of((key.0, case_id)).has((row.parameter, tried))
}

spec fn has_no_second_difference(state: State, key: CaseKey, row: Row) -> Bool {
  case_id = row.case else return true
  agree_except(row.parameter, state.labels_of(key), state.labels_of((key.0, case_id)))
}

spec fn is_cause(cause: Choices?, rows: [Row]) -> Bool {
  is_open = any row in rows { row.verdict is :waiting | :missing }
  values = cause else return is_open
  not is_open
    and (every row in rows { row.verdict is :ruled_out or values.has(row.parameter) })
    and every parameter, value in values {
      any row in rows {
        row.parameter == parameter and row.value == value and row.verdict is :matters | :tied
      }
    }
}

// Fails with 404 if there's no such case, and with 409 if it can't be narrowed down.
pub fn report_on(state: State, key: CaseKey) -> Report {
  claim if succeeds {
    state.suites.row(key.0)?.revision == result.revision
      and state.definitions.row((key.0, result.revision)) is some(definition)
      and result.parameters.size == definition.parameters.size
      and every index, row in result.parameters { is_right(state, key, definition, index, row) }
  }

  // No verdict rests on a case whose result a second parameter could explain.
  claim if succeeds {
    every row in result.parameters { has_no_second_difference(state, key, row) }
  }

  claim if succeeds { is_cause(result.cause, result.parameters) }
  claim if succeeds and state.definitions.row((key.0, result.revision)) is some(definition) {
    every name: Text, value: Text {
      (result.untried.get(name) == value)
        == (state.labels_of(key).has((name, value)) and is_removed(definition.parameters, name))
    }
  }

  if not state.cases.has(key) { fail error.not_found() }
  if not state.current.has(key) {
    fail error.conflict("that case isn't in the table", code: "retired_case")
  }

  if state.outcome(key) is not some(:failed) {
    fail error.conflict("that case's latest result isn't a failure", code: "not_failed")
  }

  revision = state.suite(key.0).revision
  numbered = Numbered(state.definition(key.0, revision))
  choices = state.case_values(key)
  failed = numbered.known_values(choices)
  if failed.size != numbered.definition.parameters.size {
    fail error.conflict("that case lacks one of the parameters", code: "incomplete_case")
  }

  neighbors = neighbors_in_table(state, key, numbered, failed)
  var rows = List<Row>()
  for index, parameter in numbered.definition.parameters {
    invariant rows.size == index
      and every done, row in rows { is_right(state, key, numbered.definition, done, row) }
    invariant every row in rows { has_no_second_difference(state, key, row) }

    row = row_for(numbered, failed, index, choices[parameter.name], neighbors)
    proof row_is_right(state, key, numbered, failed, index, neighbors, row)
    rows.push(row)
  }

  Report {
    revision,
    parameters: rows,
    cause: cause_of(rows),
    untried: numbered.removed_values(choices),
  }
}

fn row_for(
  numbered: Numbered,
  failed: Case,
  index: Size,
  value: Str,
  neighbors: [Neighbor],
) -> Row {
  claim result.value == value and follows_from(numbered, failed, index, neighbors, result)

  parameter = numbered.definition.parameters[index].name
  if most_telling(neighbors, index) is some(Neighbor { id, tried, outcome, .. }) {
    return Row { parameter, value, verdict: verdict_for(outcome), case: id, tried }
  }

  is_stuck = allowed_variations(numbered.model, failed, index).is_empty()
  Row {
    parameter,
    value,
    verdict: if is_stuck { :tied } else { :missing },
    case: none,
    tried: none,
  }
}

// `tried` is its value for the parameter that it differs in.
data Neighbor { id: Text, parameter: Size, tried: Text, outcome: Outcome? }

// They're in the table's order. `failed` has the values of the case at `key`.
fn neighbors_in_table(
  state: State,
  key: CaseKey,
  numbered: Numbered,
  failed: Case,
) -> List<Neighbor> {
  proved require numbered.stands_for(failed, state.labels_of(key)), numbered.model.is_whole(failed)
  claim are_all_found(state, key, numbered.definition, result)

  failed_choices = state.case_values(key)
  var neighbors = List<Neighbor>()
  table = state.current.all().under(key.0).keys()
  for done, other in table {
    invariant every found in neighbors { is_found(state, key, numbered.definition, found) }
    invariant every seen in table[..done] {
      every index: Size, outcome: Outcome? {
        if is_witness(state, key, numbered.definition, index, seen.1, outcome) {
          has_found(neighbors, index, outcome)
        }
      }
    }

    choices = state.case_values(other)
    values = numbered.known_values(choices)
    proof numbered.known_variations_alike(
      failed,
      state.labels_of(key),
      values,
      state.labels_of(other),
    )
    parameter = changed_parameter(failed, values) else continue
    if numbered.differ_in_removed(failed_choices, choices) { continue }
    spec (own, theirs) = (state.labels_of(key), state.labels_of(other))
    proof neighbor_agrees(numbered.definition, failed_choices, own, choices, theirs, parameter)
    tried = choices[numbered.definition.parameters[parameter].name]
    neighbors.push(Neighbor { id: other.1, parameter, tried, outcome: state.outcome(other) })
  }

  neighbors
}

// Returns a parameter's first neighbor that passed, or else that failed, or else that wasn't run.
fn most_telling(neighbors: [Neighbor], parameter: Size) -> Neighbor? {
  own = neighbors.filter(neighbor => neighbor.parameter == parameter)
  own.first_where(neighbor => neighbor.outcome is some(:passed))
    else own.first_where(neighbor => neighbor.outcome is some(:failed))
    else own.first()
}

table verdict_for(outcome: Outcome?) -> Verdict {
  some(:passed) => :matters
  some(:failed) => :ruled_out
  none          => :waiting
}

// Returns none while some value has yet to be tried.
fn cause_of(rows: [Row]) -> Choices? {
  claim is_cause(result, rows)

  var cause = Choices()
  for row in rows {
    match row.verdict {
      :matters | :tied => cause[row.parameter] = row.value
      :ruled_out => {}
      :waiting | :missing => return none
    }
  }

  cause
}
