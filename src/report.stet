// What the results of a failed case's neighbors say about each of its values.
import error
import json { Json }
import ./definition { Choices, Numbered }
import ./pairwise/model { Case }
import ./pairwise/neighbors { allowed_neighbors, changed_parameter }
import ./state { CaseKey, Outcome, State }

pub type Verdict = matters | ruled_out | waiting | tied | missing

// `case` is the neighbor that gives the verdict, and `tried` is its value.
pub data Row { parameter: Text, value: Text, verdict: Verdict, case: Text?, tried: Text? }
pub Row is Json { writes_null = true }

pub data Report { revision: Int, parameters: List<Row>, cause: Choices? }
pub Report is Json { writes_null = true }

// Fails with 404 if there's no such case, and with 409 if it can't be narrowed down.
pub fn report_on(state: State, key: CaseKey) -> Report {
  if not state.cases.has(key) { fail error.not_found() }
  if not state.current.has(key) {
    fail error.conflict("that case isn't in the table", code: "retired_case")
  }

  if state.outcome(key) is not some(:failed) {
    fail error.conflict("that case's latest result isn't a failure", code: "not_failed")
  }

  revision = state.suite(key.0).revision
  numbered = Numbered(state.definition(key.0, revision))
  choices = state.case_values(key)
  failed = numbered.known_values(choices)
  if failed.size != numbered.definition.parameters.size {
    fail error.conflict("that case lacks one of the parameters", code: "incomplete_case")
  }

  neighbors = neighbors_in_table(state, key.0, numbered, failed)
  var rows = List<Row>()
  for index, parameter in numbered.definition.parameters {
    witness = most_telling(neighbors, index)
    verdict: Verdict = if witness is some(neighbor) {
      verdict_for(neighbor.outcome)
    } else if allowed_neighbors(numbered.model, failed, index).is_empty() {
      :tied
    } else {
      :missing
    }

    rows.push(Row {
      parameter: parameter.name,
      value: choices[parameter.name],
      verdict,
      case: witness?.id,
      tried: witness?.tried,
    })
  }

  Report { revision, parameters: rows, cause: cause_of(rows) }
}

// `tried` is its value for the parameter that it differs in.
data Neighbor { id: Text, parameter: Size, tried: Text, outcome: Outcome? }

// They're in the table's order.
fn neighbors_in_table(
  state: State,
  suite_id: Str,
  numbered: Numbered,
  failed: Case,
) -> List<Neighbor> {
  var neighbors = List<Neighbor>()
  for key in state.current.all().under(suite_id).keys() {
    choices = state.case_values(key)
    parameter = changed_parameter(failed, numbered.known_values(choices)) else continue
    tried = choices[numbered.definition.parameters[parameter].name]
    neighbors.push(Neighbor { id: key.1, parameter, tried, outcome: state.outcome(key) })
  }

  neighbors
}

// Returns a parameter's first neighbor that passed, or else that failed, or else that wasn't run.
fn most_telling(neighbors: [Neighbor], parameter: Size) -> Neighbor? {
  own = neighbors.filter(neighbor => neighbor.parameter == parameter)
  own.first_where(neighbor => neighbor.outcome is some(:passed))
    else own.first_where(neighbor => neighbor.outcome is some(:failed))
    else own.first()
}

table verdict_for(outcome: Outcome?) -> Verdict {
  some(:passed) => :matters
  some(:failed) => :ruled_out
  none          => :waiting
}

// Returns none while some value has yet to be tried.
fn cause_of(rows: [Row]) -> Choices? {
  var cause = Choices()
  for row in rows {
    match row.verdict {
      :matters | :tied => cause[row.parameter] = row.value
      :ruled_out => {}
      :waiting | :missing => return none
    }
  }

  cause
}
