// The proof that a report's rows are right for the saved table.
part of report

spec fn is_found(state: State, key: CaseKey, definition: Definition, found: Neighbor) -> Bool {
  parameter = definition.parameters.get(found.parameter) else return false
  is_witness(state, key, definition, found.parameter, found.id, found.outcome)
    and state.labels_of((key.0, found.id)).has((parameter.name, found.tried))
    and agree_except(parameter.name, state.labels_of(key), state.labels_of((key.0, found.id)))
}

spec fn has_found(neighbors: [Neighbor], index: Int, outcome: Outcome?) -> Bool {
  any found in neighbors { found.parameter == index and found.outcome == outcome }
}

spec fn are_all_found(
  state: State,
  key: CaseKey,
  definition: Definition,
  neighbors: [Neighbor],
) -> Bool {
  (every found in neighbors { is_found(state, key, definition, found) })
    and every case_id: Text, index: Size, outcome: Outcome? {
      if is_witness(state, key, definition, index, case_id, outcome) {
        has_found(neighbors, index, outcome)
      }
    }
}

// The row is right for these neighbors.
spec fn follows_from(
  numbered: Numbered,
  failed: Case,
  index: Int,
  neighbors: [Neighbor],
  row: Row,
) -> Bool {
  if numbered.definition.parameters.get(index)?.name != row.parameter { return false }
  if has_found(neighbors, index, :passed) {
    return row.verdict is :matters and cites(row, neighbors, index, :passed)
  }

  if has_found(neighbors, index, :failed) {
    return row.verdict is :ruled_out and cites(row, neighbors, index, :failed)
  }

  if has_found(neighbors, index, none) {
    return row.verdict is :waiting and cites(row, neighbors, index, none)
  }

  is_stuck = every case: Case {
    not (numbered.model.is_allowed(case) and numbers_differ_only_at(failed, case, index))
  }

  row.case is none and row.tried is none and row.verdict == if is_stuck { :tied } else { :missing }
}

spec fn cites(row: Row, neighbors: [Neighbor], index: Int, outcome: Outcome?) -> Bool {
  any found in neighbors {
    found.parameter == index
      and found.outcome == outcome
      and row.case == found.id
      and row.tried == found.tried
  }
}

proof fn row_is_right(
  state: State,
  key: CaseKey,
  numbered: Numbered,
  failed: Case,
  index: Size,
  neighbors: [Neighbor],
  row: Row,
) {
  require numbered.stands_for(failed, state.labels_of(key)), numbered.model.is_whole(failed)
  require are_all_found(state, key, numbered.definition, neighbors)
  require follows_from(numbered, failed, index, neighbors, row)
  require state.labels_of(key).has((row.parameter, row.value))
  claim is_right(state, key, numbered.definition, index, row)
    and has_no_second_difference(state, key, row)

  numbered.tied_alike(failed, state.labels_of(key), index)
}

// Each parameter is either the definition's or a removed one, so a neighbor has no second
// difference.
proof fn neighbor_agrees(
  definition: Definition,
  failed: Choices,
  failed_names: [Label],
  choices: Choices,
  case: [Label],
  changed: Int,
) {
  require spells(failed, failed_names), spells(choices, case)
  require is_neighbor(definition.parameters, failed_names, case, changed)
  claim agree_except(definition.parameters[changed].name, failed_names, case)
}
