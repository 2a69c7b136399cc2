// The proof that no result is lost by parting the table's cases from the retired ones.
part of seen_pairs

proof fn outcomes_split(
  state: State,
  suite_id: Text,
  outcomes: Map<Text, Outcome>,
  table: Set<Text>,
  in_table: Map<Text, Outcome>,
  retired: Map<Text, Outcome>,
) {
  require every id: Text {
    in_table.get(id) == if table.has(id) { outcomes.get(id) } else { none }
  }

  require every id: Text {
    retired.get(id) == if table.has(id) { none } else { outcomes.get(id) }
  }

  claim every wanted: Outcome, pair: List<Label> {
    was_seen(state, suite_id, outcomes, wanted, pair)
      == (was_seen(state, suite_id, in_table, wanted, pair)
        or was_seen(state, suite_id, retired, wanted, pair))
  }
}
