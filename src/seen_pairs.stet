// Works out which pairs have been seen in passed cases and in failed ones.
part proofs/seen_pairs

import ./definition { Numbered }
import ./meaning { Label, holds_pair, named, pair_of }
import ./pairwise/ledger { Entry }
import ./pairwise/model { Value }
import ./pairwise/pair_set { PairSet }
import ./state { Outcome, State }

// One of the cases in `outcomes` holds the pair, and has the wanted outcome.
spec fn was_seen(
  state: State,
  suite_id: Text,
  outcomes: Map<Text, Outcome>,
  wanted: Outcome,
  pair: [Label],
) -> Bool {
  any case_id, outcome in outcomes {
    outcome == wanted and holds_pair(state.labels_of((suite_id, case_id)), pair)
  }
}

spec fn only_fails(
  state: State,
  suite_id: Text,
  outcomes: Map<Text, Outcome>,
  pair: [Label],
) -> Bool {
  was_seen(state, suite_id, outcomes, :failed, pair)
    and not was_seen(state, suite_id, outcomes, :passed, pair)
}

// Returns those of a definition's pairs that were seen only in failures, either in its table or in
// all of the suite's cases, since changing the definition doesn't undo what was seen. `table` has
// the ids of the table's cases, though it needn't have new ones, which have no results.
pub fn only_in_failures(
  state: State,
  suite_id: Str,
  numbered: Numbered,
  entries: [Entry],
  table: Set<Text>,
) -> List<Entry> {
  claim every entry in entries {
    of_all = state.outcomes(suite_id)
    of_table = of_all.filter((case_id, _) => table.has(case_id))
    pair = pair_of(numbered.definition, entry)
    if numbered.model.is_pair(entry.first, entry.second) {
      result.has(entry)
        == (only_fails(state, suite_id, of_table, pair)
          or only_fails(state, suite_id, of_all, pair))
    }
  }

  claim every entry in result { entries.has(entry) }

  outcomes = state.outcomes(suite_id)
  in_table = outcomes.filter((case_id, _) => table.has(case_id))
  retired = outcomes.filter((case_id, _) => not table.has(case_id))
  proof outcomes_split(state, suite_id, outcomes, table, in_table, retired)
  failed_without_a_pass(
    entries,
    in_table: pairs_by_outcome(state, suite_id, numbered, in_table),
    retired: pairs_by_outcome(state, suite_id, numbered, retired),
  )
}

// The pairs that a passed case holds, even one that's retired.
pub fn passed_pairs(state: State, suite_id: Str, numbered: Numbered) -> PairSet {
  pairs_with(state, suite_id, numbered, state.outcomes(suite_id), :passed)
}

data PairsByOutcome { failed: PairSet, passed: PairSet }

// Returns the pairs that are in a failed case and in no passed one, in the same order. A retired
// case's pass only counts against a retired case's failure.
fn failed_without_a_pass(
  entries: [Entry],
  in_table: PairsByOutcome,
  retired: PairsByOutcome,
) -> List<Entry> {
  claim every entry: Entry {
    (a, b) = (entry.first, entry.second)
    fails_in_table = in_table.failed.holds(a, b) and not in_table.passed.holds(a, b)
    ever_failed = in_table.failed.holds(a, b) or retired.failed.holds(a, b)
    ever_passed = in_table.passed.holds(a, b) or retired.passed.holds(a, b)
    result.has(entry)
      == (entries.has(entry) and (fails_in_table or (ever_failed and not ever_passed)))
  }

  entries.filter(entry => {
    (a, b) = (entry.first, entry.second)
    not in_table.passed.has(a, b)
      and (in_table.failed.has(a, b) or (retired.failed.has(a, b) and not retired.passed.has(a, b)))
  })
}

fn pairs_by_outcome(
  state: State,
  suite_id: Str,
  numbered: Numbered,
  outcomes: Map<Text, Outcome>,
) -> PairsByOutcome {
  PairsByOutcome {
    failed: pairs_with(state, suite_id, numbered, outcomes, :failed),
    passed: pairs_with(state, suite_id, numbered, outcomes, :passed),
  }
}

fn pairs_with(
  state: State,
  suite_id: Str,
  numbered: Numbered,
  outcomes: Map<Text, Outcome>,
  wanted: Outcome,
) -> PairSet {
  claim every a: Value, b: Value {
    if numbered.model.is_pair(a, b) {
      result.holds(a, b)
        == was_seen(state, suite_id, outcomes, wanted, named(numbered.definition.parameters, [
          a,
          b,
        ]))
    }
  }

  var pairs = PairSet(numbered.model.value_count())
  for case_id, outcome in outcomes {
    invariant every a: Value, b: Value {
      if numbered.model.is_pair(a, b) {
        pairs.holds(a, b) == any id, seen in outcomes {
          not _rest.has(id)
            and seen == wanted
            and holds_pair(
              state.labels_of((suite_id, id)),
              named(numbered.definition.parameters, [a, b]),
            )
        }
      }
    }

    if outcome != wanted { continue }
    values = numbered.known_values(state.case_values((suite_id, case_id)))
    pairs.add_case(values)
  }

  pairs
}
