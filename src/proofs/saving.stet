// The proof that saving a proposal leaves a suite as revision_rules.stet says.
part of saving

// No result has arrived that would keep a case from leaving.
spec fn has_same_results(proposal: Proposal, state: State, suite_id: Text) -> Bool {
  every case_id, candidate in proposal.basis.candidates {
    candidate.was_run
      or proposal.reasons.get(case_id) is not some(:incomplete | :withdrawn)
      or not state.has_result((suite_id, case_id))
  }
}

spec fn is_left(before: State, after: State, key: CaseKey) -> Bool {
  after.current.row(key) == before.current.row(key)
    and after.retired.row(key) == before.retired.row(key)
}

// A candidate is in the table, unless it has a reason to leave. If it was in it, that reason is
// saved.
spec fn is_moved(
  before: State,
  after: State,
  key: CaseKey,
  reason_to_leave: Reason?,
  revision: Int,
) -> Bool {
  reason = reason_to_leave else return after.current.row(key) is not none
  after.current.row(key) is none
    and (before.current.row(key) is none
      or (after.retired.row(key) is some(retirement)
        and retirement.revision == revision
        and retirement.reason == reason))
}

spec fn are_added(
  before: State,
  after: State,
  suite_id: Text,
  added: [StoredCase],
  ids: [Text],
) -> Bool {
  ids.size == added.size
    and (every index, case_id in ids {
      key = (suite_id, case_id)
      before.cases.row(key) is none
        and after.current.row(key) is not none
        and after.cases.row(key) == added[index]
    })
    and every key: CaseKey {
      (key.0 == suite_id and ids.has(key.1))
        or (after.cases.row(key) == before.cases.row(key)
          and after.current.row(key) == before.current.row(key))
    }
}

// `moved` is the state after the candidates were moved, and before the new cases were added.
proof fn saved_well(
  proposal: Proposal,
  before: State,
  moved: State,
  after: State,
  suite_id: Text,
  ids: [Text],
  revision: Int,
) {
  require revision == proposal.basis.revision + 1
  require proposal.basis.is_true_of(before, suite_id), has_same_results(proposal, before, suite_id)
  require after.suites.row(suite_id)?.revision == revision,
    after.pairs.row(suite_id) == proposal.pairs
  require after.suites.row(suite_id)?.unsettled == proposal.unsettled
  require before.suites.row(suite_id) is some(was) and was.revision < revision
  require proposal.kind.false_alarm() is none
    or is_latest(before, suite_id, proposal.numbered.definition)
  require before.definitions.row((suite_id, revision)) is none
  require after.definitions.row((suite_id, revision)) is some(saved)
    and identical(saved, proposal.numbered.definition)
  require every other: Int {
    other == revision
      or identical(
        after.definitions.row((suite_id, other)),
        before.definitions.row((suite_id, other)),
      )
  }

  require identical(moved.cases, before.cases),
    identical(after.retired, moved.retired),
    identical(after.runs, before.runs)
  require every case_id: Text {
    key = (suite_id, case_id)
    if proposal.basis.candidates.has(case_id) {
      is_moved(before, moved, key, proposal.reasons.get(case_id), revision)
    } else {
      is_left(before, moved, key)
    }
  }

  require are_added(moved, after, suite_id, proposal.added, ids)
  claim is_revised_for(before, after, suite_id, proposal.kind.false_alarm())

  spec definition = proposal.numbered.definition
  prove every case_id, candidate in proposal.basis.candidates {
    not ids.has(case_id)
      and after.labels_of((suite_id, case_id)) == proposal.basis.labels_of(candidate)
      and (after.current.row((suite_id, case_id)) is none) == proposal.reasons.has(case_id)
      and after.is_unsettled((suite_id, case_id)) == proposal.unsettled.has(case_id)
  }

  prove every index, case_id in ids {
    after.labels_of((suite_id, case_id))
        == named(definition.parameters, proposal.added[index].values)
      and not after.is_unsettled((suite_id, case_id))
  }

  prove every case_id: Text {
    if after.current.row((suite_id, case_id)) is not none {
      ids.has(case_id) or proposal.basis.candidates.has(case_id)
    }
  }

  prove every case_id: Text {
    is_rightly_placed(
      before,
      after,
      (suite_id, case_id),
      definition,
      revision,
      proposal.kind.false_alarm(),
    )
  }

  prove every entry in proposal.pairs {
    (entry.status is :covered) == table_covers(after, suite_id, pair_of(definition, entry))
  } by {
    spec pair = pair_of(definition, entry)

    prove if table_covers(after, suite_id, pair) {
      adds_pair(definition, proposal.added, pair)
        or keeps_pair(proposal.basis, proposal.reasons, proposal.unsettled, pair)
    }
  }
}
