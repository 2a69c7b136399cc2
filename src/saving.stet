// Saves a proposal as a suite's next revision, after checking that what it relied on still holds.
part proofs/saving

import error
import server/saved_state { Tx }
import ./basis { try_again }
import ./meaning { named, pair_of }
import ./proposals { Proposal, adds_pair, keeps_pair }
import ./revision_rules {
  is_latest, is_revised_for, is_rightly_placed, is_untouched, is_well_revised, table_covers,
}
import ./state { CaseKey, Reason, Retirement, State, StoredCase }

// What a revision did to the table. `restored` counts retired cases that are valid again.
pub data Changes { kept: Int = 0, restored: Int = 0, added: Int = 0, retired: Int = 0 }

// Fails with 409 if the suite has since changed in a way that could alter the plan.
pub fn save(proposal: Proposal, edit state: State, edit tx: Tx, suite_id: Str) -> Changes {
  claim if succeeds {
    is_revised_for(old state, state, suite_id, proposal.kind.false_alarm())
  }

  claim if succeeds { is_well_revised(old state, state, suite_id) }
  claim if succeeds {
    every other: Text { other == suite_id or is_untouched(old state, state, other) }
  }

  // A withdrawal leaves nothing for a second one to do.
  claim if succeeds and proposal.kind.false_alarm() is some(failed_id) {
    every case_id: Text {
      not state.is_pending_follow_up((suite_id, case_id), failed_id)
    }
  }

  // Nobody's result is withdrawn, nor is an ordinary case, or another failure's follow-up.
  claim if succeeds {
    every case_id: Text {
      key = (Text(suite_id), case_id)
      has_left = (old state).current.row(key) is not none and state.current.row(key) is none
      if has_left and state.retired.row(key)?.reason is some(:withdrawn) {
        not state.has_result(key)
          and proposal.kind.false_alarm() is some(failed_id)
          and state.cases.row(key)?.follow_up_of == failed_id
      }
    }
  }

  // What's saved is what was proposed.
  claim if succeeds {
    next = proposal.basis.revision + 1
    identical(state.definitions.row((suite_id, next)), some(proposal.numbered.definition))
      and state.suites.row(suite_id)?.revision == next
      and state.suites.row(suite_id)?.unsettled == proposal.unsettled
      and state.pairs.row(suite_id) == proposal.pairs
      and every case_id, _ in proposal.basis.candidates {
        (state.current.row((suite_id, case_id)) is none) == proposal.reasons.has(case_id)
      }
  }

  // The reply's pairs seen only in failures were worked out for just these cases.
  claim if succeeds {
    every case_id: Text {
      key = (Text(suite_id), case_id)
      if state.has_result(key) {
        (state.current.row(key) is not none) == proposal.keeps(case_id)
      }
    }
  }

  proposal.basis.check(state, suite_id)
  if is_overtaken(proposal, state, suite_id) { fail try_again() }

  // No request can cause this, but the proof can't tell that the plan was read from this state.
  if proposal.kind is :withdrawal(_)
      and state.definition(suite_id, proposal.basis.revision) != proposal.numbered.definition {
    fail error.other("a withdrawal was planned with another definition")
  }

  var suite = state.suite(suite_id)
  revision = proposal.revision()
  suite.revision = revision
  suite.unsettled = proposal.unsettled
  state.suites.put(suite_id, suite)
  state.definitions.insert((suite_id, revision), proposal.numbered.definition)
  state.pairs.put(suite_id, proposal.pairs)

  changes = move_cases(proposal, edit state, suite_id, revision)
  spec moved = state
  ids = add_cases(edit state, edit tx, suite_id, proposal.added)
  proof saved_well(proposal, old state, moved, state, suite_id, ids, revision)
  Changes { ..changes, added: ids.size }
}

// Retires or restores each candidate that isn't where it belongs.
fn move_cases(proposal: Proposal, edit state: State, suite_id: Str, revision: Int) -> Changes {
  claim every key: CaseKey {
    if key.0 == suite_id and proposal.basis.candidates.has(key.1) {
      is_moved(old state, state, key, proposal.reasons.get(key.1), revision)
    } else {
      is_left(old state, state, key)
    }
  }

  var changes = Changes {}
  for case_id, _ in proposal.basis.candidates {
    invariant every key: CaseKey {
      if key.0 == suite_id and proposal.basis.candidates.has(key.1) and not _rest.has(key.1) {
        is_moved(old state, state, key, proposal.reasons.get(key.1), revision)
      } else {
        is_left(old state, state, key)
      }
    }

    key = (suite_id, case_id)
    match (state.current.has(key), proposal.reasons.get(case_id)) {
      (true, none) => changes.kept += 1
      (true, some(reason)) => {
        state.current.remove(key)
        state.retired.insert(key, Retirement { revision, reason })
        changes.retired += 1
      }
      (false, none) => {
        state.retired.remove(key)
        state.current.insert(key, revision)
        changes.restored += 1
      }
      (false, some(_)) => {}
    }
  }

  changes
}

// Puts new cases in the table, and returns their ids.
fn add_cases(edit state: State, edit tx: Tx, suite_id: Str, added: [StoredCase]) -> List<Text> {
  claim are_added(old state, state, suite_id, added, result)

  var ids = List<Text>()
  for case in added {
    case_id = tx.new_id()
    state.cases.insert((suite_id, case_id), case)
    state.current.insert((suite_id, case_id), case.revision)
    ids.push(case_id)
  }

  ids
}

// Returns true if a case is to leave for lack of a result, and now has one.
fn is_overtaken(proposal: Proposal, state: State, suite_id: Str) -> Bool {
  claim result or has_same_results(proposal, state, suite_id)

  proposal.basis.candidates.any((case_id, candidate) => {
    proposal.reasons.get(case_id) is some(:incomplete | :withdrawn)
      and not candidate.was_run
      and state.was_run((suite_id, case_id))
  })
}
