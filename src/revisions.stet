// Turns a definition into a suite's next revision. Planning can take seconds, so it works from a
// snapshot, and the change that saves it checks that what it relied on still holds.
import error
import server/saved_state { Tx }
import ./basis { Basis, try_again }
import ./definition { Definition, Numbered }
import ./pairwise/grow { TooManyCases }
import ./pairwise/ledger { Entry }
import ./pairwise/model { Case }
import ./pairwise/plan { Earlier, Limits, Plan, Unfit, make_plan }
import ./state { Reason, Retirement, State, StoredCase }

pub type Proposal {
  basis: Basis,
  definition: Definition,
  reasons: Map<Text, Reason>,  // for the candidates that can't be in the new table, by id
  added: List<Case>,
  pub readonly pairs: List<Entry>,
}

// What a revision did to the table. `restored` counts retired cases that are valid again.
pub data Changes { kept: Int = 0, restored: Int = 0, added: Int = 0, retired: Int = 0 }

pub fn propose_first(definition: Definition) -> Proposal { propose(Basis {}, Numbered(definition)) }

pub fn propose_next(state: State, suite_id: Str, numbered: Numbered) -> Proposal {
  propose(Basis.read(state, suite_id), numbered)
}

fn propose(take basis: Basis, numbered: Numbered) -> Proposal {
  var reasons = Map<Text, Reason>(), earlier = Map<Text, Earlier>()
  for case_id, candidate in basis.candidates {
    choices = basis.case_values(candidate)
    if numbered.has_lost_value(choices) {
      reasons[case_id] = :value_removed
    } else {
      earlier[case_id] = Earlier {
        values: numbered.known_values(choices),
        was_run: candidate.was_run,
      }
    }
  }

  Plan { unfit, added, pairs, .. } = plan_for(numbered, earlier.values())
  for index, case_id in earlier.keys() {
    if unfit[index] is some(why) { reasons[case_id] = reason_for(why) }
  }

  Proposal { basis, definition: numbered.definition, reasons, added, pairs }
}

fn plan_for(numbered: Numbered, earlier: [Earlier]) -> Plan {
  limits = Limits { dead_ends: numbered.definition.search_budget }
  make_plan(numbered.model, earlier, limits) catch TooManyCases(_) {
    fail error.new(422, "the table would need over {limits.cases} cases", code: "too_many_cases")
  }
}

table reason_for(unfit: Unfit) -> Reason {
  :forbidden  => :forbidden
  :impossible => :impossible
  :incomplete => :incomplete
}

// Fails with 409 if the suite has since changed in a way that could alter the plan.
pub fn Proposal.save(self, edit state: State, edit tx: Tx, suite_id: Str) -> Changes {
  @basis.check(state, suite_id)
  if @is_overtaken(state, suite_id) { fail try_again() }

  var suite = state.suite(suite_id)
  revision = @basis.revision + 1
  suite.revision = revision
  state.suites.put(suite_id, suite)
  state.definitions.insert((suite_id, revision), @definition)
  state.pairs.put(suite_id, @pairs)

  var changes = Changes { added: @added.size }
  for case_id, _ in @basis.candidates {
    key = (suite_id, case_id)
    match (state.current.has(key), @reasons.get(case_id)) {
      (true, none) => changes.kept += 1
      (true, some(reason)) => {
        state.current.remove(key)
        state.retired.insert(key, Retirement { revision, reason })
        changes.retired += 1
      }
      (false, none) => {
        state.retired.remove(key)
        state.current.insert(key, revision)
        changes.restored += 1
      }
      (false, some(_)) => {}
    }
  }

  for values in @added {
    case_id = tx.new_id()
    state.cases.insert((suite_id, case_id), StoredCase { revision, values })
    state.current.insert((suite_id, case_id), revision)
  }

  changes
}

// Returns true if a case is to leave for lack of a result, and now has one.
fn Proposal.is_overtaken(self, state: State, suite_id: Str) -> Bool {
  @basis.candidates.any((case_id, candidate) => {
    @reasons.get(case_id) is some(:incomplete)
      and not candidate.was_run
      and state.was_run((suite_id, case_id))
  })
}
