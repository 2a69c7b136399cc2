// Turns a definition into a suite's next revision. Planning can take seconds, so it works from a
// snapshot, and the change that saves it checks that what it relied on still holds.
import error
import server/saved_state { Tx }
import ./definition { Definition, Numbered }
import ./pairwise/grow { TooManyCases }
import ./pairwise/ledger { Entry }
import ./pairwise/model { Case }
import ./pairwise/plan { Earlier, Limits, Plan, Unfit, make_plan }
import ./state { Reason, Retirement, State, StoredCase }

// An earlier case, and why it can't be in the new table, or none if it can.
data Verdict { case_id: Text, was_run: Bool, reason: Reason? }

pub type Proposal {
  based_on: Int,
  definition: Definition,
  verdicts: List<Verdict>,
  added: List<Case>,
  pub readonly pairs: List<Entry>,
}

// What a revision did to the table. `restored` counts retired cases that are valid again.
pub data Changes { kept: Int = 0, restored: Int = 0, added: Int = 0, retired: Int = 0 }

pub fn propose_first(definition: Definition) -> Proposal {
  Plan { added, pairs, .. } = plan_for(Numbered(definition), [])
  Proposal { based_on: 0, definition, verdicts: [], added, pairs }
}

// Judges the cases that are in the table, and every retired one that was run.
pub fn propose_next(state: State, suite_id: Str, numbered: Numbered) -> Proposal {
  outcomes = state.outcomes(suite_id)
  var case_ids = Set.of(state.current.all().under(suite_id).keys().map(key => key.1))
  case_ids.extend(outcomes.keys())

  var verdicts = List<Verdict>(), earlier = List<Earlier>(), earlier_ids = List<Text>()
  for case_id in case_ids {
    (choices, was_run) = (state.case_values((suite_id, case_id)), outcomes.has(case_id))
    if numbered.has_lost_value(choices) {
      verdicts.push(Verdict { case_id, was_run, reason: :value_removed })
    } else {
      earlier.push(Earlier { values: numbered.known_values(choices), was_run })
      earlier_ids.push(case_id)
    }
  }

  Plan { unfit, added, pairs, .. } = plan_for(numbered, earlier)
  for index, case_id in earlier_ids {
    verdicts.push(Verdict {
      case_id,
      was_run: earlier[index].was_run,
      reason: unfit[index].map(reason_for),
    })
  }

  Proposal {
    based_on: state.suite(suite_id).revision,
    definition: numbered.definition,
    verdicts,
    added,
    pairs,
  }
}

fn plan_for(numbered: Numbered, earlier: [Earlier]) -> Plan {
  limits = Limits { dead_ends: numbered.definition.search_budget }
  make_plan(numbered.model, earlier, limits) catch TooManyCases(_) {
    fail error.new(422, "the table would need over {limits.cases} cases", code: "too_many_cases")
  }
}

table reason_for(unfit: Unfit) -> Reason {
  :forbidden  => :forbidden
  :impossible => :impossible
  :incomplete => :incomplete
}

pub fn stale_revision() -> error.Error {
  error.conflict("that isn't the latest revision of the definition", code: "stale_revision")
}

// Fails with 409 if the suite has since changed in a way that could alter the plan.
pub fn Proposal.save(self, edit state: State, edit tx: Tx, suite_id: Str) -> Changes {
  var suite = state.suite(suite_id)
  if suite.revision != @based_on { fail stale_revision() }
  judged = Set.of(@verdicts.map(verdict => verdict.case_id))
  if @verdicts.any(verdict => verdict.is_overtaken(state, suite_id))
      or state.runs.all().under(suite_id).keys().any(key => not judged.has(key.1)) {
    fail error.conflict("a result arrived during planning, so send this again", code: "try_again")
  }

  revision = @based_on + 1
  suite.revision = revision
  state.suites.put(suite_id, suite)
  state.definitions.insert((suite_id, revision), @definition)
  state.pairs.put(suite_id, @pairs)

  var changes = Changes { added: @added.size }
  for verdict in @verdicts {
    key = (suite_id, verdict.case_id)
    match (state.current.has(key), verdict.reason) {
      (true, none) => changes.kept += 1
      (true, some(reason)) => {
        state.current.remove(key)
        state.retired.insert(key, Retirement { revision, reason })
        changes.retired += 1
      }
      (false, none) => {
        state.retired.remove(key)
        state.current.insert(key, revision)
        changes.restored += 1
      }
      (false, some(_)) => {}
    }
  }

  for values in @added {
    case_id = tx.new_id()
    state.cases.insert((suite_id, case_id), StoredCase { revision, values })
    state.current.insert((suite_id, case_id), revision)
  }

  changes
}

// Returns true if the case is to leave for lack of a result, and now has one.
fn Verdict.is_overtaken(self, state: State, suite_id: Str) -> Bool {
  @reason is some(:incomplete) and not @was_run and state.outcome((suite_id, @case_id)) is not none
}
