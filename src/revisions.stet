// Turns a definition into a suite's next revision. Planning can take seconds, so it's done before
// the change that saves it.
import error
import server/saved_state { Tx }
import ./definition { Definition, Numbered }
import ./pairwise/grow { TooManyCases }
import ./pairwise/plan { Limits, Plan, make_plan }
import ./state { State, StoredCase }

pub type Proposal { definition: Definition, plan: Plan }

pub fn propose(definition: Definition) -> Proposal {
  numbered = Numbered(definition)
  limits = Limits { dead_ends: definition.search_budget }
  plan = make_plan(numbered.model, [], limits) catch TooManyCases(_) {
    fail error.new(422, "the table would need over {limits.cases} cases", code: "too_many_cases")
  }

  Proposal { definition, plan }
}

pub fn Proposal.save(self, edit state: State, edit tx: Tx, suite_id: Str) {
  var suite = state.suite(suite_id)
  suite.revision += 1
  revision = suite.revision
  state.suites.put(suite_id, suite)
  state.definitions.insert((suite_id, revision), @definition)
  state.pairs.put(suite_id, @plan.pairs)

  for values in @plan.added {
    case_id = tx.new_id()
    state.cases.insert((suite_id, case_id), StoredCase { revision, values })
    state.current.insert((suite_id, case_id), revision)
  }
}
