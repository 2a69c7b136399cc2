// What a suite's next revision is planned from. It's read from a snapshot, so the change that saves
// the plan first checks that it still holds.
import error
import ./definition { Choices, Parameters, name_values }
import ./meaning { Label, named, spells }
import ./state { State, StoredCase }

// A case that could be in the next table: one that's in this table, or that has been run.
pub data Candidate { stored: StoredCase, was_run: Bool }

pub data Basis {
  revision: Int = 0,
  candidates: Map<Text, Candidate> = Map(),          // by id
  parameters: Map<Int, Frozen<Parameters>> = Map(),  // of each candidate's own revision
}

pub fn Basis.read(state: State, suite_id: Str) -> Basis {
  outcomes = state.outcomes(suite_id)
  var case_ids = state.table_ids(suite_id)
  case_ids.extend(outcomes.keys())

  var basis = Basis { revision: state.suite(suite_id).revision }
  for case_id in case_ids {
    stored = state.cases.get((suite_id, case_id)) else panic("a case is missing")
    if not basis.parameters.has(stored.revision) {
      basis.parameters[stored.revision] = state.definition(suite_id, stored.revision).parameters
    }

    basis.candidates[case_id] = Candidate { stored, was_run: outcomes.has(case_id) }
  }

  basis
}

pub spec fn Basis.labels_of(self, candidate: Candidate) -> [Label] {
  parameters = @parameters.get(candidate.stored.revision) else return []
  named(parameters, candidate.stored.values)
}

pub fn Basis.case_values(self, candidate: Candidate) -> Choices {
  claim spells(result, @labels_of(candidate))

  name_values(@parameters[candidate.stored.revision], candidate.stored.values)
}

// It has just the suite's candidates, with their saved values. Some may have been run since.
pub spec fn Basis.is_true_of(self, state: State, suite_id: Text) -> Bool {
  (every case_id: Text {
    @candidates.has(case_id) == state.is_candidate((suite_id, case_id))
  })
    and every case_id, candidate in @candidates {
      key = (suite_id, case_id)
      state.cases.row(key) is some(stored)
        and stored.follow_up_of == candidate.stored.follow_up_of
        and state.definitions.row((suite_id, stored.revision)) is not none
        and state.labels_of(key) == @labels_of(candidate)
        and (not candidate.was_run or state.has_result(key))
    }
}

// Fails with 409 if there's a newer revision, or another candidate. No request can change the rest,
// so it fails with 500 if that differs, as it would for a plan that was made for another suite.
pub fn Basis.check(self, state: State, suite_id: Str) {
  claim if succeeds { @is_true_of(state, suite_id) }
  claim if succeeds {
    state.suites.row(suite_id) is some(suite) and suite.revision == @revision
  }

  if state.suite(suite_id).revision != @revision { fail stale_revision() }
  for row in state.runs.all().under(suite_id) {
    if not @candidates.has(row.key().1) { fail try_again() }
  }

  if not @matches(state, suite_id) {
    fail error.other("the plan wasn't made from this suite's cases")
  }
}

fn Basis.matches(self, state: State, suite_id: Str) -> Bool {
  state.current.all().under(suite_id).keys().all(key => @candidates.has(key.1))
    and @parameters.all((revision, parameters) => {
      state.definitions.read((suite_id, revision), saved => saved.parameters == parameters) == true
    })
    and @candidates.all((case_id, candidate) => {
      key = (suite_id, case_id)
      state.cases.get(key) == candidate.stored
        and @parameters.has(candidate.stored.revision)
        and (state.was_run(key) or (state.current.has(key) and not candidate.was_run))
    })
}

pub fn stale_revision() -> error.Error {
  error.conflict("that isn't the latest revision of the definition", code: "stale_revision")
}

pub fn try_again() -> error.Error {
  error.conflict("a result arrived during planning, so send this again", code: "try_again")
}
