// The steps that an edit, a request for follow-ups and a withdrawal share. Each is planned in a
// read, which may take seconds, and is then saved and answered in a write.
import error
import format { Flat }
import json { Json }
import server/http { Request, Response }
import ./accounts { Lead }
import ./paging { first_page }
import ./pairs { PairPage, planned_only_in_failures, saved_only_in_failures }
import ./proposals { Kind, Proposal }
import ./report { Report, report_on }
import ./saving { Changes, save }
import ./state { State, database }
import ./summary { Summary, summary }

// The limits for a route that plans a table.
pub const planning = http.Options { max_body: 2_000_000, cpu: 60s, time_limit: 120s }

// The reply to all three. Only a request for follow-ups gets `narrowing`.
pub data Revised is Json {
  suite: Flat<Summary>,
  changes: Changes,
  only_in_failures: PairPage,
  narrowing: Report?,
}

fn reply(
  take suite: Summary,
  changes: Changes,
  take only_in_failures: PairPage,
  take narrowing: Report?,
) -> Revised {
  Revised { suite: Flat(suite), changes, only_in_failures, narrowing }
}

// What planning came to. Each of these goes through a write, since that's where a request that
// repeats an `Idempotency-Key` gets its first reply, or else 409 `key_reused`. A route that fails
// while it plans skips that, so a refusal that a repeat would usually meet has to be `refused`.
pub type Planned =
  | refused(error.Error)
  | unchanged(Revised)            // There's nothing to save, so the reply is ready.
  | proposed(Proposal, PairPage)  // The page is the reply's `only_in_failures`.

pub fn Planned.from_proposal(state: State, suite_id: Str, take proposal: Proposal) -> Planned {
  only_in_failures = planned_only_in_failures(state, suite_id, proposal)
  :proposed(proposal, only_in_failures)
}

pub fn Planned.no_change(state: State, suite_id: Str, take narrowing: Report? = none) -> Planned {
  suite = summary(state, suite_id)
  changes = Changes { kept: suite.cases }
  :unchanged(reply(suite, changes, saved_only_in_failures(state, suite_id, first_page), narrowing))
}

pub fn Planned.save_and_reply(self, lead: Lead, request: Request, suite_id: Str) -> Response {
  database.write(request, lead, (state, tx) => match self {
    :refused(refusal) => fail refusal
    :unchanged(ready) => http.json_of(200, ready)
    :proposed(proposal, only_in_failures) => {
      changes = save(proposal, edit state, edit tx, suite_id)
      narrowing = narrowing_after(state, suite_id, proposal.kind)
      http.json_of(200, reply(summary(state, suite_id), changes, only_in_failures, narrowing))
    }
  })
}

// Fails if the case has passed a rerun since its follow-ups were planned, and then none is saved.
fn narrowing_after(state: State, suite_id: Str, kind: Kind) -> Report? {
  :follow_ups(failure) = kind else return none
  report_on(state, (suite_id, failure.id))
}
