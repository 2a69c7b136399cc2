// The routes that narrow a failed case down to the values that cause it.
import format { Flat }
import json { Json }
import server/http { Request, Response, SignedIn }
import server/verbs { Verbs }
import ./accounts { Lead }
import ./paging { first_page }
import ./pairs { PairPage, planned_suspects, saved_suspects }
import ./report { Report, report_on }
import ./revisions { Changes, Proposal }
import ./state { CaseKey, database, State }
import ./suites { Redefined, planning, summary }

pub fn add_routes(edit router: http.Router<Text>) {
  router.read("GET /suites/:id/cases/:case_id/narrowing", show)
  router.with(
    planning,
    group => group.write("POST /suites/:id/cases/:case_id/narrowing", follow_up),
  )
}

fn show(_: SignedIn<Text>, request: Request, id: Str, case_id: Str) -> Report {
  database.read(request, state => report_on(state, (id, case_id)))
}

data Narrowed is Json { redefined: Flat<Redefined>, narrowing: Report }

// If no verdict is missing, there's nothing to save, and the reply is ready.
type Planned = unchanged(Narrowed) | revised(Proposal, PairPage)

fn follow_up(lead: Lead, request: Request, id: Str, case_id: Str) -> Response {
  // Every answer goes through a write, so that a repeated request gets its first reply.
  planned = database.read(request, state => plan(state, (id, case_id))) catch refusal {
    return database.write(request, lead, (_, _) => fail refusal)
  }

  database.write(request, lead, (state, tx) => match planned {
    :unchanged(reply) => http.json_of(200, reply)
    :revised(proposal, only_in_failures) => {
      changes = proposal.save(edit state, edit tx, id)

      // This fails if the case has passed a rerun since it was planned for, which saves nothing.
      narrowing = report_on(state, (id, case_id))
      redefined = Redefined { suite: Flat(summary(state, id)), changes, only_in_failures }
      http.json_of(200, Narrowed { redefined: Flat(redefined), narrowing })
    }
  })
}

fn plan(state: State, key: CaseKey) -> Planned {
  narrowing = report_on(state, key)
  if narrowing.parameters.any(row => row.verdict is :missing) {
    proposal = revisions.propose_follow_ups(state, key)
    revision = narrowing.revision + 1
    suspects = planned_suspects(state, key.0, revision, proposal.numbered, proposal.pairs)
    return :revised(proposal, suspects)
  }

  suite = summary(state, key.0)
  redefined = Redefined {
    suite: Flat(suite),
    changes: Changes { kept: suite.cases },
    only_in_failures: saved_suspects(state, key.0, first_page),
  }

  :unchanged(Narrowed { redefined: Flat(redefined), narrowing })
}
