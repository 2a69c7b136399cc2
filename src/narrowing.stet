// The routes that narrow a failed case down to the values that cause it, or take that back.
import error
import format { Flat }
import json { Json }
import server/http { Request, Response, SignedIn }
import server/verbs { Verbs }
import ./accounts { Lead }
import ./paging { first_page }
import ./pairs { PairPage, planned_suspects, saved_suspects }
import ./proposals { Proposal }
import ./report { Report, report_on }
import ./saving { Changes, save }
import ./state { CaseKey, database, State }
import ./suites { Redefined, planning, summary }

pub fn add_routes(edit router: http.Router<Text>) {
  router.read("GET /suites/:id/cases/:case_id/narrowing", show)
  router.with(planning, group => {
    group.write("POST /suites/:id/cases/:case_id/narrowing", follow_up)
    group.write("DELETE /suites/:id/cases/:case_id/narrowing", withdraw)
  })
}

fn show(_: SignedIn<Text>, request: Request, id: Str, case_id: Str) -> Report {
  database.read(request, state => report_on(state, (id, case_id)))
}

data Narrowed is Json { redefined: Flat<Redefined>, narrowing: Report }

// If there's nothing to save, the reply is ready.
type Planned<Reply> = unchanged(Reply) | revised(Proposal, PairPage)

fn follow_up(lead: Lead, request: Request, id: Str, case_id: Str) -> Response {
  // Every answer goes through a write, so that a repeated request gets its first reply.
  planned = database.read(request, state => plan_follow_ups(state, (id, case_id))) catch refusal {
    return database.write(request, lead, (_, _) => fail refusal)
  }

  database.write(request, lead, (state, tx) => match planned {
    :unchanged(reply) => http.json_of(200, reply)
    :revised(proposal, only_in_failures) => {
      changes = save(proposal, edit state, edit tx, id)

      // This fails if the case has passed a rerun since it was planned for, which saves nothing.
      narrowing = report_on(state, (id, case_id))
      redefined = Redefined { suite: Flat(summary(state, id)), changes, only_in_failures }
      http.json_of(200, Narrowed { redefined: Flat(redefined), narrowing })
    }
  })
}

fn plan_follow_ups(state: State, key: CaseKey) -> Planned<Narrowed> {
  narrowing = report_on(state, key)
  if narrowing.parameters.any(row => row.verdict is :missing) {
    proposal = proposals.propose_follow_ups(state, key)
    revision = narrowing.revision + 1
    suspects = planned_suspects(state, key.0, revision, proposal)
    return :revised(proposal, suspects)
  }

  :unchanged(Narrowed { redefined: Flat(unchanged_reply(state, key.0)), narrowing })
}

// An edit's reply, for a request that has nothing to save.
fn unchanged_reply(state: State, suite_id: Str) -> Redefined {
  suite = summary(state, suite_id)
  Redefined {
    suite: Flat(suite),
    changes: Changes { kept: suite.cases },
    only_in_failures: saved_suspects(state, suite_id, first_page),
  }
}

fn withdraw(lead: Lead, request: Request, id: Str, case_id: Str) -> Response {
  planned = database.read(request, state => plan_withdrawal(state, (id, case_id)))

  // This is a write even if there's nothing to save, so that a repeat gets its first reply.
  database.write(request, lead, (state, tx) => match planned {
    :unchanged(reply) => http.json_of(200, reply)
    :revised(proposal, only_in_failures) => {
      changes = save(proposal, edit state, edit tx, id)
      http.json_of(200, Redefined { suite: Flat(summary(state, id)), changes, only_in_failures })
    }
  })
}

fn plan_withdrawal(state: State, key: CaseKey) -> Planned<Redefined> {
  claim if succeeds {
    (result is :revised(_, _))
      == any case_id: Text { state.is_pending_follow_up((key.0, case_id), key.1) }
  }

  claim if succeeds and result is :revised(planned, _) { planned.kind.false_alarm() == key.1 }

  if not state.cases.has(key) { fail error.not_found() }
  if not state.has_pending_follow_ups(key) { return :unchanged(unchanged_reply(state, key.0)) }

  proposal = proposals.propose_withdrawal(state, key)
  revision = state.suite(key.0).revision + 1
  suspects = planned_suspects(state, key.0, revision, proposal)
  :revised(proposal, suspects)
}
