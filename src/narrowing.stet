// The routes that narrow a failed case down to the values that cause it, or take that back.
// Their tests are in report.tests, follow_ups.tests and withdrawals.tests.
import error
import server/http { Request, Response, SignedIn }
import server/verbs { Verbs }
import ./accounts { Lead }
import ./proposals { propose_follow_ups, propose_withdrawal }
import ./report { Report, report_on }
import ./revisions { Planned, planning }
import ./state { CaseKey, State, database }

pub fn add_routes(edit router: http.Router<Text>) {
  router.read("GET /suites/:id/cases/:case_id/narrowing", show)
  router.with(planning, group => {
    group.write("POST /suites/:id/cases/:case_id/narrowing", follow_up)
    group.write("DELETE /suites/:id/cases/:case_id/narrowing", withdraw)
  })
}

fn show(_: SignedIn<Text>, request: Request, id: Str, case_id: Str) -> Report {
  database.read(request, state => report_on(state, (id, case_id)))
}

fn follow_up(lead: Lead, request: Request, id: Str, case_id: Str) -> Response {
  // By the time of a repeat, the case may have passed a rerun, been retired or lack a parameter.
  planned = database.read(request, state => plan_follow_ups(state, (id, case_id))) catch refusal {
    :refused(refusal)
  }

  planned.save_and_reply(lead, request, id)
}

fn plan_follow_ups(state: State, key: CaseKey) -> Planned {
  narrowing = report_on(state, key)
  if narrowing.parameters.any(row => row.verdict is :missing) {
    Planned.from_proposal(state, key.0, propose_follow_ups(state, key))
  } else {
    Planned.no_change(state, key.0, narrowing)
  }
}

// Unlike `follow_up`, this fails at once, so its 404 comes before 409 `key_reused`. It takes a case
// in any state, and none is ever deleted, so a repeat can't get that 404. The one refusal that a
// repeat can meet is 422 `too_many_cases`, if the case has since been given new follow-ups.
fn withdraw(lead: Lead, request: Request, id: Str, case_id: Str) -> Response {
  planned = database.read(request, state => plan_withdrawal(state, (id, case_id)))
  planned.save_and_reply(lead, request, id)
}

fn plan_withdrawal(state: State, key: CaseKey) -> Planned {
  claim if succeeds {
    (result is :proposed(_, _))
      == any case_id: Text { state.is_pending_follow_up((key.0, case_id), key.1) }
  }

  claim if succeeds and result is :proposed(planned, _) { planned.kind.false_alarm() == key.1 }

  if not state.cases.has(key) { fail error.not_found() }
  if state.has_pending_follow_ups(key) {
    Planned.from_proposal(state, key.0, propose_withdrawal(state, key))
  } else {
    Planned.no_change(state, key.0)
  }
}
