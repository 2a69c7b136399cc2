// The routes that record and list results. A case may be run many times, and keeps every result.
import error
import json { Json }
import server/http { Created, Reply, Request, Response, SignedIn }
import server/verbs { Verbs }
import ./paging { Paging }
import ./state { database, Note, Outcome, Run }

pub fn add_routes(edit router: http.Router<Text>) {
  router.write("POST /suites/:id/cases/:case_id/results", record)
  router.read("GET /suites/:id/cases/:case_id/results", list)
}

data ResultView is Json {
  id: Text,
  case: Text,
  outcome: Outcome,
  note: Text,
  tester: Text,
  at: Moment,
}

fn view(id: Str, case_id: Str, run: Run) -> ResultView {
  ResultView {
    id,
    case: case_id,
    outcome: run.outcome,
    note: run.note,
    tester: run.tester_name,
    at: run.at,
  }
}

data NewResult is Json { outcome: Outcome, note: Note = "" }

fn record(
  caller: SignedIn<Text>,
  request: Request,
  id: Str,
  case_id: Str,
  new: NewResult,
) -> Response {
  database.write(request, caller, (state, tx) => {
    if not state.cases.has((id, case_id)) { fail error.not_found() }
    tester = tx.members.get(tx.user_id) else panic("the caller isn't a member")
    run = Run {
      outcome: new.outcome,
      note: new.note,
      tester_id: tester.id,
      tester_name: tester.name,
      at: tx.now,
    }

    run_id = tx.new_id()
    state.runs.insert((id, case_id, run_id), run)
    Created(view(run_id, case_id, run)).respond()
  })
}

data Results { results: List<ResultView>, next: Text? }
Results is Json { writes_null = true }

fn list(_: SignedIn<Text>, request: Request, id: Str, case_id: Str, paging: Paging) -> Results {
  database.read(request, state => {
    if not state.cases.has((id, case_id)) { fail error.not_found() }
    runs = state.runs.all().under((id, case_id))
    page = runs.page(paging.from, paging.limit, ((_, _, run_id), run) => view(run_id, case_id, run))
    Results { results: page.items, next: page.next }
  })
}
