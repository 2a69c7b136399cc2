// The routes that record and list results. A case may be run many times, and keeps every result.
import error
import json { Json }
import server/http { Created, Reply, Request, Response, SignedIn }
import server/verbs { Verbs }
import ./paging { Listing, Paging }
import ./state { CaseKey, database, Note, Outcome, Run, State }

pub fn add_routes(edit router: http.Router<Text>) {
  router.write("POST /suites/:id/cases/:case_id/results", record)
  router.read("GET /suites/:id/cases/:case_id/results", list)
}

data ResultView is Json {
  id: Text,
  case: Text,
  outcome: Outcome,
  note: Text,
  tester: Text,
  at: Moment,
}

fn view(id: Str, case_id: Str, run: Run) -> ResultView {
  ResultView {
    id,
    case: case_id,
    outcome: run.outcome,
    note: run.note,
    tester: run.tester_name,
    at: run.at,
  }
}

data NewResult is Json { outcome: Outcome, note: Note = "" }

fn record(
  caller: SignedIn<Text>,
  request: Request,
  id: Str,
  case_id: Str,
  new: NewResult,
) -> Response {
  // It's saved as it was sent, and under the case that the tester named.
  claim before State.add_run(_, key, _, run) {
    key.0 == id and key.1 == case_id and run.outcome == new.outcome and run.note == new.note
  }

  database.write(request, caller, (state, tx) => {
    if not state.cases.has((id, case_id)) { fail error.not_found() }
    tester = tx.members.get(tx.user_id) else panic("the caller isn't a member")
    run = Run {
      outcome: new.outcome,
      note: new.note,
      tester_id: tester.id,
      tester_name: tester.name,
      at: tx.now,
    }

    run_id = tx.new_id()
    state.add_run((id, case_id), run_id, run)
    Created(view(run_id, case_id, run)).respond()
  })
}

data Results { results: List<ResultView>, next: Text? }
Results is Json { writes_null = true }

fn list(_: SignedIn<Text>, request: Request, id: Str, case_id: Str, paging: Paging) -> Results {
  database.read(request, state => results_of(state, (id, case_id), paging))
}

fn results_of(state: State, key: CaseKey, paging: Paging) -> Results {
  // A case's list has only its own results.
  claim if succeeds {
    every shown in result.results {
      state.runs.row((key.0, key.1, shown.id)) is some(run)
        and (shown.case, shown.outcome, shown.note) == (key.1, run.outcome, run.note)
    }
  }

  if not state.cases.has(key) { fail error.not_found() }
  listing = Listing { name: "{key.0}/cases/{key.1}/results" }
  (runs, from) = (state.runs.all().under(key), paging.place_in(listing))
  page = runs.page(from, paging.limit, ((_, _, run_id), run) => view(run_id, key.1, run))
  Results { results: page.items, next: listing.next_at(page.next) }
}
