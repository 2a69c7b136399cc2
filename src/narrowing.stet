// The routes that narrow a failed case down to the values that cause it.
import server/http { Request, SignedIn }
import server/verbs { Verbs }
import ./report { Report, report_on }
import ./state { database }

pub fn add_routes(edit router: http.Router<Text>) {
  router.read("GET /suites/:id/cases/:case_id/narrowing", show)
}

fn show(_: SignedIn<Text>, request: Request, id: Str, case_id: Str) -> Report {
  database.read(request, state => report_on(state, (id, case_id)))
}
