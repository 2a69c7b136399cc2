// The routes that show a suite's cases.
import error
import json { Json }
import server/http { Request, SignedIn }
import server/store
import server/verbs { Verbs }
import ./definition { Choices }
import ./meaning { spells }
import ./paging { Listing, Paging }
import ./state { CaseKey, database, Outcome, Reason, State }

pub fn add_routes(edit router: http.Router<Text>) {
  router.read("GET /suites/:id/cases", list)
  router.read("GET /suites/:id/retired-cases", list_retired)
  router.read("GET /suites/:id/cases/:case_id", show)
}

data Retired { revision: Int, reason: Reason }

// `revision` is the one that the case was made for.
data CaseView {
  id: Text,
  revision: Int,
  values: Choices,
  outcome: Outcome?,
  unsettled: Bool,
  retired: Retired?,
  follow_up_of: Text?,
}

CaseView is Json { writes_null = true }

fn view(state: State, key: CaseKey) -> CaseView {
  // A case is shown with its own values, mark and failed case, and no other case's result.
  claim if succeeds {
    result.id == key.1
      and spells(result.values, state.labels_of(key))
      and state.is_own_outcome(key, result.outcome)
      and result.unsettled == state.is_unsettled(key)
      and state.cases.row(key) is some(stored)
      and result.follow_up_of == stored.follow_up_of
  }

  case = error.found(state.cases.get(key))
  CaseView {
    id: key.1,
    revision: case.revision,
    values: state.case_values(key),
    outcome: state.outcome(key),
    unsettled: state.is_unsettled(key),
    retired: state.retired.get(key)
      .map(row => Retired { revision: row.revision, reason: row.reason }),
    follow_up_of: case.follow_up_of,
  }
}

// `revision` is the suite's.
data Cases { revision: Int, cases: List<CaseView>, next: Text? }
Cases is Json { writes_null = true }

fn list(_: SignedIn<Text>, request: Request, id: Str, paging: Paging) -> Cases {
  database.read(request, state => page_of(state, state.current, "cases", id, paging))
}

fn list_retired(_: SignedIn<Text>, request: Request, id: Str, paging: Paging) -> Cases {
  database.read(request, state => page_of(state, state.retired, "retired-cases", id, paging))
}

fn page_of<Row: Copy + Owned>(
  state: State,
  rows: store.Table<CaseKey, Row>,
  list_name: Str,
  suite_id: Str,
  paging: Paging,
) -> Cases {
  revision = state.suite(suite_id).revision
  listing = Listing { name: "{suite_id}/{list_name}", revision }
  from = paging.place_in(listing)
  page = rows.all().under(suite_id).page(from, paging.limit, (key, _) => view(state, key))
  Cases { revision, cases: page.items, next: listing.next_at(page.next) }
}

fn show(_: SignedIn<Text>, request: Request, id: Str, case_id: Str) -> CaseView {
  database.read(request, state => view(state, (id, case_id)))
}
