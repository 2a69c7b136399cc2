// The routes that list a suite's pairs.
import error
import json { Json }
import server/http { Request, SignedIn }
import server/verbs { Verbs }
import ./definition { Choices, Definition }
import ./paging { PageSize }
import ./pairwise/ledger { Entry, Status }
import ./state { database }

pub fn add_routes(edit router: http.Router<Text>) { router.read("GET /suites/:id/pairs", list) }

data PairView { values: Choices, status: Status }

// `total` counts the pairs on all of the pages.
data PairPage { revision: Int, total: Int, pairs: List<PairView>, next: Text? }
PairPage is Json { writes_null = true }

data Wanted is http.Query { status: Status? = none, from: Text = "", limit: PageSize = 100 }

fn list(_: SignedIn<Text>, request: Request, id: Str, wanted: Wanted) -> PairPage {
  database.read(request, state => {
    revision = state.suite(id).revision
    entries = state.read_pairs(
      id,
      all => all.filter(entry => wanted.status is none or wanted.status == entry.status),
    )
    page_of(entries, state.definition(id, revision), revision, wanted.from, wanted.limit)
  })
}

// A cursor is a revision and the pair to start from, as in "3.0.17". It's refused after that
// revision, since going on in another list could show a pair twice or not at all.
fn page_of(
  entries: [Entry],
  definition: Definition,
  revision: Int,
  from: Str,
  limit: PageSize,
) -> PairPage {
  start = first_wanted(from, revision)
  rest = entries[entries.partition_point(entry => (Int(entry.first), Int(entry.second)) < start)..]
  pairs = rest.first_items(limit).map(entry => {
    PairView { values: definition.name_values([entry.first, entry.second]), status: entry.status }
  })

  next = rest.get(limit).map(entry => "{revision}.{entry.first}.{entry.second}")
  PairPage { revision, total: entries.size, pairs, next }
}

fn first_wanted(cursor: Str, revision: Int) -> (Int, Int) {
  if cursor.is_empty() { return (0, 0) }
  [some(began_in), some(first), some(second)] = cursor.split('.').map(part => part.to_int())
    else fail error.with_field(error.bad_request("isn't a page's `next`"), "from")

  if began_in != revision {
    fail error.conflict(
      "the definition has changed, so start from the first page",
      code: "stale_revision",
    )
  }

  (first, second)
}
