// The routes that list a suite's pairs.
import json { Json }
import server/http { Request, SignedIn }
import server/verbs { Verbs }
import ./definition { Choices, Definition, Numbered, name_values }
import ./meaning { pair_of, spells }
import ./paging { Listing, Paging, bad_from, first_page }
import ./pairwise/ledger { Entry, Status }
import ./proposals { Proposal }
import ./seen_pairs { only_in_failures }
import ./state { State, database }

pub fn add_routes(edit router: http.Router<Text>) {
  router.read("GET /suites/:id/pairs", list)
  router.read("GET /suites/:id/pairs-only-in-failures", list_only_in_failures)
}

pub data PairView { values: Choices, status: Status }

// `total` counts the pairs on all of the pages.
pub data PairPage { revision: Int, total: Int, pairs: List<PairView>, next: Text? }
pub PairPage is Json { writes_null = true }

data Filter is http.Query { status: Status? = none }

fn list(_: SignedIn<Text>, request: Request, id: Str, filter: Filter, paging: Paging) -> PairPage {
  database.read(request, state => {
    revision = state.suite(id).revision
    entries = state.read_pairs(
      id,
      all => all.filter(entry => filter.status is none or filter.status == entry.status),
    )
    listing = Listing { name: "{id}/pairs", revision }
    page_of(entries, state.definition(id, revision), listing, paging)
  })
}

fn list_only_in_failures(_: SignedIn<Text>, request: Request, id: Str, paging: Paging) -> PairPage {
  database.read(request, state => saved_only_in_failures(state, id, paging))
}

pub fn saved_only_in_failures(state: State, suite_id: Str, paging: Paging) -> PairPage {
  claim before only_in_failures(table: ids) {
    every case_id: Text {
      ids.has(case_id) == (state.current.row((suite_id, case_id)) is not none)
    }
  }

  revision = state.suite(suite_id).revision
  numbered = Numbered(state.definition(suite_id, revision))
  table = state.table_ids(suite_id)
  entries =
    state.read_pairs(suite_id, all => only_in_failures(state, suite_id, numbered, all, table))
  page_of(entries, numbered.definition, only_in_failures_listing(suite_id, revision), paging)
}

fn only_in_failures_listing(suite_id: Str, revision: Int) -> Listing {
  Listing { name: "{suite_id}/pairs-only-in-failures", revision }
}

// An edit's reply has the first page of that list, for a revision that isn't saved yet.
pub fn planned_only_in_failures(state: State, suite_id: Str, proposal: Proposal) -> PairPage {
  claim before only_in_failures(table: ids) {
    every case_id: Text { ids.has(case_id) == proposal.keeps(case_id) }
  }

  found = only_in_failures(state, suite_id, proposal.numbered, proposal.pairs, proposal.kept_ids())
  listing = only_in_failures_listing(suite_id, proposal.revision())
  page_of(found, proposal.numbered.definition, listing, first_page)
}

fn page_of(entries: [Entry], definition: Definition, listing: Listing, paging: Paging) -> PairPage {
  // Each pair is shown by its own names, and with its own status.
  claim if succeeds {
    result.total == entries.size and every shown in result.pairs {
      any entry in entries {
        shown.status == entry.status and spells(shown.values, pair_of(definition, entry))
      }
    }
  }

  start = first_wanted(paging.place_in(listing))
  rest = entries[entries.partition_point(entry => (Int(entry.first), Int(entry.second)) < start)..]
  pairs = rest.first_items(paging.limit).map(entry => {
    PairView {
      values: name_values(definition.parameters, [entry.first, entry.second]),
      status: entry.status,
    }
  })

  next = listing.next_at(rest.get(paging.limit).map(entry => "{entry.first}.{entry.second}"))
  PairPage { revision: listing.revision, total: entries.size, pairs, next }
}

// A place in a list of pairs is the pair to start from, as in "0.17".
fn first_wanted(place: Str) -> (Int, Int) {
  if place.is_empty() { return (0, 0) }
  [some(first), some(second)] = place.split('.').map(part => part.to_int()) else fail bad_from()
  (first, second)
}
