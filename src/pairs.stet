// The routes that list a suite's pairs.
part proofs/pairs

import json { Json }
import server/http { Request, SignedIn }
import server/verbs { Verbs }
import ./definition { Choices, Definition, Numbered, name_values }
import ./meaning { Label, holds_pair, named, pair_of, spells }
import ./paging { Listing, Paging, bad_from, first_page }
import ./pairwise/ledger { Entry, Seen, Status, only_in_failures }
import ./pairwise/model { Value }
import ./pairwise/pair_set { PairSet }
import ./proposals { Proposal }
import ./state { database, Outcome, State }

pub fn add_routes(edit router: http.Router<Text>) {
  router.read("GET /suites/:id/pairs", list)
  router.read("GET /suites/:id/pairs-only-in-failures", list_suspects)
}

pub data PairView { values: Choices, status: Status }

// `total` counts the pairs on all of the pages.
pub data PairPage { revision: Int, total: Int, pairs: List<PairView>, next: Text? }
pub PairPage is Json { writes_null = true }

data Filter is http.Query { status: Status? = none }

fn list(_: SignedIn<Text>, request: Request, id: Str, filter: Filter, paging: Paging) -> PairPage {
  database.read(request, state => {
    revision = state.suite(id).revision
    entries = state.read_pairs(
      id,
      all => all.filter(entry => filter.status is none or filter.status == entry.status),
    )
    listing = Listing { name: "{id}/pairs", revision }
    page_of(entries, state.definition(id, revision), listing, paging)
  })
}

fn list_suspects(_: SignedIn<Text>, request: Request, id: Str, paging: Paging) -> PairPage {
  database.read(request, state => saved_suspects(state, id, paging))
}

pub fn saved_suspects(state: State, suite_id: Str, paging: Paging) -> PairPage {
  claim before suspects(table: ids) {
    every case_id: Text {
      ids.has(case_id) == (state.current.row((suite_id, case_id)) is not none)
    }
  }

  revision = state.suite(suite_id).revision
  numbered = Numbered(state.definition(suite_id, revision))
  table = state.table_ids(suite_id)
  entries = state.read_pairs(suite_id, all => suspects(state, suite_id, numbered, all, table))
  page_of(entries, numbered.definition, suspects_listing(suite_id, revision), paging)
}

fn suspects_listing(suite_id: Str, revision: Int) -> Listing {
  Listing { name: "{suite_id}/pairs-only-in-failures", revision }
}

// An edit's reply has the first page of that list, for a revision that isn't saved yet.
pub fn planned_suspects(state: State, suite_id: Str, proposal: Proposal) -> PairPage {
  claim before suspects(table: ids) {
    every case_id: Text { ids.has(case_id) == proposal.keeps(case_id) }
  }

  found = suspects(state, suite_id, proposal.numbered, proposal.pairs, proposal.kept_ids())
  listing = suspects_listing(suite_id, proposal.revision())
  page_of(found, proposal.numbered.definition, listing, first_page)
}

// Returns those of a definition's pairs that were seen only in failures, either in its table or in
// all of the suite's cases, since changing the definition doesn't undo what was seen. `table` has
// the ids of the table's cases, though it needn't have new ones, which have no results.
fn suspects(
  state: State,
  suite_id: Str,
  numbered: Numbered,
  entries: [Entry],
  table: Set<Text>,
) -> List<Entry> {
  claim every entry in entries {
    outcomes = state.outcomes(suite_id)
    pair = pair_of(numbered.definition, entry)
    if numbered.model.is_pair(entry.first, entry.second) {
      if was_seen_in(table, state, suite_id, outcomes, :failed, pair)
          and not was_seen_in(table, state, suite_id, outcomes, :passed, pair) {
        result.has(entry)  // whatever the retired cases say
      } else {
        result.has(entry)
          == (was_seen(state, suite_id, outcomes, :failed, pair)
            and not was_seen(state, suite_id, outcomes, :passed, pair))
      }
    }
  }

  claim every entry in result { entries.has(entry) }

  outcomes = state.outcomes(suite_id)
  in_table = outcomes.filter((case_id, _) => table.has(case_id))
  retired = outcomes.filter((case_id, _) => not table.has(case_id))
  proof outcomes_split(state, suite_id, outcomes, table, in_table, retired)
  only_in_failures(
    entries,
    in_table: seen_in(state, suite_id, numbered, in_table),
    retired: seen_in(state, suite_id, numbered, retired),
  )
}

fn seen_in(state: State, suite_id: Str, numbered: Numbered, outcomes: Map<Text, Outcome>) -> Seen {
  Seen {
    failed: pairs_with(state, suite_id, numbered, outcomes, :failed),
    passed: pairs_with(state, suite_id, numbered, outcomes, :passed),
  }
}

// The pairs that a passed case holds, even one that's retired.
pub fn passed_pairs(state: State, suite_id: Str, numbered: Numbered) -> PairSet {
  pairs_with(state, suite_id, numbered, state.outcomes(suite_id), :passed)
}

spec fn was_seen(
  state: State,
  suite_id: Text,
  outcomes: Map<Text, Outcome>,
  wanted: Outcome,
  pair: [Label],
) -> Bool {
  any case_id, outcome in outcomes {
    outcome == wanted and holds_pair(state.labels_of((suite_id, case_id)), pair)
  }
}

spec fn was_seen_in(
  table: Set<Text>,
  state: State,
  suite_id: Text,
  outcomes: Map<Text, Outcome>,
  wanted: Outcome,
  pair: [Label],
) -> Bool {
  any case_id, outcome in outcomes {
    table.has(case_id)
      and outcome == wanted
      and holds_pair(state.labels_of((suite_id, case_id)), pair)
  }
}

fn pairs_with(
  state: State,
  suite_id: Str,
  numbered: Numbered,
  outcomes: Map<Text, Outcome>,
  wanted: Outcome,
) -> PairSet {
  claim every a: Value, b: Value {
    if numbered.model.is_pair(a, b) {
      result.holds(a, b)
        == was_seen(state, suite_id, outcomes, wanted, named(numbered.definition.parameters, [
          a,
          b,
        ]))
    }
  }

  var pairs = PairSet(numbered.model.value_count())
  for case_id, outcome in outcomes {
    invariant every a: Value, b: Value {
      if numbered.model.is_pair(a, b) {
        pairs.holds(a, b) == any id, seen in outcomes {
          not _rest.has(id)
            and seen == wanted
            and holds_pair(
              state.labels_of((suite_id, id)),
              named(numbered.definition.parameters, [a, b]),
            )
        }
      }
    }

    if outcome != wanted { continue }
    values = numbered.known_values(state.case_values((suite_id, case_id)))
    pairs.add_case(values)
  }

  pairs
}

fn page_of(entries: [Entry], definition: Definition, listing: Listing, paging: Paging) -> PairPage {
  // Each pair is shown by its own names, and with its own status.
  claim if succeeds {
    result.total == entries.size and every shown in result.pairs {
      any entry in entries {
        shown.status == entry.status and spells(shown.values, pair_of(definition, entry))
      }
    }
  }

  start = first_wanted(paging.place_in(listing))
  rest = entries[entries.partition_point(entry => (Int(entry.first), Int(entry.second)) < start)..]
  pairs = rest.first_items(paging.limit).map(entry => {
    PairView {
      values: name_values(definition.parameters, [entry.first, entry.second]),
      status: entry.status,
    }
  })

  next = listing.next_at(rest.get(paging.limit).map(entry => "{entry.first}.{entry.second}"))
  PairPage { revision: listing.revision, total: entries.size, pairs, next }
}

// A place in a list of pairs is the pair to start from, as in "0.17".
fn first_wanted(place: Str) -> (Int, Int) {
  if place.is_empty() { return (0, 0) }
  [some(first), some(second)] = place.split('.').map(part => part.to_int()) else fail bad_from()
  (first, second)
}
