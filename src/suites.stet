// The routes that create, show and redefine suites.
import format { Flat }
import json { Json }
import server/http { Created, Reply, Request, Response, SignedIn }
import server/verbs { Verbs }
import ./accounts { Lead }
import ./basis { stale_revision }
import ./definition { Definition, Name, Numbered }
import ./paging { Listing, Paging }
import ./pairs { PairPage, planned_suspects }
import ./pairwise/ledger { Entry }
import ./proposals { Proposal }
import ./saving { Changes, save }
import ./state { database, State, Suite }

pub const planning = http.Options { max_body: 2_000_000, cpu: 60s, time_limit: 120s }

pub fn add_routes(edit router: http.Router<Text>) {
  router.read("GET /suites", list)
  router.read("GET /suites/:id", show)
  router.read("GET /suites/:id/definition", show_definition)

  router.with(planning, group => {
    // allow(mass-assignment): a lead sets every field of a Definition.
    group.write("POST /suites", create)

    // allow(mass-assignment): the same.
    group.write("PUT /suites/:id/definition", redefine)
  })
}

pub data PairCounts { total: Int, covered: Int, impossible: Int, undecided: Int }
pub data Progress { passed: Int, failed: Int, not_run: Int }

pub data Summary is Json {
  id: Text,
  name: Text,
  revision: Int,
  cases: Int,
  unsettled_cases: Int,
  pairs: PairCounts,
  results: Progress,
}

fn count_pairs(entries: [Entry]) -> PairCounts {
  // Each pair is in exactly one of the counts.
  claim result.total == entries.size
    and result.covered + result.impossible + result.undecided == result.total

  PairCounts {
    total: entries.size,
    covered: entries.count(entry => entry.status is :covered),
    impossible: entries.count(entry => entry.status is :impossible),
    undecided: entries.count(entry => entry.status is :undecided),
  }
}

pub fn summary(state: State, id: Str) -> Summary {
  suite = state.suite(id)
  pairs = state.read_pairs(id, count_pairs)
  outcomes = state.current.all().under(id).keys().map(key => state.outcome(key))
  results = Progress {
    passed: outcomes.count(outcome => outcome is some(:passed)),
    failed: outcomes.count(outcome => outcome is some(:failed)),
    not_run: outcomes.count(outcome => outcome is none),
  }

  Summary {
    id,
    name: suite.name,
    revision: suite.revision,
    cases: outcomes.size,
    unsettled_cases: suite.unsettled.size,
    pairs,
    results,
  }
}

data NewSuite is Json { name: Name, definition: Flat<Definition> }

fn create(lead: Lead, request: Request, new: NewSuite) -> Response {
  proposal = request.compute(() => proposals.propose_first(new.definition.value))
  database.write(request, lead, (state, tx) => {
    id = tx.new_id()
    state.suites.insert(id, Suite { name: new.name, revision: 0 })
    _ = save(proposal, edit state, edit tx, id)
    Created(summary(state, id)).respond()
  })
}

data Listed { id: Text, name: Text, revision: Int }
data Suites { suites: List<Listed>, next: Text? }
Suites is Json { writes_null = true }

fn list(_: SignedIn<Text>, request: Request, paging: Paging) -> Suites {
  database.read(request, state => {
    listing = Listing { name: "suites" }
    page = state.suites.all().page(paging.place_in(listing), paging.limit, (id, suite) => {
      Listed { id, name: suite.name, revision: suite.revision }
    })

    Suites { suites: page.items, next: listing.next_at(page.next) }
  })
}

fn show(_: SignedIn<Text>, request: Request, id: Str) -> Summary {
  database.read(request, state => summary(state, id))
}

data Revision is Json { revision: Int, definition: Flat<Definition> }

fn show_definition(_: SignedIn<Text>, request: Request, id: Str) -> Revision {
  database.read(request, state => {
    revision = state.suite(id).revision
    Revision { revision, definition: Flat(state.definition(id, revision)) }
  })
}

pub data Redefined is Json { suite: Flat<Summary>, changes: Changes, only_in_failures: PairPage }

// `sent.revision` is the one that the lead edited, so that two leads can't undo each other's work.
fn redefine(lead: Lead, request: Request, id: Str, sent: Revision) -> Response {
  planned: (Proposal, PairPage)? = database.read(request, state => {
    if state.suite(id).revision != sent.revision { return none }
    proposal = proposals.propose_next(state, id, Numbered(sent.definition.value))
    (proposal, planned_suspects(state, id, sent.revision + 1, proposal))
  })

  database.write(request, lead, (state, tx) => {
    // This is refused here and not above, so that a repeated request gets its first reply.
    (proposal, only_in_failures) = planned else fail stale_revision()
    changes = save(proposal, edit state, edit tx, id)
    http.json_of(200, Redefined { suite: Flat(summary(state, id)), changes, only_in_failures })
  })
}
