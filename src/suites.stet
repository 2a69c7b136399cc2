// The routes that create, show and redefine suites.
import format { Flat }
import json { Json }
import server/http { Created, Request, Response, SignedIn }
import server/verbs { Verbs }
import ./accounts { Lead }
import ./basis { stale_revision }
import ./definition { Definition, Name, Numbered }
import ./paging { Listing, Paging }
import ./proposals { propose_first, propose_next }
import ./revisions { Planned, planning }
import ./saving { save }
import ./state { State, Suite, database }
import ./summary { Summary, summary }

pub fn add_routes(edit router: http.Router<Text>) {
  router.read("GET /suites", list)
  router.read("GET /suites/:id", show)
  router.read("GET /suites/:id/definition", show_definition)

  router.with(planning, group => {
    // allow(mass-assignment): a lead sets every field of a Definition.
    group.write("POST /suites", create)

    // allow(mass-assignment): the same.
    group.write("PUT /suites/:id/definition", redefine)
  })
}

data NewSuite is Json { name: Name, definition: Flat<Definition> }

fn create(lead: Lead, request: Request, new: NewSuite) -> Response {
  proposal = request.compute(() => propose_first(new.definition.value))
  database.write(request, lead, (state, tx) => {
    id = tx.new_id()
    state.suites.insert(id, Suite { name: new.name, revision: 0 })
    _ = save(proposal, edit state, edit tx, id)
    Created(summary(state, id)).respond()
  })
}

data Listed { id: Text, name: Text, revision: Int }
data Suites { suites: List<Listed>, next: Text? }
Suites is Json { writes_null = true }

fn list(_: SignedIn<Text>, request: Request, paging: Paging) -> Suites {
  database.read(request, state => {
    listing = Listing { name: "suites" }
    page = state.suites.all().page(paging.place_in(listing), paging.limit, (id, suite) => {
      Listed { id, name: suite.name, revision: suite.revision }
    })

    Suites { suites: page.items, next: listing.next_at(page.next) }
  })
}

fn show(_: SignedIn<Text>, request: Request, id: Str) -> Summary {
  database.read(request, state => summary(state, id))
}

data Revision is Json { revision: Int, definition: Flat<Definition> }

fn show_definition(_: SignedIn<Text>, request: Request, id: Str) -> Revision {
  database.read(request, state => {
    revision = state.suite(id).revision
    Revision { revision, definition: Flat(state.definition(id, revision)) }
  })
}

// `sent.revision` is the one that the lead edited, so that two leads can't undo each other's work.
fn redefine(lead: Lead, request: Request, id: Str, sent: Revision) -> Response {
  planned = database.read(request, state => plan_edit(state, id, sent))
  planned.save_and_reply(lead, request, id)
}

fn plan_edit(state: State, suite_id: Str, sent: Revision) -> Planned {
  // A repeat of an edit that was saved is always stale.
  if state.suite(suite_id).revision != sent.revision { return :refused(stale_revision()) }
  Planned.from_proposal(
    state,
    suite_id,
    propose_next(state, suite_id, Numbered(sent.definition.value)),
  )
}
