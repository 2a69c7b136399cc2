// The routes that create and show suites.
import json { Json }
import server/http { Created, Reply, Request, Response }
import server/verbs { Verbs }
import ./accounts { Lead }
import ./state { database, Suite, SuiteName }

pub fn add_routes(edit router: http.Router<Text>) { router.write("POST /suites", create) }

data NewSuite is Json { name: SuiteName }
data SuiteView is Json { id: Text, name: Text }

fn create(lead: Lead, request: Request, new: NewSuite) -> Response {
  database.write(request, lead, (state, tx) => {
    id = tx.new_id()
    state.suites.insert(id, Suite { name: new.name })
    Created(SuiteView { id, name: new.name }).respond()
  })
}
