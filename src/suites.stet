// The routes that create and show suites.
import json { Json }
import server/http { Created, Reply, Request, Response, SignedIn }
import server/verbs { Verbs }
import ./state { database, Suite, SuiteName }

pub fn add_routes(edit router: http.Router<Text>) { router.write("POST /suites", create) }

data NewSuite is Json { name: SuiteName }
data SuiteView is Json { id: Text, name: Text }

fn create(caller: SignedIn<Text>, request: Request, new: NewSuite) -> Response {
  database.write(request, caller, (state, tx) => {
    id = tx.new_id()
    state.suites.insert(id, Suite { name: new.name })
    Created(SuiteView { id, name: new.name }).respond()
  })
}
