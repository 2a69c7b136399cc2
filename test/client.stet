// Helpers for the scripts that run the built server, here and in slow/.
import error
import exec
import json { Json }
import settings
import web

pub data Parameter { name: Text, values: List<Text> }

pub data Definition is Json {
  name: Text? = none,
  revision: Int? = none,
  parameters: List<Parameter>,
  forbidden: List<Map<Text, Text>> = [],
  search_budget: Int = 1_000_000,
}

pub data Counts { total: Int, covered: Int, impossible: Int, undecided: Int }
pub data Progress { failed: Int }
pub data Suite is Json { id: Text, cases: Int, pairs: Counts, results: Progress }
pub data Case { id: Text }
pub data Cases is Json { cases: List<Case>, next: Text? }
pub data Pairs is Json { total: Int }
pub data Changes { added: Int, retired: Int }
pub data Revised is Json { revision: Int, cases: Int, changes: Changes }
pub data Row { verdict: Text }
pub data Report is Json { parameters: List<Row> }
pub data Narrowed is Json { revision: Int, cases: Int, changes: Changes, narrowing: Report }
data Session is Json { token: Text }

// Starts the server, and waits until it says that it's ready.
pub fn start() -> exec.Child {
  program = settings.program("PROGRAM") else panic("PROGRAM isn't set")
  options = exec.Start {
    output: :pipe,
    error: :inherit,
    overrides: exec.any_environment(),
    env: [
      exec.Variable { name: "ADMIN_NAME", value: "root" },
      exec.Variable { name: "ADMIN_PASSWORD", value: "a long password" },
    ],
  }

  :started(server) = exec.start(program, options) else panic("the server didn't start")
  if Exec.stream(server, :output)?.next() is none { panic("the server didn't start") }
  server
}

pub fn parameters(sizes: [Int], name_size: Size) -> List<Parameter> {
  List.filled_by(sizes.size, index => Parameter {
    name: "p{index}".pad_end(name_size, '.'),
    values: List.filled_by(sizes[index], value => "v{value}".pad_end(name_size, '.')),
  })
}

pub fn ensure(holds: Bool, what: Literal) {
  if not holds { fail error.other("expected that {what}") }
}

// Follows `next` to the end of a suite's table.
pub fn case_ids(api: web.Client, suite: Suite) -> List<Text> {
  var ids = List<Text>(), from = ""
  loop {
    page = api.get_json<Cases>("/suites/{suite.id}/cases?limit=1000&from={from}")
    ids.extend(page.cases.map(case => case.id))
    ensure(ids.size <= suite.cases, "the list ends")
    from = page.next else return ids
  }
}

pub fn sign_in() -> web.Client {
  url = settings.url("URL") else panic("URL isn't set")
  var api = web.Client { site: web.site(url), timeout: 120s }
  session = api.post_json<Session>("/login", `{"name":"root","password":"a long password"}`)
  api.auth = web.bearer_from_secret(copy session.token, url)
  api
}
