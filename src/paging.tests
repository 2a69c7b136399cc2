import json
import random { Rng }
import server/scenarios { TestClient, kill, start }
import ./scenes {
  add_person, add_suite, cards_with, cases_at, channel, post_result, put_definition, refuses_field,
  sign_in, with_server,
}

with scenarios

data SeenPage { rows: List<Text>, next: Text? }

// Returns none if the page is refused as stale. A row is given by its id, or a pair by its values.
fn page_at(client: TestClient, path: Str, limit: Int, from: Str = "") -> SeenPage? {
  reply = client.get("{path}?limit={limit}&from={from}")
  if reply.status() == 409 and reply.text_at("error") == "stale_revision" { return none }
  expect reply.status() == 200

  field = ["suites", "cases", "results", "pairs", "people"].first_where(
    name => reply.body.contains("\"{name}\":[")
  ) else panic("that isn't a list")
  key = if field == "pairs" { "values" } else { "id" }
  rows = List.filled_by(Size(reply.int_at("{field}.size")), n => reply.json_at("{field}.{n}.{key}"))
  SeenPage { rows, next: json.parse(reply.body).at("next").opt_text() }
}

fn rows_at(client: TestClient, path: Str) -> List<Text> {
  page_at(client, path, 1_000)?.rows else panic("a first page was refused")
}

// Someone who is partway through a list. `due` is the rest of the list as it was when they began.
data Reader { path: Text, revision: Int, due: List<Text>, from: Text = "" }

// Reads one more page. Returns false if it's the last, or is refused.
fn Reader.read_on(edit self, client: TestClient, limit: Int, latest_revision: Int) -> Bool {
  answer = page_at(client, @path, limit, @from)
  expect (answer is none) == (@revision != latest_revision)
  page = answer else return false

  expect page.rows == @due.first_items(limit)
  @due.remove_range(0, page.rows.size)
  expect (page.next is none) == @due.is_empty()
  @from = page.next else return false
  true
}

type Event = result | redefinition | refused_edit | other_suites_edit | restart

test "whatever happens between pages, a reader gets one revision's list or is refused" (seed: u32) {
  set_time_limit(120s)
  with_server(() => {
    lead = sign_in("root")
    (suite, other) = (add_suite(lead, cards_with([])), add_suite(lead, cards_with([])))
    var rng = random.new(seed), readers = Map<Text, Reader>()
    var events = Event.all[..] + Event.all
    rng.shuffle(edit events)
    for event in events {
      revision = lead.get(suite).int_at("revision")
      definition = cards_with([channel.replace("channel", "channel {rng.below(2)}")])
      match event {
        :result => {
          cases = cases_at(lead, "{suite}/cases") + cases_at(lead, "{suite}/retired-cases")
          expect post_result(lead, suite, cases[rng.below(cases.size)].id, "failed").status() == 201
        }
        :redefinition => expect put_definition(lead, suite, revision, definition).status() == 200
        :refused_edit => expect put_definition(lead, suite, 0, definition).status() == 409
        :other_suites_edit => {
          others_revision = lead.get(other).int_at("revision")
          expect put_definition(lead, other, others_revision, definition).status() == 200
        }
        :restart => {
          kill()
          start([])
        }
      }

      latest = lead.get(suite).int_at("revision")
      for list in ["cases", "retired-cases", "pairs"] {
        path = "{suite}/{list}"
        var reader = readers.swap_remove(list)
          else Reader { path, revision: latest, due: rows_at(lead, path) }
        if reader.read_on(lead, rng.between(1, 3), latest) { readers[list] = reader }
      }
    }
  })
}

// Adds a suite, and returns the paths of its five lists. Each has several rows.
fn add_suite_lists(lead: TestClient) -> List<Text> {
  suite = add_suite(lead, cards_with([]))
  expect put_definition(lead, suite, 1, cards_with([channel])).status() == 200
  id = lead.get("{suite}/cases").text_at("cases.0.id")
  for _ in 0..3 {
    expect post_result(lead, suite, id, "failed").status() == 201
  }

  ["cases", "retired-cases", "cases/{id}/results", "pairs", "pairs-only-in-failures"].map(
    list => "{suite}/{list}"
  )
}

// Runs a scene with a lead and the path of every list, including those of two suites.
fn with_lists(scene: fn(TestClient, List<Text>)) {
  with_server(() => {
    lead = sign_in("root")
    expect add_person(lead, "tom", "tester").status() == 201
    scene(lead, add_suite_lists(lead) + add_suite_lists(lead) + ["/suites", "/people"])
  })
}

test "every list refuses a bad `from`, and starts at an empty one" {
  with_lists((lead, paths) => {
    for path in paths {
      for from in ["nonsense", "999999"] {
        expect refuses_field(lead.get("{path}?from={from}"), "from")
      }

      first = lead.get("{path}?from=")
      expect first.status() == 200 and first.body == lead.get(path).body
    }
  })
}

// Cuts the text short, or drops, adds or changes one character.
fn mangled(text: Str, edit rng: Rng) -> Text {
  at = 1 + rng.below(text.size - 1)
  stray = Char("019afzAZ.-_"[rng.below(11)])
  match rng.below(5) {
    0 => text[..at]
    1 => text[at..]
    2 => "{text[..at]}{text[at + 1..]}"
    3 => "{text[..at + 1]}{stray}{text[at + 1..]}"
    else => "{text[..at - 1]}{stray}{text[at..]}"
  }
}

test "a list goes on from its own `next`, and refuses a mangled one or another list's" (seed: u32) {
  set_time_limit(120s)
  with_lists((lead, paths) => {
    var rng = random.new(seed)
    nexts = paths.map(path => lead.get("{path}?limit=1").text_at("next"))
    for index, path in paths {
      own = nexts[index]
      whole = rows_at(lead, path)
      expect page_at(lead, path, 1_000, own) == SeenPage { rows: whole[1..], next: none }

      for from in List.filled_by(5, _ => mangled(own, edit rng)) + nexts {
        if from != own { expect refuses_field(lead.get("{path}?from={from}"), "from") }
      }
    }
  })
}

test "a list of pairs may go on with another limit and status, but not with a bad one" {
  bans = `"forbidden": [{"card": "debit", "cur": "EUR"}, {"cur": "USD", "channel": "atm"}]`
  with_server(() => {
    lead = sign_in("root")
    path = add_suite(lead, "{cards_with([channel])}, {bans}") + "/pairs"
    first = lead.get("{path}?limit=2")
    expect first.int_at("total") == 12 and first.int_at("pairs.size") == 2
    expect first.json_at("pairs.0.values") == `{"card":"debit","cur":"EUR"}`
    expect first.json_at("pairs.1.values") == `{"card":"debit","cur":"USD"}`

    rest = lead.get("{path}?status=impossible&limit=5&from={first.text_at("next")}")
    expect rest.int_at("total") == 3 and rest.int_at("pairs.size") == 2
    expect rest.json_at("pairs.0.values") == `{"card":"debit","channel":"atm"}`
    expect rest.json_at("pairs.1.values") == `{"cur":"USD","channel":"atm"}`
    expect rest.json_at("next") == "null"

    for limit in [0, 1_001] {
      expect refuses_field(lead.get("{path}?limit={limit}"), "limit")
    }

    expect refuses_field(lead.get("{path}?status=open"), "status")
  })
}

test "the `next` in an edit's reply goes on in the list of pairs seen only in failures" {
  with_server(() => {
    lead = sign_in("root")
    others = List.filled_by(13, n => channel.replace("channel", "channel {n}"))
    definition = cards_with([others.join(", ")])
    suite = add_suite(lead, definition)
    id = lead.get("{suite}/cases").text_at("cases.0.id")
    expect post_result(lead, suite, id, "failed").status() == 201

    // A case of 15 parameters has 105 pairs, and the reply has the first 100.
    next = put_definition(lead, suite, 1, definition).text_at("only_in_failures.next")
    expect lead.get("{suite}/pairs-only-in-failures?from={next}").int_at("pairs.size") == 5
  })
}
