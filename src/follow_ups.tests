// Tests of asking for a failed case's follow-ups.
import json
import server/scenarios
import ./scenes {
  cards_with, channel, error_of, hire, post_result, put_definition, race, spelled, with_server,
}
import ./suite_scene { Effect, Scene, effect_of, forbidding, one_failure, rest_passed }

with scenarios

test "a tester can't ask for follow-ups" {
  with_server(() => {
    scene = rest_passed()
    expect hire("tom", "tester").post(scene.path(), "").status() == 403
    expect scene.table().size == 4
  })
}

test "asking adds a neighbor for each missing parameter, as a new revision, and only once" {
  with_server(() => {
    scene = rest_passed()
    (lead, suite) = (scene.lead, scene.suite)
    next = lead.get("{suite}/cases?limit=2").text_at("next")
    reply = scene.ask()
    expect reply.status() == 200 and reply.int_at("revision") == 2 and reply.int_at("cases") == 7
    expect reply.json_at("changes") == `{"kept":4,"restored":0,"added":3,"retired":0}`
    expect reply.json_at("narrowing") == scene.report().body
    expect scene.lists_same_pairs(reply)

    table = scene.table()
    expect scene.follow_ups() == ["credit EUR atm", "debit USD atm", "debit EUR web"]
    expect table[..4].all(case => {
      lead.get("{suite}/cases/{case.id}").json_at("follow_up_of") == "null"
    })

    expect scene.column("verdict") == ["waiting", "waiting", "waiting"]
    expect scene.column("case") == table[4..].map(case => case.id)
    expect scene.column("tried") == ["credit", "USD", "web"]
    expect lead.get("{suite}/cases?limit=2&from={next}").text_at("error") == "stale_revision"
    expect put_definition(lead, suite, 1, cards_with([])).text_at("error") == "stale_revision"

    expect scene.ask().body
      == reply.body.replace(`"kept":4,"restored":0,"added":3`, `"kept":7,"restored":0,"added":0`)
    expect scene.table() == table
  })
}

test "rows and follow-ups are in the order of the latest definition's parameters" {
  reversed = `
    "parameters": [
      {"name": "channel", "values": ["web", "atm"]},
      {"name": "cur", "values": ["USD", "EUR"]},
      {"name": "card", "values": ["credit", "debit"]}
    ]
    `
  with_server(() => {
    scene = one_failure()
    expect effect_of(scene.put(reversed)) == Effect { revision: 2, kept: 4 }
    expect scene.ask().status() == 200
    expect scene.column("parameter") == ["channel", "cur", "card"]
    expect scene.table()[4..].map(case => spelled(case.values))
      == ["web EUR debit", "atm USD debit", "atm EUR credit"]
  })
}

fn with_pounds() -> Text {
  definition = cards_with([channel]).replace(`"EUR", `, `"EUR", "GBP", `)
  forbidding(`{"card": "credit", "cur": "GBP", "channel": "web"}`, definition)
}

test "a follow-up tries the value whose pairs have passed, or else the first" {
  with_server(() => {
    scene = rest_passed()
    scene.redefine(with_pounds())
    pounds = scene.table()[4..].map(case => spelled(case.values))
    expect pounds == ["debit GBP web", "credit GBP atm"]

    have_passed = each(false, true)
    if have_passed {
      for values in pounds { scene.record(values, "passed") }
    }

    expect scene.ask().text_at("narrowing.parameters.1.tried")
      == if have_passed { "GBP" } else { "USD" }
  })
}

test "a retired case's pairs count as passed too, by its latest result" {
  with_server(() => {
    scene = rest_passed()
    for definition in [with_pounds(), cards_with([channel]), with_pounds()] {
      scene.redefine(definition)
    }

    retired = scene.retired()
    expect retired.map(case => spelled(case.values)) == ["debit GBP web", "credit GBP atm"]
    (latest, tried) = each(("passed", "GBP"), ("failed", "USD"))
    for case in retired {
      for outcome in ["passed", latest] {
        expect post_result(scene.lead, scene.suite, case.id, outcome).status() == 201
      }
    }

    expect scene.ask().text_at("narrowing.parameters.1.tried") == tried
  })
}

test "a retired follow-up is no neighbor until it comes back, and then takes a new one's place" {
  with_server(() => {
    scene = rest_passed()
    expect scene.ask().status() == 200
    id = scene.id_of("debit USD atm")
    scene.redefine(forbidding(`{"card": "debit", "cur": "USD", "channel": "atm"}`))
    retired = scene.lead.get("{scene.suite}/cases/{id}")
    expect retired.text_at("retired.reason") == "forbidden"
    expect retired.text_at("follow_up_of") == scene.case_id
    expect scene.column("verdict")[1] == "tied"

    scene.redefine(cards_with([channel]))
    expect scene.column("verdict")[1] == "missing"
    scene.record("debit USD atm", "passed")
    expect scene.column("verdict")[1] == "missing"

    reply = scene.ask()
    expect reply.int_at("revision") == 5
    expect reply.json_at("changes") == `{"kept":6,"restored":1,"added":0,"retired":0}`
    expect scene.column("verdict")[1] == "matters" and scene.column("case")[1] == id
  })
}

test "follow-ups that don't fit in the table are refused" {
  set_time_limit(120s)
  hundred = json.encode(List<Text>.filled_by(100, n => "v{n}"))
  definition = `
    "parameters": [
      {"name": "a", "values": MANY}, {"name": "b", "values": MANY}, {"name": "c", "values": ["x", "y"]}
    ]
    `
  with_server(() => {
    scene = Scene(definition.replace("MANY", hundred))
    (lead, suite) = (scene.lead, scene.suite)
    expect post_result(lead, suite, scene.case_id, "failed").status() == 201
    expect scene.column("verdict")[2] == "missing"

    reply = scene.ask()
    expect reply.status() == 422 and reply.text_at("error") == "too_many_cases"
    expect lead.get(suite).int_at("revision") == 1 and lead.get(suite).int_at("cases") == 10_000
  })
}

test "a repeated request gets its first reply, even once the case can't be narrowed down" {
  with_server(() => {
    scene = rest_passed()
    keyed = scene.keyed()
    first = keyed.ask()
    expect first.int_at("changes.added") == 3 and keyed.ask().body == first.body
    scene.record("debit EUR atm", "passed")
    expect scene.is_refused(409, "not_failed") and keyed.ask().body == first.body
  })
}

test "two requests at once add one set of follow-ups" {
  with_server(() => {
    scene = rest_passed()
    replies = race(() => scene.ask(), () => scene.ask())
    expect replies.filter_map(error_of) is [] | ["stale_revision"]
    expect scene.follow_ups().size == 3 and scene.report().int_at("revision") == 2
  })
}

test "a request that races with an edit doesn't undo it, or add a case that it forbids" {
  with_server(() => {
    scene = rest_passed()
    ban = `{"card":"debit","cur":"EUR","channel":"web"}`
    replies =
      race(() => scene.ask(), () => put_definition(scene.lead, scene.suite, 1, forbidding(ban)))
    expect replies.filter_map(error_of) is [] | ["stale_revision"]

    (was_asked, was_edited) = (replies[0].status() == 200, replies[1].status() == 200)
    definition = scene.lead.get("{scene.suite}/definition")
    expect definition.json_at("forbidden") == if was_edited { "[{ban}]" } else { "[]" }
    expect scene.follow_ups().size == if not was_asked { 0 } else if was_edited { 2 } else { 3 }
  })
}

test "a request that races with a passing rerun is saved whole or refused" {
  with_server(() => {
    scene = rest_passed()
    replies =
      race(() => scene.ask(), () => post_result(scene.lead, scene.suite, scene.case_id, "passed"))
    expect replies[1].status() == 201 and error_of(replies[0]) is none | some("not_failed")
    expect scene.follow_ups().size == if replies[0].status() == 200 { 3 } else { 0 }
  })
}

test "whatever fails, follow-ups are saved whole or not at all, and only once" {
  set_time_limit(120s)
  with_server(() => {
    scene = rest_passed()
    reply = simulate(() => scene.ask())
    saved = (scene.report().int_at("revision"), scene.follow_ups().size)
    expect saved == (2, 3) or (saved == (1, 0) and reply.end is not :status(200))
    expect scene.ask().int_at("revision") == 2 and scene.follow_ups().size == 3
  })
}
