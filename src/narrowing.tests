import json
import server/scenarios { kill, start }
import ./scenes {
  SeenCase, cards_with, channel, error_of, hire, post_result, put_definition, race, spelled,
  with_server,
}
import ./suite_scene { Effect, Scene, effect_of, forbidding, one_failure, rest_passed, the_start }

with scenarios

test "a failed case with no neighbors has every verdict missing, and no cause" {
  with_server(() => {
    scene = rest_passed()
    report = hire("tom", "tester").get(scene.path())
    expect report.status() == 200 and report.int_at("revision") == 1
    expect report.json_at("parameters.0")
      == `{"parameter":"card","value":"debit","verdict":"missing","case":null,"tried":null}`
    expect scene.column("parameter") == ["card", "cur", "channel"]
    expect scene.column("value") == ["debit", "EUR", "atm"]
    expect scene.column("verdict") == ["missing", "missing", "missing"]
    expect report.json_at("cause") == "null"
  })
}

test "a case that differs in a removed parameter too is no neighbor, so follow-ups are added" {
  with_server(() => {
    scene = rest_passed()
    scene.record("credit USD atm", "failed")
    scene.redefine(cards_with([]))
    expect scene.column("verdict") == ["missing", "missing"]
    expect scene.report().json_at("cause") == "null"
    expect scene.report().json_at("untried") == `{"channel":"atm"}`

    reply = scene.ask()
    expect effect_of(reply) == Effect { revision: 3, kept: 4, added: 2 }
    expect scene.follow_ups() == ["credit EUR", "debit USD"]
    expect reply.json_at("narrowing") == scene.report().body
    expect reply.json_at("narrowing.untried") == `{"channel":"atm"}`
    expect scene.column("verdict") == ["waiting", "waiting"]
    expect effect_of(scene.ask()) == Effect { revision: 3, kept: 6 }

    for values in scene.follow_ups() { scene.record(values, "failed") }

    expect scene.column("verdict") == ["ruled_out", "ruled_out"]
    expect scene.report().json_at("cause") == `{}`

    // A follow-up has no channel, so that of its neighbors is ignored.
    follow_up = scene.about("debit USD")
    expect follow_up.column("verdict") == ["ruled_out", "ruled_out"]
    expect follow_up.column("case") == [scene.id_of("credit USD atm"), scene.case_id]
    expect follow_up.report().json_at("untried") == `{}`
  })
}

test "a case with the same value for a removed parameter is still a neighbor" {
  with_server(() => {
    scene = one_failure()
    expect scene.ask().json_at("narrowing.untried") == `{}`
    scene.record("credit EUR atm", "passed")
    scene.record("debit USD web", "passed")
    scene.record("debit USD atm", "failed")
    scene.redefine(cards_with([]))
    expect scene.column("verdict") == ["matters", "ruled_out"]
    expect scene.column("case") == [scene.id_of("credit EUR atm"), scene.id_of("debit USD atm")]
    expect scene.column("tried") == ["credit", "USD"]
    expect scene.report().json_at("cause") == `{"card":"debit"}`
    expect scene.report().json_at("untried") == `{"channel":"atm"}`
    expect effect_of(scene.ask()) == Effect { revision: 3, kept: 7 }
  })
}

test "putting a parameter back leaves no neighbor among the follow-ups that lack it" {
  with_server(() => {
    scene = one_failure()
    scene.redefine(cards_with([]))
    expect scene.ask().status() == 200
    scene.record("credit EUR", "passed")
    expect scene.column("verdict")[0] == "matters"

    expect effect_of(scene.put(cards_with([channel])))
      == Effect { revision: 4, kept: 5, retired: 1 }
    expect scene.retirement("debit USD") == `{"revision":4,"reason":"incomplete"}`
    expect scene.column("verdict") == ["missing", "missing", "missing"]
    expect scene.report().json_at("untried") == `{}`
  })
}

test "a pass comes before a failure, a failure before no result, and then the table's order" {
  with_server(() => {
    scene = Scene(
      `"parameters": [{"name": "a", "values": ["0", "1", "2", "3"]}, {"name": "b", "values": ["x"]}]`
    )
    table = scene.table()
    scene.record(spelled(table[0].values), "failed")
    expect scene.column("verdict") == ["waiting", "tied"]
    expect scene.column("case") == [table[1].id, "null"]
      and scene.report().json_at("cause") == "null"

    // Each step is a result for one case, and then the verdict and which case gives it.
    for (run, outcome, verdict, witness) in [
      (3, "failed", "ruled_out", 3),
      (2, "failed", "ruled_out", 2),
      (3, "passed", "matters", 3),
      (1, "passed", "matters", 1),
      (1, "failed", "matters", 3),
    ] {
      scene.record(spelled(table[run].values), outcome)
      expect scene.column("verdict") == [verdict, "tied"]
      expect scene.column("case") == [table[witness].id, "null"]
      expect scene.column("tried") == [table[witness].values["a"], "null"]
    }
  })
}

test "only a whole case of the table that has failed can be narrowed down" {
  with_server(() => {
    scene = rest_passed()
    expect Scene { ..scene, case_id: "unknown" }.is_refused(404, "not_found")
    expect Scene { ..scene, suite: "/suites/unknown" }.is_refused(404, "not_found")
    expect Scene { ..scene, suite: rest_passed().suite }.is_refused(404, "not_found")
    passed = scene.about("debit USD web")
    expect passed.is_refused(409, "not_failed")

    with_auth = cards_with([channel, `{"name": "auth", "values": ["pin", "3ds"]}`])
    scene.redefine(with_auth)
    expect scene.is_refused(409, "incomplete_case") and passed.is_refused(409, "not_failed")
    expect Scene { ..scene, case_id: scene.table()[4].id }.is_refused(409, "not_failed")

    scene.redefine(with_auth.replace(`"atm", `, ""))
    expect scene.is_refused(409, "retired_case")
    expect scene.about("credit USD atm").is_refused(409, "retired_case")
  })
}

test "a tester can't ask for follow-ups" {
  with_server(() => {
    scene = rest_passed()
    expect hire("tom", "tester").post(scene.path(), "").status() == 403
    expect scene.table().size == 4
  })
}

test "asking adds a neighbor for each missing parameter, as a new revision, and only once" {
  with_server(() => {
    scene = rest_passed()
    (lead, suite) = (scene.lead, scene.suite)
    next = lead.get("{suite}/cases?limit=2").text_at("next")
    reply = scene.ask()
    expect reply.status() == 200 and reply.int_at("revision") == 2 and reply.int_at("cases") == 7
    expect reply.json_at("changes") == `{"kept":4,"restored":0,"added":3,"retired":0}`
    expect reply.json_at("narrowing") == scene.report().body
    expect scene.lists_same_pairs(reply)

    table = scene.table()
    expect scene.follow_ups() == ["credit EUR atm", "debit USD atm", "debit EUR web"]
    expect table[..4].all(case => {
      lead.get("{suite}/cases/{case.id}").json_at("follow_up_of") == "null"
    })

    expect scene.column("verdict") == ["waiting", "waiting", "waiting"]
    expect scene.column("case") == table[4..].map(case => case.id)
    expect scene.column("tried") == ["credit", "USD", "web"]
    expect lead.get("{suite}/cases?limit=2&from={next}").text_at("error") == "stale_revision"
    expect put_definition(lead, suite, 1, cards_with([])).text_at("error") == "stale_revision"

    expect scene.ask().body
      == reply.body.replace(`"kept":4,"restored":0,"added":3`, `"kept":7,"restored":0,"added":0`)
    expect scene.table() == table
  })
}

test "the cause follows the follow-ups' latest results, and outlasts a restart" {
  with_server(() => {
    scene = rest_passed()
    expect scene.ask().status() == 200
    scene.record("credit EUR atm", "passed")
    scene.record("debit USD atm", "passed")
    scene.record("debit EUR web", "failed")
    (report, table) = (scene.report(), scene.table())
    expect scene.column("verdict") == ["matters", "matters", "ruled_out"]
    expect report.json_at("cause") == `{"card":"debit","cur":"EUR"}`
    expect scene.only_in_failures() == ["debit EUR"]

    kill()
    start([])
    expect scene.report().body == report.body and scene.table() == table

    scene.record("debit EUR web", "passed")
    expect scene.report().json_at("cause") == `{"card":"debit","cur":"EUR","channel":"atm"}`
    for values in scene.follow_ups() { scene.record(values, "failed") }

    expect scene.report().json_at("cause") == `{}`
  })
}

test "a value that can't be changed alone is tied, and stays in the cause" {
  with_server(() => {
    scene = rest_passed()
    scene.redefine(forbidding(`{"card": "debit", "cur": "EUR", "channel": "web"}`))
    expect scene.ask().int_at("changes.added") == 2
    expect scene.follow_ups() == ["credit EUR atm", "debit USD atm"]
    expect scene.report().json_at("parameters.2")
      == `{"parameter":"channel","value":"atm","verdict":"tied","case":null,"tried":null}`

    scene.record("credit EUR atm", "passed")
    scene.record("debit USD atm", "failed")
    expect scene.report().json_at("cause") == `{"card":"debit","channel":"atm"}`
  })
}

test "rows and follow-ups are in the order of the latest definition's parameters" {
  reversed = `
    "parameters": [
      {"name": "channel", "values": ["web", "atm"]},
      {"name": "cur", "values": ["USD", "EUR"]},
      {"name": "card", "values": ["credit", "debit"]}
    ]
    `
  with_server(() => {
    scene = one_failure()
    expect effect_of(scene.put(reversed)) == Effect { revision: 2, kept: 4 }
    expect scene.ask().status() == 200
    expect scene.column("parameter") == ["channel", "cur", "card"]
    expect scene.table()[4..].map(case => spelled(case.values))
      == ["web EUR debit", "atm USD debit", "atm EUR credit"]
  })
}

fn with_pounds() -> Text {
  definition = cards_with([channel]).replace(`"EUR", `, `"EUR", "GBP", `)
  forbidding(`{"card": "credit", "cur": "GBP", "channel": "web"}`, definition)
}

test "a follow-up tries the value whose pairs have passed, or else the first" {
  with_server(() => {
    scene = rest_passed()
    scene.redefine(with_pounds())
    pounds = scene.table()[4..].map(case => spelled(case.values))
    expect pounds == ["debit GBP web", "credit GBP atm"]

    have_passed = each(false, true)
    if have_passed {
      for values in pounds { scene.record(values, "passed") }
    }

    expect scene.ask().text_at("narrowing.parameters.1.tried")
      == if have_passed { "GBP" } else { "USD" }
  })
}

test "a retired case's pairs count as passed too, by its latest result" {
  with_server(() => {
    scene = rest_passed()
    for definition in [with_pounds(), cards_with([channel]), with_pounds()] {
      scene.redefine(definition)
    }

    retired = scene.retired()
    expect retired.map(case => spelled(case.values)) == ["debit GBP web", "credit GBP atm"]
    (latest, tried) = each(("passed", "GBP"), ("failed", "USD"))
    for case in retired {
      for outcome in ["passed", latest] {
        expect post_result(scene.lead, scene.suite, case.id, outcome).status() == 201
      }
    }

    expect scene.ask().text_at("narrowing.parameters.1.tried") == tried
  })
}

test "a retired follow-up is no neighbor until it comes back, and then takes a new one's place" {
  with_server(() => {
    scene = rest_passed()
    expect scene.ask().status() == 200
    id = scene.id_of("debit USD atm")
    scene.redefine(forbidding(`{"card": "debit", "cur": "USD", "channel": "atm"}`))
    retired = scene.lead.get("{scene.suite}/cases/{id}")
    expect retired.text_at("retired.reason") == "forbidden"
    expect retired.text_at("follow_up_of") == scene.case_id
    expect scene.column("verdict")[1] == "tied"

    scene.redefine(cards_with([channel]))
    expect scene.column("verdict")[1] == "missing"
    scene.record("debit USD atm", "passed")
    expect scene.column("verdict")[1] == "missing"

    reply = scene.ask()
    expect reply.int_at("revision") == 5
    expect reply.json_at("changes") == `{"kept":6,"restored":1,"added":0,"retired":0}`
    expect scene.column("verdict")[1] == "matters" and scene.column("case")[1] == id
  })
}

test "follow-ups that don't fit in the table are refused" {
  set_time_limit(120s)
  hundred = json.encode(List<Text>.filled_by(100, n => "v{n}"))
  definition = `
    "parameters": [
      {"name": "a", "values": MANY}, {"name": "b", "values": MANY}, {"name": "c", "values": ["x", "y"]}
    ]
    `
  with_server(() => {
    scene = Scene(definition.replace("MANY", hundred))
    (lead, suite) = (scene.lead, scene.suite)
    expect post_result(lead, suite, scene.case_id, "failed").status() == 201
    expect scene.column("verdict")[2] == "missing"

    reply = scene.ask()
    expect reply.status() == 422 and reply.text_at("error") == "too_many_cases"
    expect lead.get(suite).int_at("revision") == 1 and lead.get(suite).int_at("cases") == 10_000
  })
}

test "a repeated request gets its first reply, even once the case can't be narrowed down" {
  with_server(() => {
    scene = rest_passed()
    keyed = scene.keyed()
    first = keyed.ask()
    expect first.int_at("changes.added") == 3 and keyed.ask().body == first.body
    scene.record("debit EUR atm", "passed")
    expect scene.is_refused(409, "not_failed") and keyed.ask().body == first.body
  })
}

test "two requests at once add one set of follow-ups" {
  with_server(() => {
    scene = rest_passed()
    replies = race(() => scene.ask(), () => scene.ask())
    expect replies.filter_map(error_of) is [] | ["stale_revision"]
    expect scene.follow_ups().size == 3 and scene.report().int_at("revision") == 2
  })
}

test "a request that races with an edit doesn't undo it, or add a case that it forbids" {
  with_server(() => {
    scene = rest_passed()
    ban = `{"card":"debit","cur":"EUR","channel":"web"}`
    replies =
      race(() => scene.ask(), () => put_definition(scene.lead, scene.suite, 1, forbidding(ban)))
    expect replies.filter_map(error_of) is [] | ["stale_revision"]

    (was_asked, was_edited) = (replies[0].status() == 200, replies[1].status() == 200)
    definition = scene.lead.get("{scene.suite}/definition")
    expect definition.json_at("forbidden") == if was_edited { "[{ban}]" } else { "[]" }
    expect scene.follow_ups().size == if not was_asked { 0 } else if was_edited { 2 } else { 3 }
  })
}

test "a request that races with a passing rerun is saved whole or refused" {
  with_server(() => {
    scene = rest_passed()
    replies =
      race(() => scene.ask(), () => post_result(scene.lead, scene.suite, scene.case_id, "passed"))
    expect replies[1].status() == 201 and error_of(replies[0]) is none | some("not_failed")
    expect scene.follow_ups().size == if replies[0].status() == 200 { 3 } else { 0 }
  })
}

test "whatever fails, follow-ups are saved whole or not at all, and only once" {
  set_time_limit(120s)
  with_server(() => {
    scene = rest_passed()
    reply = simulate(() => scene.ask())
    saved = (scene.report().int_at("revision"), scene.follow_ups().size)
    expect saved == (2, 3) or (saved == (1, 0) and reply.end is not :status(200))
    expect scene.ask().int_at("revision") == 2 and scene.follow_ups().size == 3
  })
}

// The rest are about withdrawing follow-ups.

// Follow-ups have been asked for, which makes revision 2, and none of the three has been run.
fn after_asking() -> Scene {
  scene = rest_passed()
  expect scene.ask().int_at("revision") == 2
  expect scene.follow_ups() == ["credit EUR atm", "debit USD atm", "debit EUR web"]
  scene
}

test "withdrawing retires a false alarm's follow-ups, as a new revision, and only once" {
  with_server(() => {
    scene = after_asking()
    (lead, suite, follow_ups) = (scene.lead, scene.suite, scene.table()[4..])
    scene.record("debit EUR atm", "passed")
    next = lead.get("{suite}/cases?limit=2").text_at("next")
    reply = scene.withdraw()
    expect effect_of(reply) == Effect { revision: 3, kept: 4, retired: 3 }
    expect reply.int_at("cases") == 4 and reply.int_at("results.not_run") == 0
    expect scene.lists_same_pairs(reply)
    expect not reply.contains("narrowing")

    if each(false, true) {
      kill()
      start([])
    }

    expect scene.retired() == follow_ups
    for case in follow_ups {
      expect scene.retirement(spelled(case.values)) == `{"revision":3,"reason":"withdrawn"}`
    }

    for stale in [
      lead.get("{suite}/cases?limit=2&from={next}"),
      put_definition(lead, suite, 2, cards_with([channel])),
    ] {
      expect stale.status() == 409 and error_of(stale) == "stale_revision"
    }

    expect scene.withdraw().body == reply.body.replace(`"retired":3`, `"retired":0`)
  })
}

test "a follow-up that was run isn't withdrawn, and asking again replaces one that was withdrawn" {
  with_server(() => {
    scene = after_asking()
    unrun = scene.table()[5]
    scene.record("credit EUR atm", "passed")
    scene.record("debit EUR web", "failed")
    expect effect_of(scene.withdraw()) == Effect { revision: 3, kept: 6, retired: 1 }
    expect scene.column("verdict") == ["matters", "missing", "ruled_out"]
    expect scene.report().json_at("cause") == "null"
    expect effect_of(scene.withdraw()) == Effect { revision: 3, kept: 6 }

    expect effect_of(scene.ask()) == Effect { revision: 4, kept: 6, added: 1 }
    added = scene.table()[6]
    expect spelled(added.values) == "debit USD atm" and added.id != unrun.id
    expect scene.retired() == [unrun]
  })
}

test "a withdrawn case takes a result, and only then comes back" {
  with_server(() => {
    scene = after_asking()
    (lead, suite, first) = (scene.lead, scene.suite, scene.table()[4])
    expect scene.withdraw().status() == 200
    expect effect_of(put_definition(lead, suite, 3, cards_with([channel])))
      == Effect { revision: 4, kept: 4 }

    scene.record("credit EUR atm", "passed")
    expect scene.retirement("credit EUR atm") == `{"revision":3,"reason":"withdrawn"}`
    expect effect_of(put_definition(lead, suite, 4, cards_with([channel])))
      == Effect { revision: 5, kept: 4, restored: 1 }
    expect scene.table()[4..] == [SeenCase { ..first, outcome: "passed" }]
  })
}

test "a withdrawal brings back a case that was run since, and its reply counts that result" {
  with_server(() => {
    scene = one_failure()
    expect [scene.ask(), scene.withdraw(), scene.ask()].all(reply => reply.status() == 200)
    withdrawn = scene.retired()[2]
    expect spelled(withdrawn.values) == "debit EUR web"
    expect post_result(scene.lead, scene.suite, withdrawn.id, "passed").status() == 201
    expect scene.only_in_failures() == ["debit EUR", "debit atm", "EUR atm"]

    reply = scene.withdraw()
    expect effect_of(reply) == Effect { revision: 5, kept: 4, restored: 1, retired: 3 }
    expect reply.int_at("only_in_failures.revision") == 5
    expect scene.lists_same_pairs(reply)
    expect scene.only_in_failures() == ["debit atm", "EUR atm"]
  })
}

test "a follow-up is withdrawn even if another case waits on it, but that case's own stay" {
  with_server(() => {
    scene = after_asking()
    scene.record("debit USD web", "failed")
    other = scene.about("debit USD web")
    expect effect_of(other.ask()) == Effect { revision: 3, kept: 7, added: 1 }
    expect effect_of(scene.withdraw()) == Effect { revision: 4, kept: 5, retired: 3 }
    expect other.follow_ups() == ["credit USD web"]
    expect other.column("verdict") == ["waiting", "missing", "missing"]
  })
}

test "withdrawing keeps the definition, and the reason of a follow-up that's already retired" {
  with_server(() => {
    scene = after_asking()
    scene.redefine(forbidding(`{"card":"debit","cur":"USD","channel":"atm"}`))
    definition = scene.lead.get("{scene.suite}/definition").body
    expect effect_of(scene.about("debit USD atm").withdraw()) == Effect { revision: 3, kept: 6 }
    expect effect_of(scene.withdraw()) == Effect { revision: 4, kept: 4, retired: 2 }
    expect scene.retirement("debit USD atm") == `{"revision":3,"reason":"forbidden"}`
    expect scene.lead.get("{scene.suite}/definition").body
      == definition.replace(`"revision":3`, `"revision":4`)
  })
}

test "a new parameter leaves nothing to withdraw" {
  with_server(() => {
    scene = after_asking()
    follow_ups = scene.follow_ups()
    scene.redefine(cards_with([channel, `{"name": "auth", "values": ["pin", "3ds"]}`]))
    table = scene.table()
    expect effect_of(scene.withdraw()) == Effect { revision: 3, kept: table.size }
    for values in follow_ups {
      expect scene.retirement(values) == `{"revision":3,"reason":"incomplete"}`
    }
  })
}

test "withdrawing takes a lead and a case of that suite, which needs no result" {
  with_server(() => {
    scene = after_asking()
    expect hire("tom", "tester").delete(scene.path()).status() == 403
    expect Scene { ..scene, case_id: "unknown" }.withdraw().status() == 404
    expect Scene { ..scene, suite: "/suites/unknown" }.withdraw().status() == 404
    expect Scene { ..scene, suite: after_asking().suite }.withdraw().status() == 404
    expect effect_of(scene.about("credit EUR atm").withdraw()) == Effect { revision: 2, kept: 7 }
  })
}

test "a pair that only a withdrawn follow-up held gets an ordinary case" {
  with_server(() => {
    scene = after_asking()

    // This retires the failed case, so that its pairs are only in its follow-ups.
    scene.redefine(forbidding(`{"card":"debit","cur":"EUR","channel":"atm"}`))
    scene.record("credit EUR atm", "passed")
    scene.record("debit USD atm", "passed")
    reply = scene.withdraw()
    expect effect_of(reply) == Effect { revision: 4, kept: 5, added: 1, retired: 1 }
    expect reply.json_at("pairs") == `{"total":12,"covered":12,"impossible":0,"undecided":0}`
    added = scene.table()[5]
    expect spelled(added.values) == "debit EUR web" and added.follow_up_of is none
    expect effect_of(scene.withdraw()) == Effect { revision: 4, kept: 6 }
  })
}

test "a follow-up's own follow-ups aren't withdrawn with its failed case's" {
  with_server(() => {
    outer = Scene(cards_with([channel, `{"name": "auth", "values": ["pin", "3ds"]}`]))
    outer.record(spelled(outer.table()[0].values), "failed")
    asked = outer.ask().int_at("changes.added")

    inner = outer.about(outer.follow_ups()[0])
    inner.record(outer.follow_ups()[0], "failed")
    expect inner.ask().int_at("changes.added") > 0 and asked > 1
    theirs = inner.follow_ups()
    expect outer.withdraw().int_at("changes.retired") == asked - 1
    expect inner.follow_ups() == theirs
  })
}

test "a repeated withdrawal gets its first reply, and leaves later follow-ups alone" {
  with_server(() => {
    scene = if each(false, true) { after_asking() } else { rest_passed() }
    keyed = scene.keyed()
    first = keyed.withdraw()
    expect first.status() == 200 and keyed.withdraw().body == first.body
    expect scene.ask().int_at("changes.added") == 3
    expect keyed.withdraw().body == first.body and scene.follow_ups().size == 3
  })
}

test "a refusal doesn't use up a key, and only a withdrawal's 404 comes before key_reused" {
  with_server(() => {
    scene = the_start()
    keyed = scene.keyed()
    early = keyed.ask()
    expect early.status() == 409 and error_of(early) == "not_failed"
    scene.record("debit EUR atm", "failed")
    expect effect_of(keyed.ask()) == Effect { revision: 2, kept: 4, added: 3 }

    unknown = Scene { ..keyed, case_id: "unknown" }
    for reply in [keyed.withdraw(), unknown.ask()] {
      expect reply.status() == 409 and error_of(reply) == "key_reused"
    }

    expect unknown.withdraw().status() == 404 and scene.report().int_at("revision") == 2
  })
}

test "two withdrawals at once make one revision" {
  with_server(() => {
    scene = after_asking()
    replies = race(() => scene.withdraw(), () => scene.withdraw())
    expect replies.filter_map(error_of) is [] | ["stale_revision"]
    expect scene.table().size == 4 and scene.report().int_at("revision") == 3
  })
}

test "a withdrawal that races with an edit doesn't undo it" {
  with_server(() => {
    scene = after_asking()
    ban = `{"card":"debit","cur":"EUR","channel":"web"}`
    replies = race(
      () => scene.withdraw(),
      () => put_definition(scene.lead, scene.suite, 2, forbidding(ban)),
    )
    expect replies.filter_map(error_of) is [] | ["stale_revision"]

    (was_withdrawn, was_edited) = (replies[0].status() == 200, replies[1].status() == 200)
    definition = scene.lead.get("{scene.suite}/definition")
    expect definition.json_at("forbidden") == if was_edited { "[{ban}]" } else { "[]" }
    expect scene.follow_ups().size == if was_withdrawn { 0 } else { 2 }
  })
}

// Which was saved first can't be told from here, so saving.tests fixes the order.
test "a withdrawal that races with a follow-up's result is saved whole or refused" {
  with_server(() => {
    scene = after_asking()
    id = scene.id_of("credit EUR atm")
    replies = race(() => scene.withdraw(), () => post_result(scene.lead, scene.suite, id, "passed"))
    expect replies[1].status() == 201
    if replies[0].status() != 200 {
      expect error_of(replies[0]) == "try_again" and scene.follow_ups().size == 3
      expect effect_of(scene.withdraw()) == Effect { revision: 3, kept: 5, retired: 2 }
    }

    scene.redefine(cards_with([channel]))
    expect scene.follow_ups() == ["credit EUR atm"] and scene.column("verdict")[0] == "matters"
  })
}

test "whatever fails, follow-ups are withdrawn together or not at all, and only once" {
  set_time_limit(120s)
  with_server(() => {
    scene = after_asking()
    reply = simulate(() => scene.withdraw())
    saved = (scene.report().int_at("revision"), scene.follow_ups().size)
    expect saved == (3, 0) or (saved == (2, 3) and reply.end is not :status(200))
    expect scene.withdraw().int_at("revision") == 3 and scene.table().size == 4
  })
}
