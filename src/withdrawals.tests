// Tests of withdrawing a case's follow-ups.
import server/scenarios { kill, start }
import ./scenes {
  SeenCase, cards_with, channel, error_of, hire, post_result, put_definition, race, spelled,
  with_server,
}
import ./suite_scene { Effect, Scene, effect_of, forbidding, one_failure, rest_passed, the_start }

with scenarios

// Follow-ups have been asked for, which makes revision 2, and none of the three has been run.
fn after_asking() -> Scene {
  scene = rest_passed()
  expect scene.ask().int_at("revision") == 2
  expect scene.follow_ups() == ["credit EUR atm", "debit USD atm", "debit EUR web"]
  scene
}

test "withdrawing retires a false alarm's follow-ups, as a new revision, and only once" {
  with_server(() => {
    scene = after_asking()
    (lead, suite, follow_ups) = (scene.lead, scene.suite, scene.table()[4..])
    scene.record("debit EUR atm", "passed")
    next = lead.get("{suite}/cases?limit=2").text_at("next")
    reply = scene.withdraw()
    expect effect_of(reply) == Effect { revision: 3, kept: 4, retired: 3 }
    expect reply.int_at("cases") == 4 and reply.int_at("results.not_run") == 0
    expect scene.lists_same_pairs(reply)
    expect not reply.contains("narrowing")

    if each(false, true) {
      kill()
      start([])
    }

    expect scene.retired() == follow_ups.map(case => case.retired_by(3, "withdrawn"))
    for case in follow_ups {
      expect scene.retirement(spelled(case.values)) == `{"revision":3,"reason":"withdrawn"}`
    }

    for stale in [
      lead.get("{suite}/cases?limit=2&from={next}"),
      put_definition(lead, suite, 2, cards_with([channel])),
    ] {
      expect stale.status() == 409 and error_of(stale) == "stale_revision"
    }

    expect scene.withdraw().body == reply.body.replace(`"retired":3`, `"retired":0`)
  })
}

test "a follow-up that was run isn't withdrawn, and asking again replaces one that was withdrawn" {
  with_server(() => {
    scene = after_asking()
    unrun = scene.table()[5]
    scene.record("credit EUR atm", "passed")
    scene.record("debit EUR web", "failed")
    expect effect_of(scene.withdraw()) == Effect { revision: 3, kept: 6, retired: 1 }
    expect scene.column("verdict") == ["matters", "missing", "ruled_out"]
    expect scene.report().json_at("cause") == "null"
    expect effect_of(scene.withdraw()) == Effect { revision: 3, kept: 6 }

    expect effect_of(scene.ask()) == Effect { revision: 4, kept: 6, added: 1 }
    added = scene.table()[6]
    expect spelled(added.values) == "debit USD atm" and added.id != unrun.id
    expect scene.retired() == [unrun.retired_by(3, "withdrawn")]
  })
}

test "a withdrawn case takes a result, and only then comes back" {
  with_server(() => {
    scene = after_asking()
    (lead, suite, first) = (scene.lead, scene.suite, scene.table()[4])
    expect scene.withdraw().status() == 200
    expect effect_of(put_definition(lead, suite, 3, cards_with([channel])))
      == Effect { revision: 4, kept: 4 }

    scene.record("credit EUR atm", "passed")
    expect scene.retirement("credit EUR atm") == `{"revision":3,"reason":"withdrawn"}`
    expect effect_of(put_definition(lead, suite, 4, cards_with([channel])))
      == Effect { revision: 5, kept: 4, restored: 1 }
    expect scene.table()[4..] == [SeenCase { ..first, outcome: "passed" }]
  })
}

test "a withdrawal brings back a case that was run since, and its reply counts that result" {
  with_server(() => {
    scene = one_failure()
    expect [scene.ask(), scene.withdraw(), scene.ask()].all(reply => reply.status() == 200)
    withdrawn = scene.retired()[2]
    expect spelled(withdrawn.values) == "debit EUR web"
    expect post_result(scene.lead, scene.suite, withdrawn.id, "passed").status() == 201
    expect scene.only_in_failures() == ["debit EUR", "debit atm", "EUR atm"]

    reply = scene.withdraw()
    expect effect_of(reply) == Effect { revision: 5, kept: 4, restored: 1, retired: 3 }
    expect reply.int_at("only_in_failures.revision") == 5
    expect scene.lists_same_pairs(reply)
    expect scene.only_in_failures() == ["debit atm", "EUR atm"]
  })
}

test "a follow-up is withdrawn even if another case waits on it, but that case's own stay" {
  with_server(() => {
    scene = after_asking()
    scene.record("debit USD web", "failed")
    other = scene.about("debit USD web")
    expect effect_of(other.ask()) == Effect { revision: 3, kept: 7, added: 1 }
    expect effect_of(scene.withdraw()) == Effect { revision: 4, kept: 5, retired: 3 }
    expect other.follow_ups() == ["credit USD web"]
    expect other.column("verdict") == ["waiting", "missing", "missing"]
  })
}

test "withdrawing keeps the definition, and the reason of a follow-up that's already retired" {
  with_server(() => {
    scene = after_asking()
    scene.redefine(forbidding(`{"card":"debit","cur":"USD","channel":"atm"}`))
    definition = scene.lead.get("{scene.suite}/definition").body
    expect effect_of(scene.about("debit USD atm").withdraw()) == Effect { revision: 3, kept: 6 }
    expect effect_of(scene.withdraw()) == Effect { revision: 4, kept: 4, retired: 2 }
    expect scene.retirement("debit USD atm") == `{"revision":3,"reason":"forbidden"}`
    expect scene.lead.get("{scene.suite}/definition").body
      == definition.replace(`"revision":3`, `"revision":4`)
  })
}

test "a new parameter leaves nothing to withdraw" {
  with_server(() => {
    scene = after_asking()
    follow_ups = scene.follow_ups()
    scene.redefine(cards_with([channel, `{"name": "auth", "values": ["pin", "3ds"]}`]))
    table = scene.table()
    expect effect_of(scene.withdraw()) == Effect { revision: 3, kept: table.size }
    for values in follow_ups {
      expect scene.retirement(values) == `{"revision":3,"reason":"incomplete"}`
    }
  })
}

test "withdrawing takes a lead and a case of that suite, which needs no result" {
  with_server(() => {
    scene = after_asking()
    expect hire("tom", "tester").delete(scene.path()).status() == 403
    expect Scene { ..scene, case_id: "unknown" }.withdraw().status() == 404
    expect Scene { ..scene, suite: "/suites/unknown" }.withdraw().status() == 404
    expect Scene { ..scene, suite: after_asking().suite }.withdraw().status() == 404
    expect effect_of(scene.about("credit EUR atm").withdraw()) == Effect { revision: 2, kept: 7 }
  })
}

test "a pair that only a withdrawn follow-up held gets an ordinary case" {
  with_server(() => {
    scene = after_asking()

    // This retires the failed case, so that its pairs are only in its follow-ups.
    scene.redefine(forbidding(`{"card":"debit","cur":"EUR","channel":"atm"}`))
    scene.record("credit EUR atm", "passed")
    scene.record("debit USD atm", "passed")
    reply = scene.withdraw()
    expect effect_of(reply) == Effect { revision: 4, kept: 5, added: 1, retired: 1 }
    expect reply.json_at("pairs") == `{"total":12,"covered":12,"impossible":0,"undecided":0}`
    added = scene.table()[5]
    expect spelled(added.values) == "debit EUR web" and added.follow_up_of is none
    expect effect_of(scene.withdraw()) == Effect { revision: 4, kept: 6 }
  })
}

test "a follow-up's own follow-ups aren't withdrawn with its failed case's" {
  with_server(() => {
    outer = Scene(cards_with([channel, `{"name": "auth", "values": ["pin", "3ds"]}`]))
    outer.record(spelled(outer.table()[0].values), "failed")
    asked = outer.ask().int_at("changes.added")

    inner = outer.about(outer.follow_ups()[0])
    inner.record(outer.follow_ups()[0], "failed")
    expect inner.ask().int_at("changes.added") > 0 and asked > 1
    theirs = inner.follow_ups()
    expect outer.withdraw().int_at("changes.retired") == asked - 1
    expect inner.follow_ups() == theirs
  })
}

test "a repeated withdrawal gets its first reply, and leaves later follow-ups alone" {
  with_server(() => {
    scene = if each(false, true) { after_asking() } else { rest_passed() }
    keyed = scene.keyed()
    first = keyed.withdraw()
    expect first.status() == 200 and keyed.withdraw().body == first.body
    expect scene.ask().int_at("changes.added") == 3
    expect keyed.withdraw().body == first.body and scene.follow_ups().size == 3
  })
}

test "a refusal doesn't use up a key, and only a withdrawal's 404 comes before key_reused" {
  with_server(() => {
    scene = the_start()
    keyed = scene.keyed()
    early = keyed.ask()
    expect early.status() == 409 and error_of(early) == "not_failed"
    scene.record("debit EUR atm", "failed")
    expect effect_of(keyed.ask()) == Effect { revision: 2, kept: 4, added: 3 }

    unknown = Scene { ..keyed, case_id: "unknown" }
    for reply in [keyed.withdraw(), unknown.ask()] {
      expect reply.status() == 409 and error_of(reply) == "key_reused"
    }

    expect unknown.withdraw().status() == 404 and scene.report().int_at("revision") == 2
  })
}

test "two withdrawals at once make one revision" {
  with_server(() => {
    scene = after_asking()
    replies = race(() => scene.withdraw(), () => scene.withdraw())
    expect replies.filter_map(error_of) is [] | ["stale_revision"]
    expect scene.table().size == 4 and scene.report().int_at("revision") == 3
  })
}

test "a withdrawal that races with an edit doesn't undo it" {
  with_server(() => {
    scene = after_asking()
    ban = `{"card":"debit","cur":"EUR","channel":"web"}`
    replies = race(
      () => scene.withdraw(),
      () => put_definition(scene.lead, scene.suite, 2, forbidding(ban)),
    )
    expect replies.filter_map(error_of) is [] | ["stale_revision"]

    (was_withdrawn, was_edited) = (replies[0].status() == 200, replies[1].status() == 200)
    definition = scene.lead.get("{scene.suite}/definition")
    expect definition.json_at("forbidden") == if was_edited { "[{ban}]" } else { "[]" }
    expect scene.follow_ups().size == if was_withdrawn { 0 } else { 2 }
  })
}

// Which was saved first can't be told from here, so saving.tests fixes the order.
test "a withdrawal that races with a follow-up's result is saved whole or refused" {
  with_server(() => {
    scene = after_asking()
    id = scene.id_of("credit EUR atm")
    replies = race(() => scene.withdraw(), () => post_result(scene.lead, scene.suite, id, "passed"))
    expect replies[1].status() == 201
    if replies[0].status() != 200 {
      expect error_of(replies[0]) == "try_again" and scene.follow_ups().size == 3
      expect effect_of(scene.withdraw()) == Effect { revision: 3, kept: 5, retired: 2 }
    }

    scene.redefine(cards_with([channel]))
    expect scene.follow_ups() == ["credit EUR atm"] and scene.column("verdict")[0] == "matters"
  })
}

test "whatever fails, follow-ups are withdrawn together or not at all, and only once" {
  set_time_limit(120s)
  with_server(() => {
    scene = after_asking()
    reply = simulate(() => scene.withdraw())
    saved = (scene.report().int_at("revision"), scene.follow_ups().size)
    expect saved == (3, 0) or (saved == (2, 3) and reply.end is not :status(200))
    expect scene.withdraw().int_at("revision") == 3 and scene.table().size == 4
  })
}
