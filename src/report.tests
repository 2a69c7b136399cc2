// Tests of what a report says about a failed case.
import server/scenarios { kill, start }
import ./scenes { cards_with, channel, hire, spelled, with_server }
import ./suite_scene { Effect, Scene, effect_of, forbidding, one_failure, rest_passed }

with scenarios

test "a failed case with no neighbors has every verdict missing, and no cause" {
  with_server(() => {
    scene = rest_passed()
    report = hire("tom", "tester").get(scene.path())
    expect report.status() == 200 and report.int_at("revision") == 1
    expect report.json_at("parameters.0")
      == `{"parameter":"card","value":"debit","verdict":"missing","case":null,"tried":null}`
    expect scene.column("parameter") == ["card", "cur", "channel"]
    expect scene.column("value") == ["debit", "EUR", "atm"]
    expect scene.column("verdict") == ["missing", "missing", "missing"]
    expect report.json_at("cause") == "null"
  })
}

test "a case that differs in a removed parameter too is no neighbor, so follow-ups are added" {
  with_server(() => {
    scene = rest_passed()
    scene.record("credit USD atm", "failed")
    scene.redefine(cards_with([]))
    expect scene.column("verdict") == ["missing", "missing"]
    expect scene.report().json_at("cause") == "null"
    expect scene.report().json_at("untried") == `{"channel":"atm"}`

    reply = scene.ask()
    expect effect_of(reply) == Effect { revision: 3, kept: 4, added: 2 }
    expect scene.follow_ups() == ["credit EUR", "debit USD"]
    expect reply.json_at("narrowing") == scene.report().body
    expect reply.json_at("narrowing.untried") == `{"channel":"atm"}`
    expect scene.column("verdict") == ["waiting", "waiting"]
    expect effect_of(scene.ask()) == Effect { revision: 3, kept: 6 }

    for values in scene.follow_ups() { scene.record(values, "failed") }

    expect scene.column("verdict") == ["ruled_out", "ruled_out"]
    expect scene.report().json_at("cause") == `{}`

    // A follow-up has no channel, so that of its neighbors is ignored.
    follow_up = scene.about("debit USD")
    expect follow_up.column("verdict") == ["ruled_out", "ruled_out"]
    expect follow_up.column("case") == [scene.id_of("credit USD atm"), scene.case_id]
    expect follow_up.report().json_at("untried") == `{}`
  })
}

test "a case with the same value for a removed parameter is still a neighbor" {
  with_server(() => {
    scene = one_failure()
    expect scene.ask().json_at("narrowing.untried") == `{}`
    scene.record("credit EUR atm", "passed")
    scene.record("debit USD web", "passed")
    scene.record("debit USD atm", "failed")
    scene.redefine(cards_with([]))
    expect scene.column("verdict") == ["matters", "ruled_out"]
    expect scene.column("case") == [scene.id_of("credit EUR atm"), scene.id_of("debit USD atm")]
    expect scene.column("tried") == ["credit", "USD"]
    expect scene.report().json_at("cause") == `{"card":"debit"}`
    expect scene.report().json_at("untried") == `{"channel":"atm"}`
    expect effect_of(scene.ask()) == Effect { revision: 3, kept: 7 }
  })
}

test "putting a parameter back leaves no neighbor among the follow-ups that lack it" {
  with_server(() => {
    scene = one_failure()
    scene.redefine(cards_with([]))
    expect scene.ask().status() == 200
    scene.record("credit EUR", "passed")
    expect scene.column("verdict")[0] == "matters"

    expect effect_of(scene.put(cards_with([channel])))
      == Effect { revision: 4, kept: 5, retired: 1 }
    expect scene.retirement("debit USD") == `{"revision":4,"reason":"incomplete"}`
    expect scene.column("verdict") == ["missing", "missing", "missing"]
    expect scene.report().json_at("untried") == `{}`
  })
}

test "a pass comes before a failure, a failure before no result, and then the table's order" {
  with_server(() => {
    scene = Scene(
      `"parameters": [{"name": "a", "values": ["0", "1", "2", "3"]}, {"name": "b", "values": ["x"]}]`
    )
    table = scene.table()
    scene.record(spelled(table[0].values), "failed")
    expect scene.column("verdict") == ["waiting", "tied"]
    expect scene.column("case") == [table[1].id, "null"]
      and scene.report().json_at("cause") == "null"

    // Each step is a result for one case, and then the verdict and which case gives it.
    for (run, outcome, verdict, witness) in [
      (3, "failed", "ruled_out", 3),
      (2, "failed", "ruled_out", 2),
      (3, "passed", "matters", 3),
      (1, "passed", "matters", 1),
      (1, "failed", "matters", 3),
    ] {
      scene.record(spelled(table[run].values), outcome)
      expect scene.column("verdict") == [verdict, "tied"]
      expect scene.column("case") == [table[witness].id, "null"]
      expect scene.column("tried") == [table[witness].values["a"], "null"]
    }
  })
}

test "only a whole case of the table that has failed can be narrowed down" {
  with_server(() => {
    scene = rest_passed()
    expect Scene { ..scene, case_id: "unknown" }.is_refused(404, "not_found")
    expect Scene { ..scene, suite: "/suites/unknown" }.is_refused(404, "not_found")
    expect Scene { ..scene, suite: rest_passed().suite }.is_refused(404, "not_found")
    passed = scene.about("debit USD web")
    expect passed.is_refused(409, "not_failed")

    with_auth = cards_with([channel, `{"name": "auth", "values": ["pin", "3ds"]}`])
    scene.redefine(with_auth)
    expect scene.is_refused(409, "incomplete_case") and passed.is_refused(409, "not_failed")
    expect Scene { ..scene, case_id: scene.table()[4].id }.is_refused(409, "not_failed")

    scene.redefine(with_auth.replace(`"atm", `, ""))
    expect scene.is_refused(409, "retired_case")
    expect scene.about("credit USD atm").is_refused(409, "retired_case")
  })
}

test "the cause follows the follow-ups' latest results, and outlasts a restart" {
  with_server(() => {
    scene = rest_passed()
    expect scene.ask().status() == 200
    scene.record("credit EUR atm", "passed")
    scene.record("debit USD atm", "passed")
    scene.record("debit EUR web", "failed")
    (report, table) = (scene.report(), scene.table())
    expect scene.column("verdict") == ["matters", "matters", "ruled_out"]
    expect report.json_at("cause") == `{"card":"debit","cur":"EUR"}`
    expect scene.only_in_failures() == ["debit EUR"]

    kill()
    start([])
    expect scene.report().body == report.body and scene.table() == table

    scene.record("debit EUR web", "passed")
    expect scene.report().json_at("cause") == `{"card":"debit","cur":"EUR","channel":"atm"}`
    for values in scene.follow_ups() { scene.record(values, "failed") }

    expect scene.report().json_at("cause") == `{}`
  })
}

test "a value that can't be changed alone is tied, and stays in the cause" {
  with_server(() => {
    scene = rest_passed()
    scene.redefine(forbidding(`{"card": "debit", "cur": "EUR", "channel": "web"}`))
    expect scene.ask().int_at("changes.added") == 2
    expect scene.follow_ups() == ["credit EUR atm", "debit USD atm"]
    expect scene.report().json_at("parameters.2")
      == `{"parameter":"channel","value":"atm","verdict":"tied","case":null,"tried":null}`

    scene.record("credit EUR atm", "passed")
    scene.record("debit USD atm", "failed")
    expect scene.report().json_at("cause") == `{"card":"debit","channel":"atm"}`
  })
}
