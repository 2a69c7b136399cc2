import server/scenarios { kill, start }
import ./scenes {
  add_suite, cards_with, cases_at, channel, hire, holds, pairs_at, payments, put_definition,
  sign_in, spelled, with_server,
}
import ./suite_scene { Scene, forbidding, one_failure, the_start }

with scenarios

test "each pair is on one page, and is covered just if a case holds it" {
  with_server(() => {
    lea = hire("lea", "lead")
    suite = add_suite(lea, payments)
    (table, pairs) = (cases_at(lea, "{suite}/cases"), pairs_at(lea, "{suite}/pairs"))
    expect pairs.size == 21 and Set.of(pairs.map(pair => spelled(pair.values))).size == 21
    for pair in pairs {
      expect (pair.status == "covered") == table.any(case => holds(case.values, pair.values))
    }

    expect pairs_at(lea, "{suite}/pairs?status=impossible").map(pair => spelled(pair.values))
      == ["prepaid USD", "prepaid web", "prepaid branch", "USD atm"]
    expect lea.get("{suite}/pairs?from=nonsense").status() == 400
  })
}

// Five tellers can't each have their own till out of four, which takes a search to see.
fn too_few_tills() -> Text {
  var tellers = List<Text>(), clashes = List<Text>()
  for teller in 0..5 {
    tellers.push(`{"name": "teller N", "values": ["a", "b", "c", "d"]}`.replace("N", "{teller}"))
    for other in 0..teller {
      for till in ["a", "b", "c", "d"] {
        clashes.push(
          json.object().put("teller {other}", till).put("teller {teller}", till).finish()
        )
      }
    }
  }

  forbidding(clashes.join(", "), "\"parameters\": [{tellers.join(", ")}]")
}

test "undecided pairs are settled by a larger budget" {
  with_server(() => {
    lead = sign_in("root")
    suite = add_suite(lead, too_few_tills() + `, "search_budget": 0`)
    expect lead.get(suite).json_at("pairs")
      == `{"total":160,"covered":0,"impossible":40,"undecided":120}`
    expect pairs_at(lead, "{suite}/pairs?status=undecided").size == 120
    expect put_definition(lead, suite, 1, too_few_tills()).int_at("pairs.impossible") == 160
  })
}

test "a pair is seen only in failures until some case with it passes" {
  with_server(() => {
    scene = Scene(payments)
    expect scene.only_in_failures() == []

    scene.record("prepaid EUR atm", "failed")
    expect scene.only_in_failures() == ["prepaid EUR", "prepaid atm", "EUR atm"]
    scene.record("debit EUR atm", "passed")
    expect scene.only_in_failures() == ["prepaid EUR", "prepaid atm"]
    scene.record("prepaid EUR atm", "passed")
    expect scene.only_in_failures() == []
    scene.record("debit EUR atm", "failed")
    expect scene.only_in_failures() == ["debit EUR", "debit atm"]
  })
}

test "a change of definition lists them, even if the case that failed is retired" {
  with_server(() => {
    scene = Scene(payments)
    scene.record("prepaid EUR atm", "failed")
    reply = scene.put(payments.replace("prepaid", "gift"))
    expect reply.json_at("only_in_failures.pairs")
      == `[{"values":{"currency":"EUR","channel":"atm"},"status":"covered"}]`
    expect scene.only_in_failures() == ["EUR atm"]
  })
}

// The reply to this edit has these pairs, and so does the list that's read after it.
fn expect_edit_lists(scene: Scene, definition: Str, pairs: [Text]) {
  reply = scene.put(definition)
  expect scene.only_in_failures() == pairs and scene.lists_same_pairs(reply)
}

const new_channels = `{"name": "channel", "values": ["app", "pos"]}`

test "a retired case's pass doesn't hide a pair that only fails in the table" {
  with_server(() => {
    scene = the_start()
    for case in scene.table() { scene.record(spelled(case.values), "passed") }

    expect scene.put(cards_with([new_channels])).int_at("changes.retired") == 4
    for values in scene.table().map(case => spelled(case.values)) {
      scene.record(values, if values == "debit EUR app" { "failed" } else { "passed" })
    }

    failing: List<Text> = ["debit EUR", "debit app", "EUR app"]
    expect scene.only_in_failures() == failing
    kill()
    start([])
    expect scene.only_in_failures() == failing
    expect_edit_lists(scene, cards_with([new_channels]), failing)

    scene.record("debit EUR app", "passed")
    expect scene.only_in_failures() == []
  })
}

test "an edit's reply goes by the table that it leaves" {
  with_server(() => {
    scene = one_failure()
    expect scene.ask().status() == 200
    scene.record("debit EUR web", "passed")
    expect scene.only_in_failures() == ["debit atm", "EUR atm"]

    banned = forbidding(`{"card": "debit", "cur": "EUR", "channel": "web"}`)
    expect_edit_lists(scene, banned, ["debit EUR", "debit atm", "EUR atm"])

    // Lifting the ban brings the pass back, unless new channels retire the failure too.
    if each(false, true) {
      expect_edit_lists(scene, cards_with([new_channels]), [])
    } else {
      expect_edit_lists(scene, cards_with([channel]), ["debit atm", "EUR atm"])
    }
  })
}

test "a retired case's failure is listed while no case has passed the pair" {
  with_server(() => expect_edit_lists(one_failure(), cards_with([new_channels]), ["debit EUR"]))
}
