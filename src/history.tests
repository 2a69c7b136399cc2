// Takes the server through random histories of edits and results, and compares all that it says
// with a slow model. The model works on names, and uses none of the service's code.
import json { Json }
import random { Rng }
import server/scenarios { TestClient }
import ./scenes { Named, SeenCase, cases_at, holds, pairs_at, post_result, sign_in, with_server }

data Column is Json { name: Text, values: List<Text> }

data Draft is Json {
  name: Text? = none,
  revision: Int? = none,
  parameters: List<Column>,
  forbidden: List<Named>,
}

// The names come from a small pool and in any order, so that edits add, remove and move them.
fn random_draft(edit rng: Rng) -> Draft {
  (names, values) = (List<Text>.filled_by(4, n => "p{n}"), List<Text>.filled_by(3, n => "v{n}"))
  parameters = rng.sample(names, Size(rng.between(2, 4))).map(name => {
    Column { name, values: rng.sample(values, Size(rng.between(2, 3))) }
  })

  forbidden = List.filled_by(rng.below(5), _ => {
    columns = rng.sample(parameters, Size(rng.between(2, min(3, parameters.size))))
    Map.of(columns, column => (column.name, column.values[rng.below(column.values.size)]))
  })

  Draft { parameters, forbidden }
}

fn every_mix(columns: [Column]) -> List<Named> {
  var mixes: List<Named> = [Map()]
  for column in columns {
    mixes = mixes.flat_map(mix => column.values.map(value => {
      var longer = copy mix
      longer[column.name] = value
      longer
    }))
  }

  mixes
}

fn Draft.allowed(self) -> List<Named> {
  every_mix(@parameters).filter(mix => not @forbidden.any(combination => holds(mix, combination)))
}

fn Draft.pairs(self) -> List<Named> {
  var pairs = List<Named>()
  for index, column in @parameters {
    for other in @parameters[..index] { pairs.extend(every_mix([other, column])) }
  }

  pairs
}

fn Draft.keeps(self, case: SeenCase) -> Bool {
  var relevant = copy case.values
  relevant.retain((name, _) => @parameters.any(column => column.name == name))
  is_usable = relevant.size == @parameters.size or (case.outcome is not none and relevant.size >= 2)
  is_usable and @allowed().any(mix => holds(mix, relevant))
}

// `known` is every case that the server has shown, with the last result that was sent for it.
fn expect_right_pairs(lead: TestClient, suite: Str, draft: Draft, known: [SeenCase]) {
  (table, listed) = (cases_at(lead, "{suite}/cases"), pairs_at(lead, "{suite}/pairs"))
  suspects = pairs_at(lead, "{suite}/pairs-only-in-failures")
  expect listed.size == draft.pairs().size
  for pair in draft.pairs() {
    is_possible = draft.allowed().any(mix => holds(mix, pair))
    expect table.any(case => holds(case.values, pair)) == is_possible
    expect listed.filter(seen => seen.values == pair).map(seen => seen.status)
      == [if is_possible { "covered" } else { "impossible" }]

    outcomes = known.filter(case => holds(case.values, pair)).filter_map(case => case.outcome)
    is_suspect = outcomes.has("failed") and not outcomes.has("passed")
    expect suspects.count(seen => seen.values == pair) == if is_suspect { 1 } else { 0 }
  }
}

test "the service agrees with a slow model through any history" (seed: u32) with scenarios {
  set_time_limit(120s)
  with_server(() => {
    lead = sign_in("root")
    var rng = random.new(seed), draft = random_draft(edit rng)
    id = lead.post("/suites", json.encode(Draft { ..draft, name: "s" })).text_at("id")
    suite = "/suites/{id}"
    var known = cases_at(lead, "{suite}/cases"), table = copy known
    expect table.all(case => draft.allowed().has(case.values))

    for revision in 1..=4 {
      for edit case in known {
        if rng.below(3) > 0 { continue }
        outcome = if rng.chance(0.5) { "passed" } else { "failed" }
        expect post_result(lead, suite, case.id, outcome).status() == 201
        case.outcome = outcome
      }

      expect_right_pairs(lead, suite, draft, known)
      draft = random_draft(edit rng)
      expect lead.put("{suite}/definition", json.encode(Draft { ..draft, revision })).status()
        == 200

      eligible = known.filter(case => case.outcome is not none or table.any(it => it.id == case.id))
      table = cases_at(lead, "{suite}/cases")
      added = table.filter(case => case.revision == revision + 1)
      expect table == eligible.filter(case => draft.keeps(case)) + added
      expect added.all(case => case.outcome is none and draft.allowed().has(case.values))

      known.extend(added)
      expect (table + cases_at(lead, "{suite}/retired-cases")).sorted_by(case => case.id[..])
        == known
    }

    expect_right_pairs(lead, suite, draft, known)
  })
}

test "undecided pairs are settled by a larger budget" with scenarios {
  // Five tellers can't each have their own till out of four, which takes a search to see.
  tellers = List.filled_by(5, n => Column { name: "teller {n}", values: ["a", "b", "c", "d"] })
  clashes = Draft { parameters: tellers, forbidden: [] }.pairs()
    .filter(pair => Set.of(pair.values()).size == 1)
  definition = `"parameters":` + json.encode(tellers) + `,"forbidden":` + json.encode(clashes)
  with_server(() => {
    lead = sign_in("root")
    suite = scenes.add_suite(lead, definition + `,"search_budget":0`)
    expect lead.get(suite).json_at("pairs")
      == `{"total":160,"covered":0,"impossible":40,"undecided":120}`
    expect pairs_at(lead, "{suite}/pairs?status=undecided").size == 120
    expect scenes.put_definition(lead, suite, 1, definition).int_at("pairs.impossible") == 160
  })
}
