const two =
  `{"name":"card","values":["debit","credit"]},{"name":"channel","values":["atm","web","debit"]}`

fn read(parameters: Str, forbidden: Str = "") -> Numbered {
  Numbered(json.decode<Definition>("\{\"parameters\":[{parameters}],\"forbidden\":[{forbidden}]}"))
}

fn refusal(parameters: Str, forbidden: Str = "") -> Text {
  _ = read(parameters, forbidden) catch e {
    return match e {
      error.Error(refused) => refused.public_message()
      json.Error(unread) => "{unread}"
    }
  }

  "accepted"
}

test "values are numbered in order, and can be named again" {
  numbered = read(two, `{"channel":"debit","card":"credit"},{"card":"debit"}`)
  expect numbered.model.values_of == [[0, 1], [2, 3, 4]]
  expect numbered.model.forbidden == [[4, 1], [0]]
  expect json.encode(name_values(numbered.definition.parameters, [1, 2]))
    == `{"card":"credit","channel":"atm"}`
  expect json.encode(name_values(numbered.definition.parameters, [4])) == `{"channel":"debit"}`
}

test "an older case is numbered by the values that are still listed" {
  numbered = read(two)
  older = json.decode<Choices>(`{"status":"vip","channel":"debit","card":"credit"}`)
  expect numbered.known_values(older) == [1, 4] and not numbered.has_lost_value(older)
  lost = json.decode<Choices>(`{"card":"web","channel":"web"}`)
  expect numbered.known_values(lost) == [3] and numbered.has_lost_value(lost)
}

test "a forbidden combination has to name values that exist" {
  expect refusal(two, `{"card":"atm"}`) == "forbidden[0]: has an unknown value"
  expect refusal(two, `{"card":"debit"},{"Card":"debit"}`)
    == "forbidden[1]: has an unknown parameter"
  expect refusal(two, `{}`) == "forbidden[0]: needs a parameter and its value"
  expect refusal(two, `{"card":"debit","card":"credit"}`).contains("twice")
}

test "names can't be repeated" {
  expect refusal(two + `,{"name":"card","values":["a"]}`) == "parameters[2].name: is used twice"
  expect refusal(two + `,{"name":"x","values":["a","a"]}`)
    == "parameters[2].values: has a value twice"
}

test "a definition needs a pair, and has at most 1,000 values" {
  expect refusal(`{"name":"x","values":["a"]}`).contains("must have 2 to 100 parameters")
  expect refusal(two + `,{"name":"x","values":[]}`).contains("needs a value")
  for count in [995, 996] {
    extra = json.object().put("name", "x").put("values", List.filled_by(count, n => "{n}")).finish()
    expect (refusal("{two},{extra}") == "accepted") == (count == 995)
  }
}
