// A failed case's neighbors, which are the whole cases that differ from it in just one parameter.
import ./model { Case, Model, Value }

// Returns the parameter that `case` is a neighbor for, if there is one. `failed` has to be whole.
pub fn changed_parameter(failed: [Value], case: [Value]) -> Size? {
  if case.size != failed.size { return none }
  var changed: Size? = none
  for parameter, value in case {
    if value == failed[parameter] { continue }
    if changed is not none { return none }
    changed = parameter
  }

  changed
}

// Returns every neighbor for a parameter that the model allows, in the order of its values.
pub fn allowed_neighbors(model: Model, failed: Case, parameter: Size) -> List<Case> {
  var allowed = List<Case>(), case = copy failed
  for value in model.values_of[parameter] {
    case[parameter] = value
    if value != failed[parameter] and model.allows(case) { allowed.push(case) }
  }

  allowed
}

test "a neighbor is whole, and differs in exactly one parameter" {
  expect changed_parameter([0, 2, 4], [0, 3, 4]) == 1
  expect changed_parameter([0, 2, 4], [0, 2, 4]) is none
  expect changed_parameter([0, 2, 4], [1, 2, 5]) is none
  expect changed_parameter([0, 2, 4], [0, 3]) is none
}

test "a forbidden combination, or having no other value, leaves a parameter without neighbors" {
  model = Model([4, 2, 1], [[2, 4], [1, 5]])
  expect allowed_neighbors(model, [1, 4, 6], 0) == [[0, 4, 6], [3, 4, 6]]
  expect allowed_neighbors(model, [1, 4, 6], 1).is_empty()
  expect allowed_neighbors(model, [1, 4, 6], 2).is_empty()
}
