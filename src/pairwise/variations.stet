// A failed case's variations, which are the whole cases that differ from it in just one of a
// model's parameters. A variation is only a neighbor if no removed parameter differs too, which a
// model can't see.
import ./model { Case, Model, Value }
import ./pair_set { PairSet }

pub spec fn numbers_differ_only_at(failed: [Value], case: [Value], changed: Int) -> Bool {
  case.size == failed.size
    and 0 <= changed < case.size
    and every parameter, value in case { (value != failed[parameter]) == (parameter == changed) }
}

// Returns the parameter that `case` is a variation for, if there is one. `failed` has to be whole.
pub fn changed_parameter(failed: [Value], case: [Value]) -> Size? {
  claim every parameter: Size {
    (result == parameter) == numbers_differ_only_at(failed, case, parameter)
  }

  if case.size != failed.size { return none }
  var changed: Size? = none
  for parameter, value in case {
    invariant changed is none or changed is some(found) and found < parameter
    invariant every done in 0..parameter { (case[done] != failed[done]) == (changed == done) }

    if value == failed[parameter] { continue }
    if changed is not none { return none }
    changed = parameter
  }

  changed
}

// Returns every variation for a parameter that the model allows, in the order of its values.
pub fn allowed_variations(model: Model, failed: Case, parameter: Size) -> List<Case> {
  claim every case in result {
    model.is_allowed(case) and numbers_differ_only_at(failed, case, parameter)
  }

  claim every case: Case {
    if model.is_allowed(case) and numbers_differ_only_at(failed, case, parameter) {
      not result.is_empty()
    }
  }

  var allowed = List<Case>(), case = copy failed
  for done, value in model.values_of[parameter] {
    invariant every other: Case {
      if model.is_allowed(other) and numbers_differ_only_at(failed, other, parameter) {
        not allowed.is_empty() or not model.values_of[parameter][..done].has(other[parameter])
      }
    }

    case[parameter] = value
    if value != failed[parameter] and model.allows(case) { allowed.push(case) }
  }

  allowed
}

// Returns a variation for each parameter that can have one, unless it has an allowed one among the
// earlier `neighbors`, which will be in the table. `passed` has the pairs that a passed case holds.
pub fn choose_follow_ups(
  model: Model,
  failed: Case,
  neighbors: [Case],
  passed: PairSet,
) -> List<Case> {
  claim every case in result {
    model.is_allowed(case)
      and any changed in 0..failed.size { numbers_differ_only_at(failed, case, changed) }
  }

  var has_neighbor = List.filled(failed.size, false)
  for case in neighbors {
    parameter = changed_parameter(failed, case) else continue
    if model.allows(case) { has_neighbor[parameter] = true }
  }

  var follow_ups = List<Case>()
  for parameter in 0..failed.size {
    if has_neighbor[parameter] { continue }
    options = allowed_variations(model, failed, parameter)
    follow_ups.push(options.min_by(case => unproven_pairs(case, parameter, passed)) else continue)
  }

  follow_ups
}

// Counts the pairs of one parameter's value that have never passed. The case's other pairs are the
// failed case's, so they're the same whichever value is tried.
fn unproven_pairs(case: Case, parameter: Size, passed: PairSet) -> Int {
  tried = case[parameter]
  case.count(other => other != tried and not passed.has(tried, other))
}

test "a variation is whole, and differs in exactly one parameter" {
  expect changed_parameter([0, 2, 4], [0, 3, 4]) == 1
  expect changed_parameter([0, 2, 4], [0, 2, 4]) is none
  expect changed_parameter([0, 2, 4], [1, 2, 5]) is none
  expect changed_parameter([0, 2, 4], [0, 3]) is none
}

test "a forbidden combination, or having no other value, leaves a parameter without variations" {
  model = Model([4, 2, 1], [[2, 4], [1, 5]])
  expect allowed_variations(model, [1, 4, 6], 0) == [[0, 4, 6], [3, 4, 6]]
  expect allowed_variations(model, [1, 4, 6], 1).is_empty()
  expect allowed_variations(model, [1, 4, 6], 2).is_empty()
}

test "a follow-up has the fewest pairs that never passed, or else the first value" {
  model = Model([4, 1, 1], [])
  expect choose_follow_ups(model, [0, 4, 5], [], PairSet(6)) == [[1, 4, 5]]
  expect choose_follow_ups(model, [0, 4, 5], [], PairSet.of(6, [[3], [2]])) == [[1, 4, 5]]
  expect choose_follow_ups(model, [0, 4, 5], [], PairSet.of(6, [[3, 4], [2, 5]])) == [[2, 4, 5]]
  expect choose_follow_ups(model, [0, 4, 5], [], PairSet.of(6, [[3, 4], [2, 5], [3, 5]]))
    == [[3, 4, 5]]
}

test "a parameter gets no follow-up if an earlier neighbor is allowed" {
  model = Model([3, 2, 2], [[1, 3]])
  earlier: List<Case> = [[1, 3, 5], [0, 4, 5], [0, 3]]
  expect choose_follow_ups(model, [0, 3, 5], earlier, PairSet(7)) == [[2, 3, 5], [0, 3, 6]]
}
