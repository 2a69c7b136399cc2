// What a definition means, in the names that people see. This is only for claims, and it uses none
// of the code that they're about.
import ./definition { Choices, Definition, Parameter }
import ./pairwise/ledger { Entry, times_listed }
import ./pairwise/model { Value }
import ./state { Reason }

// A parameter's name, and the name of one of its values.
pub type Label = (Text, Text)

// Every value that a definition lists, in order. A value's number is its place here.
pub spec fn labels(parameters: [Parameter]) -> [Label] {
  claim result.size == parameters.sum(parameter => parameter.values.size)
  claim every label: Label {
    result.has(label) == any parameter in parameters { lists(parameter, label) }
  }

  last = parameters.last() else return []
  labels(parameters[..parameters.size - 1]) + last.values.map(name => (Text(last.name), Text(name)))
}

// What some numbers stand for.
pub spec fn named(parameters: [Parameter], values: [Value]) -> [Label] {
  values.map(value => labels(parameters).get(value) else ("", ""))
}

// The choices have these labels, and no others.
pub spec fn spells(choices: Choices, case: [Label]) -> Bool {
  holds_choices(case, choices) and every label in case { choices.get(label.0) == label.1 }
}

pub spec fn holds_choices(case: [Label], choices: Choices) -> Bool {
  every parameter, name in choices { case.has((parameter, name)) }
}

pub spec fn forbids(definition: Definition, case: [Label]) -> Bool {
  any combination in definition.forbidden { holds_choices(case, combination) }
}

// The case has a listed value for each parameter in turn, and no forbidden combination.
pub spec fn allows(definition: Definition, case: [Label]) -> Bool {
  case.size == definition.parameters.size
    and (every index, parameter in definition.parameters { lists(parameter, case[index]) })
    and not forbids(definition, case)
}

pub spec fn lists(parameter: Parameter, label: Label) -> Bool {
  parameter.name == label.0 and any name in parameter.values { name == label.1 }
}

// The rest are about a case that may have been made for an earlier definition.

// Some allowed case has all of its values that the definition still lists.
pub spec fn can_complete(definition: Definition, case: [Label]) -> Bool {
  any whole: List<Label> {
    allows(definition, whole) and every label in case {
      whole.has(label) or not labels(definition.parameters).has(label)
    }
  }
}

// It has a parameter that's still here, with a value that isn't.
pub spec fn loses_value(parameters: [Parameter], case: [Label]) -> Bool {
  any parameter in parameters {
    any label in case { label.0 == parameter.name and not lists(parameter, label) }
  }
}

pub spec fn has_value_for(parameter: Parameter, case: [Label]) -> Bool {
  any label in case { lists(parameter, label) }
}

// How many of the parameters it has a listed value for.
pub spec fn width(parameters: [Parameter], case: [Label]) -> Int {
  parameters.count(parameter => has_value_for(parameter, case))
}

// Both have a listed value for every parameter, and the same one for all but the one at `changed`.
pub spec fn labels_differ_only_at(
  parameters: [Parameter],
  failed: [Label],
  case: [Label],
  changed: Int,
) -> Bool {
  0 <= changed < parameters.size and every index, parameter in parameters {
    has_value_for(parameter, failed)
      and has_value_for(parameter, case)
      and share_value(parameter, failed, case) == (index != changed)
  }
}

pub spec fn share_value(parameter: Parameter, one: [Label], other: [Label]) -> Bool {
  any label in one { lists(parameter, label) and other.has(label) }
}

// It differs from the failed case in exactly one of these parameters, whichever that is.
pub spec fn is_variation(parameters: [Parameter], failed: [Label], case: [Label]) -> Bool {
  any changed in 0..parameters.size { labels_differ_only_at(parameters, failed, case, changed) }
}

// Whichever removed parameters they both have a value for, they have the same one.
pub spec fn agree_on_removed(parameters: [Parameter], one: [Label], other: [Label]) -> Bool {
  every a in one {
    every b in other { a.0 != b.0 or not is_removed(parameters, a.0) or a.1 == b.1 }
  }
}

pub spec fn is_removed(parameters: [Parameter], name: Text) -> Bool {
  every parameter in parameters { parameter.name != name }
}

// It's a variation for the parameter at `changed`, and no removed parameter differs as well.
pub spec fn is_neighbor(
  parameters: [Parameter],
  failed: [Label],
  case: [Label],
  changed: Int,
) -> Bool {
  labels_differ_only_at(parameters, failed, case, changed)
    and agree_on_removed(parameters, failed, case)
}

// Wherever both have a value, even for a removed parameter, it's the same one, except for `name`.
pub spec fn agree_except(name: Text, one: [Label], other: [Label]) -> Bool {
  every a in one {
    every b in other { a.0 != b.0 or a.0 == name or a.1 == b.1 }
  }
}

// No other value can take the place of the one at `changed`.
pub spec fn is_tied(definition: Definition, failed: [Label], changed: Int) -> Bool {
  every case: List<Label> {
    not (allows(definition, case)
      and labels_differ_only_at(definition.parameters, failed, case, changed))
  }
}

// The first reason why it can't be in the definition's table, or none if it's valid.
pub spec fn objection(definition: Definition, case: [Label], was_run: Bool) -> Reason? {
  if loses_value(definition.parameters, case) { return :value_removed }
  if forbids(definition, case) { return :forbidden }
  if width(definition.parameters, case) == definition.parameters.size { return none }
  if not was_run or width(definition.parameters, case) < 2 { return :incomplete }
  if can_complete(definition, case) { none } else { :impossible }
}

// Each pair of values from two parameters is listed once, and nothing else is. None that an allowed
// case could hold is called impossible, and no other is called covered.
pub spec fn accounts_for_pairs(definition: Definition, entries: [Entry]) -> Bool {
  all = labels(definition.parameters)
  (every a: Value, b: Value {
    times_listed(entries, a, b) == if a < b < all.size and all[a].0 != all[b].0 { 1 } else { 0 }
  })
    and every entry in entries {
      can_occur = can_complete(definition, pair_of(definition, entry))
      if can_occur { entry.status is not :impossible } else { entry.status is not :covered }
    }
}

pub spec fn pair_of(definition: Definition, entry: Entry) -> [Label] {
  named(definition.parameters, [entry.first, entry.second])
}

pub spec fn holds_pair(case: [Label], pair: [Label]) -> Bool {
  pair.size == 2 and case.has(pair[0]) and case.has(pair[1])
}
