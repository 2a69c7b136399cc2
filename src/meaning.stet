// What a definition means, in the names that people see. This is only for claims, and it uses none
// of the code that they're about.
import ./definition { Choices, Definition, Parameter }
import ./pairwise/model { Value }

// A parameter's name, and the name of one of its values.
pub type Label = (Text, Text)

// Every value that a definition lists, in order. A value's number is its place here.
pub spec fn labels(parameters: [Parameter]) -> [Label] {
  claim result.size == parameters.sum(parameter => parameter.values.size)
  claim every label: Label {
    result.has(label) == any parameter in parameters { lists(parameter, label) }
  }

  last = parameters.last() else return []
  labels(parameters[..parameters.size - 1]) + last.values.map(name => (Text(last.name), Text(name)))
}

// What some numbers stand for.
pub spec fn named(parameters: [Parameter], values: [Value]) -> [Label] {
  values.map(value => labels(parameters).get(value) else ("", ""))
}

// The choices have these labels, and no others.
pub spec fn spells(choices: Choices, case: [Label]) -> Bool {
  holds_choices(case, choices) and every label in case { choices.get(label.0) == label.1 }
}

pub spec fn holds_choices(case: [Label], choices: Choices) -> Bool {
  every parameter, name in choices { case.has((parameter, name)) }
}

pub spec fn forbids(definition: Definition, case: [Label]) -> Bool {
  any combination in definition.forbidden { holds_choices(case, combination) }
}

// The case has a listed value for each parameter in turn, and no forbidden combination.
pub spec fn allows(definition: Definition, case: [Label]) -> Bool {
  case.size == definition.parameters.size
    and (every index, parameter in definition.parameters { lists(parameter, case[index]) })
    and not forbids(definition, case)
}

pub spec fn lists(parameter: Parameter, label: Label) -> Bool {
  parameter.name == label.0 and any name in parameter.values { name == label.1 }
}

// The rest are about a case that may have been made for an earlier definition.

// Some allowed case has all of its values that the definition still lists.
pub spec fn can_complete(definition: Definition, case: [Label]) -> Bool {
  any whole: List<Label> {
    allows(definition, whole) and every label in case {
      whole.has(label) or not labels(definition.parameters).has(label)
    }
  }
}

// It has a parameter that's still here, with a value that isn't.
pub spec fn loses_value(parameters: [Parameter], case: [Label]) -> Bool {
  any parameter in parameters {
    any label in case { label.0 == parameter.name and not lists(parameter, label) }
  }
}

pub spec fn has_value_for(parameter: Parameter, case: [Label]) -> Bool {
  any label in case { lists(parameter, label) }
}

// How many of the parameters it has a listed value for.
pub spec fn width(parameters: [Parameter], case: [Label]) -> Int {
  parameters.count(parameter => has_value_for(parameter, case))
}
