// A definition as a lead writes it, and the translation between its names and a Model's numbers.
part proofs/definition

import error
import json { Json }
import ./meaning {
  Label, agree_on_removed, allows, can_complete, forbids, has_value_for, holds_choices, is_removed,
  is_tied, labels, labels_differ_only_at, lists, loses_value, named, share_value, spells, width,
}
import ./pairwise/model { Case, Model, Value, holds_all }
import ./pairwise/variations { numbers_differ_only_at }

const max_values = 1_000

pub type Name = Text where 1 <= it.size <= 200

// A value for each of some parameters, by name. Cases, pairs and combinations are all sent this
// way.
pub type Choices = Map<Text, Text>

pub type Values = List<Name> where not it.is_empty(), "needs a value"
pub data Parameter { name: Name, values: Values }

pub type Parameters = List<Parameter> where 2 <= it.size <= 100, "must have 2 to 100 parameters"
pub type Forbidden = List<Choices> where it.size <= 5_000, "must have at most 5,000 combinations"

// How many dead ends the search for one pair may back out of.
pub type SearchBudget = Int where 0 <= it <= 1_000_000

pub data Definition {
  // These are shared and not copied, since a plan may need those of thousands of revisions.
  parameters: Frozen<Parameters>,
  forbidden: Forbidden = [],
  search_budget: SearchBudget = 10_000,
}

pub Definition is Json

// Names some values, which have to be in rising order. Values are numbered in the order that the
// definition lists them. Saved cases rely on that, so it mustn't change.
pub fn name_values(parameters: Parameters, values: [Value]) -> Choices {
  claim spells(result, named(parameters, values))

  var choices = Choices(), parameter = 0, first = 0
  for done, value in values {
    invariant 0 <= parameter < parameters.size and first == labels(parameters[..parameter]).size
    invariant spells(choices, named(parameters, values[..done]))

    while value >= first + parameters[parameter].values.size {
      invariant 0 <= parameter <= parameters.size and first == labels(parameters[..parameter]).size

      first += parameters[parameter].values.size
      parameter += 1
    }

    Parameter { name, values: names } = parameters[parameter]
    if choices.put(name, names[value - first]) is not none { panic("a parameter has two values") }
    proof label_at(parameters, parameter, value - first)
    prove named(parameters, values[..done + 1])
      == named(parameters, values[..done]) + [labels(parameters)[value]]
  }

  choices
}

// The number of each value, by its parameter's name and then its own.
type Numbers = Map<Text, Map<Text, Value>>

spec fn number_in(numbers: Numbers, parameter: Text, name: Text) -> Value? {
  (try numbers.get(parameter)).get(name)
}

spec fn numbers_each(numbers: Numbers, all: [Label]) -> Bool {
  (every value, label in all {
    number_in(numbers, label.0, label.1) is some(number) and number == value
  })
    and every parameter: Text, name: Text {
      if number_in(numbers, parameter, name) is some(value) { all.get(value) == (parameter, name) }
    }
}

spec fn has_each(numbers: Numbers, parameters: [Parameter]) -> Bool {
  (every name: Text {
    numbers.has(name) == parameters.any(parameter => parameter.name == name)
  })
    and (every later, parameter in parameters {
      every earlier in 0..later { parameters[earlier].name != parameter.name }
    })
    and every parameter in parameters {
      every name: Text {
        (number_in(numbers, parameter.name, name) is not none)
          == parameter.values.any(it => it == name)
      }
    }
}

// A definition that has been checked, with the number of each value.
pub type Numbered {
  pub readonly definition: Definition,
  pub readonly model: Model,
  numbers: Numbers,
}
  // The model has the definition's parameters and values.
  claim @model.values_of.size == @definition.parameters.size
    and @model.parameter_of.size == labels(@definition.parameters).size
    and every value, label in labels(@definition.parameters) {
      @definition.parameters[@model.parameter_of[value]].name == label.0
    }
  // It has each forbidden combination, and no other.
  claim are_numbered(@definition.parameters, @definition.forbidden, @model.forbidden)
  claim numbers_each(@numbers, labels(@definition.parameters))
  claim has_each(@numbers, @definition.parameters)

spec fn are_numbered(
  parameters: [Parameter],
  combinations: [Choices],
  lists: [List<Value>],
) -> Bool {
  lists.size == combinations.size and every index, values in lists {
    spells(combinations[index], named(parameters, values))
      and every value in values { value < labels(parameters).size }
  }
}

// Fails with 400 if a name is repeated or unknown, or there are too many values.
pub fn Numbered.new(definition: Definition) -> Numbered {
  claim if succeeds { identical(result.definition, definition) }

  sizes: List<Size> = definition.parameters.map(parameter => parameter.values.size)
  if sizes.sum() > max_values {
    fail invalid("parameters", "must have at most {max_values} values in all")
  }

  numbers = number_values(definition.parameters)
  var forbidden = List<List<Value>>()
  for index, choices in definition.forbidden {
    invariant are_numbered(definition.parameters, definition.forbidden[..index], forbidden)

    forbidden.push(number_combination(numbers, choices, "forbidden[{index}]"))
    proof numbers_spell(definition.parameters, numbers, choices, forbidden[index])
  }

  model = Model(sizes, forbidden)
  prove every value, label in labels(definition.parameters) {
    definition.parameters[model.parameter_of[value]].name == label.0
  } by {
    index = model.parameter_of[value]
    label_at(definition.parameters, index, value - sizes[..index].sum())
  }

  Numbered { definition, model, numbers }
}

fn number_values(parameters: [Parameter]) -> Numbers {
  claim if succeeds {
    numbers_each(result, labels(parameters)) and has_each(result, parameters)
  }

  var numbers = Numbers(), next: Value = 0
  for index, parameter in parameters {
    invariant next == labels(parameters[..index]).size
    invariant numbers_each(numbers, labels(parameters[..index]))
    invariant has_each(numbers, parameters[..index])

    if numbers.has(parameter.name) { fail invalid("parameters[{index}].name", "is used twice") }
    var values = Map<Text, Value>()
    spec first = next
    for position, name in parameter.values {
      invariant next == first + position
      invariant every earlier in 0..position {
        values.get(parameter.values[earlier]) is some(value) and value == first + earlier
      }

      invariant every other, value in values {
        first <= value < next and parameter.values[value - first] == other
      }

      if values.has(name) {
        fail invalid("parameters[{index}].values", "has a value twice")
      }

      values[name] = next
      next += 1
    }

    numbers[parameter.name] = values
  }

  numbers
}

spec fn are_numbers_of(numbers: Numbers, choices: Choices, values: [Value]) -> Bool {
  values.size == choices.size and every index, entry in choices.entry_list() {
    number_in(numbers, entry.key, entry.value) == values[index]
  }
}

fn number_combination(numbers: Numbers, choices: Choices, field: Str) -> List<Value> {
  claim if succeeds { are_numbers_of(numbers, choices, result) }

  if choices.is_empty() { fail invalid(field, "needs a parameter and its value") }
  choices.map((parameter, value) => {
    values = numbers.get(parameter) else fail invalid(field, "has an unknown parameter")
    values.get(value) else fail invalid(field, "has an unknown value")
  })
}

// These are the numbers of just those of a case's labels that the definition has.
pub spec fn Numbered.stands_for(self, values: [Value], case: [Label]) -> Bool {
  (every value in values { value < labels(@definition.parameters).size })
    and every value, label in labels(@definition.parameters) {
      values.has(value) == case.has(label)
    }
}

// Returns the numbers of the choices that this definition has, in the order of its parameters.
pub fn Numbered.known_values(self, choices: Choices) -> List<Value> {
  claim every case: List<Label> {
    if spells(choices, case) {
      @stands_for(result, case) and result.size == width(@definition.parameters, case)
    }
  }

  claim (result.size == @definition.parameters.size) == @model.is_whole(result)

  spec all = labels(@definition.parameters)
  var known = List<Value>()
  for done, parameter in @definition.parameters {
    invariant known.size <= done and every value in known { value < all.size }
    invariant every value, label in all {
      known.has(value) == (@model.parameter_of[value] < done and choices.get(label.0) == label.1)
    }

    invariant every case: List<Label> {
      if spells(choices, case) { known.size == width(@definition.parameters[..done], case) }
    }

    invariant if known.size == done {
      every index, value in known { @model.parameter_of[value] == index }
    }

    prove every case: List<Label> {
      if spells(choices, case) {
        has_value_for(parameter, case)
          == (choices.get(parameter.name) is some(name)
            and number_in(@numbers, parameter.name, name) is not none)
      }
    }

    name = choices.get(parameter.name) else continue
    if @numbers[parameter.name].get(name) is some(value) { known.push(value) }
  }

  known
}

// Returns true if one of the choices is for a parameter that's still here, but without that value.
pub fn Numbered.has_lost_value(self, choices: Choices) -> Bool {
  claim every case: List<Label> {
    if spells(choices, case) { result == loses_value(@definition.parameters, case) }
  }

  prove every case: List<Label> {
    if spells(choices, case) {
      every label in case {
        choices.get(label.0) == label.1
          and choices.entry_list().any(entry => entry.key == label.0 and entry.value == label.1)
      }
    }
  }

  prove every parameter in @definition.parameters {
    @numbers.get(parameter.name) is some(values)
      and every name: Text { values.has(name) == lists(parameter, (parameter.name, name)) }
  }

  choices.any(
    (parameter, value) => @numbers.get(parameter) is some(values) and not values.has(value)
  )
}

// Returns the choices that are for parameters that this definition doesn't have.
pub fn Numbered.removed_values(self, choices: Choices) -> Choices {
  claim every name: Text {
    result.get(name)
      == if is_removed(@definition.parameters, name) { choices.get(name) } else { none }
  }

  choices.filter((parameter, _) => not @numbers.has(parameter))
}

// Returns true if both cases have a value for some removed parameter, and it isn't the same one. A
// model can't see that, but it keeps either case from being the other's neighbor.
pub fn Numbered.differ_in_removed(self, one: Choices, other: Choices) -> Bool {
  claim every one_labels: List<Label>, other_labels: List<Label> {
    if spells(one, one_labels) and spells(other, other_labels) {
      result == not agree_on_removed(@definition.parameters, one_labels, other_labels)
    }
  }

  one.any((parameter, value) => {
    not @numbers.has(parameter) and other.get(parameter) is some(theirs) and theirs != value
  })
}

fn invalid(field: Str, reason: error.Sentence) -> error.Error {
  error.with_field(error.bad_request(reason), field)
}
