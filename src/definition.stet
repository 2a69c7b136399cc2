// A definition as a lead writes it, and the translation between its names and a Model's numbers.
import error
import json { Json }
import ./pairwise/model { Model, Value }

const max_values = 1_000

pub type Name = Text where 1 <= it.size <= 200

// A value for each of some parameters, by name. Cases, pairs and combinations are all sent this
// way.
pub type Choices = Map<Text, Text>

pub type Values = List<Name> where not it.is_empty(), "needs a value"
pub data Parameter { name: Name, values: Values }

pub type Parameters = List<Parameter> where 2 <= it.size <= 100, "must have 2 to 100 parameters"
pub type Forbidden = List<Choices> where it.size <= 5_000, "must have at most 5,000 combinations"

// How many dead ends the search for one pair may back out of.
pub type SearchBudget = Int where 0 <= it <= 1_000_000

pub data Definition {
  parameters: Parameters,
  forbidden: Forbidden = [],
  search_budget: SearchBudget = 10_000,
}

pub Definition is Json

// Names some values, which have to be in rising order. Values are numbered in the order that the
// definition lists them. Saved cases rely on that, so it mustn't change.
pub fn Definition.name_values(self, values: [Value]) -> Choices {
  var choices = Choices(), parameter = 0, first = 0
  for value in values {
    while value >= first + @parameters[parameter].values.size {
      first += @parameters[parameter].values.size
      parameter += 1
    }

    choices[@parameters[parameter].name] = @parameters[parameter].values[value - first]
  }

  choices
}

// A definition that has been checked, with the number of each value.
pub type Numbered {
  pub readonly definition: Definition,
  pub readonly model: Model,
  numbers: Map<Text, Map<Text, Value>>,
}

// Fails with 400 if a name is repeated or unknown, or there are too many values.
pub fn Numbered.new(definition: Definition) -> Numbered {
  sizes: List<Size> = definition.parameters.map(parameter => parameter.values.size)
  if sizes.sum() > max_values {
    fail invalid("parameters", "must have at most {max_values} values in all")
  }

  var numbers = Map<Text, Map<Text, Value>>(), next: Value = 0
  for index, parameter in definition.parameters {
    if numbers.has(parameter.name) { fail invalid("parameters[{index}].name", "is used twice") }
    edit values = numbers.get_or_insert(parameter.name, Map())
    for name in parameter.values {
      if values.has(name) {
        fail invalid("parameters[{index}].values", "has a value twice")
      }

      values[name] = next
      next += 1
    }
  }

  var forbidden = List<List<Value>>()
  for index, choices in definition.forbidden {
    field = "forbidden[{index}]"
    if choices.is_empty() { fail invalid(field, "needs a parameter and its value") }
    forbidden.push(choices.map((parameter, value) => {
      values = numbers.get(parameter) else fail invalid(field, "has an unknown parameter")
      values.get(value) else fail invalid(field, "has an unknown value")
    }))
  }

  Numbered { definition, model: Model(sizes, forbidden), numbers }
}

// Returns the numbers of the choices that this definition has, in rising order.
pub fn Numbered.known_values(self, choices: Choices) -> List<Value> {
  choices.filter_map((parameter, value) => (try @numbers.get(parameter)).get(value)).sorted()
}

// Returns true if one of the choices is for a parameter that's still here, but without that value.
pub fn Numbered.has_lost_value(self, choices: Choices) -> Bool {
  choices.any(
    (parameter, value) => @numbers.get(parameter) is some(values) and not values.has(value)
  )
}

fn invalid(field: Str, reason: error.Sentence) -> error.Error {
  error.with_field(error.bad_request(reason), field)
}
