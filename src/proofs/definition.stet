// Proofs that a model's numbers mean what its definition's names do.
part of definition

// A parameter's labels come right after those of the earlier ones.
proof fn label_at(parameters: [Parameter], index: Int, position: Int) {
  require 0 <= index < parameters.size and 0 <= position < parameters[index].values.size
  claim labels(parameters).get(labels(parameters[..index]).size + position)
      is some((parameter, name))
    and parameter == parameters[index].name
    and name == parameters[index].values[position]

  if index < parameters.size - 1 { label_at(parameters[..parameters.size - 1], index, position) }
}

proof fn numbers_spell(
  parameters: [Parameter],
  numbers: Numbers,
  choices: Choices,
  values: [Value],
) {
  require numbers_each(numbers, labels(parameters)), are_numbers_of(numbers, choices, values)
  claim spells(choices, named(parameters, values))
    and every value in values { value < labels(parameters).size }
}

pub proof fn Numbered.names_stand(self, values: [Value]) {
  require every value in values { value < @model.parameter_of.size }
  claim @stands_for(values, named(@definition.parameters, values))
}

// The model forbids some numbers just if the definition forbids their names.
pub proof fn Numbered.forbids_alike(self, values: [Value], case: [Label]) {
  require @stands_for(values, case)
  claim @model.is_forbidden(values) == forbids(@definition, case)

  prove every index, combination in @model.forbidden {
    holds_all(values, combination) == holds_choices(case, @definition.forbidden[index])
  } by {
    spec wanted = named(@definition.parameters, combination)
    spelled_alike(@definition.forbidden[index], wanted, case)
  }
}

proof fn spelled_alike(choices: Choices, wanted: [Label], case: [Label]) {
  require spells(choices, wanted)
  claim holds_choices(case, choices) == every label in wanted { case.has(label) }
}

// The model allows a case just if the definition allows its names.
pub proof fn Numbered.allows_alike(self, values: [Value]) {
  claim @model.is_allowed(values) == allows(@definition, named(@definition.parameters, values))

  spec case = named(@definition.parameters, values)
  if values.size == @definition.parameters.size {
    if @model.is_whole(values) { @forbids_alike(values, case) }
  }
}

// What's impossible in the model is just what no case that the definition allows could hold.
pub proof fn Numbered.completes_alike(self, values: [Value], case: [Label]) {
  require @stands_for(values, case)
  claim @model.is_impossible(values) == not can_complete(@definition, case)

  spec all = labels(@definition.parameters)
  prove every whole: Case {
    if @model.is_allowed(whole) and holds_all(whole, values) { can_complete(@definition, case) }
  } by {
    @allows_alike(whole)
    @names_stand(whole)
    spec names = named(@definition.parameters, whole)
    prove every label in case { names.has(label) or not all.has(label) }
  }

  prove every names: List<Label> {
    if allows(@definition, names)
        and every label in case { names.has(label) or not all.has(label) } {
      not @model.is_impossible(values)
    }
  } by {
    spec whole = names.map(label => number_in(@numbers, label.0, label.1) else 0)
    prove named(@definition.parameters, whole) == names
    @names_stand(whole)
    prove holds_all(whole, values)
  }
}

// One whole case is a variation of another by their numbers just if it is by their labels.
pub proof fn Numbered.variations_alike(
  self,
  failed: [Value],
  failed_names: [Label],
  values: [Value],
  case: [Label],
) {
  require @stands_for(failed, failed_names), @stands_for(values, case)
  require @model.is_whole(failed), @model.is_whole(values)
  claim every changed: Int {
    numbers_differ_only_at(failed, values, changed)
      == labels_differ_only_at(@definition.parameters, failed_names, case, changed)
  }

  prove every index, parameter in @definition.parameters {
    has_value_for(parameter, failed_names)
      and has_value_for(parameter, case)
      and share_value(parameter, failed_names, case) == (failed[index] == values[index])
  } by {
    // Each has just one of the parameter's values, so they share one just if those are the same.
    @only_value_for(failed, failed_names, index)
    @only_value_for(values, case, index)  // and likewise for the other case
  }
}

// Of a parameter's values, a whole case has just the one at that parameter's place.
pub proof fn Numbered.only_value_for(self, values: [Value], case: [Label], index: Int) {
  require @stands_for(values, case), @model.is_whole(values), 0 <= index < values.size
  claim every label: Label {
    (case.has(label) and lists(@definition.parameters[index], label))
      == (label == labels(@definition.parameters)[values[index]])
  }
}

// The same goes for a case that may lack a parameter, and is then no variation.
pub proof fn Numbered.known_variations_alike(
  self,
  failed: [Value],
  failed_names: [Label],
  values: [Value],
  case: [Label],
) {
  require @stands_for(failed, failed_names), @stands_for(values, case), @model.is_whole(failed)
  require values.size == width(@definition.parameters, case)
  require (values.size == @definition.parameters.size) == @model.is_whole(values)
  claim every changed: Int {
    numbers_differ_only_at(failed, values, changed)
      == labels_differ_only_at(@definition.parameters, failed_names, case, changed)
  }

  if @model.is_whole(values) { @variations_alike(failed, failed_names, values, case) }
}

// A value is tied by its name just if the model allows no variation for it.
pub proof fn Numbered.tied_alike(self, failed: [Value], failed_names: [Label], changed: Int) {
  require @stands_for(failed, failed_names), @model.is_whole(failed)
  claim is_tied(@definition, failed_names, changed) == every values: Case {
    not (@model.is_allowed(values) and numbers_differ_only_at(failed, values, changed))
  }

  prove every values: Case {
    if @model.is_allowed(values) and numbers_differ_only_at(failed, values, changed) {
      not is_tied(@definition, failed_names, changed)
    }
  } by {
    @names_stand(values)
    @variations_alike(failed, failed_names, values, named(@definition.parameters, values))
  }

  prove every names: List<Label> {
    if allows(@definition, names)
        and labels_differ_only_at(@definition.parameters, failed_names, names, changed) {
      any values: Case {
        @model.is_allowed(values) and numbers_differ_only_at(failed, values, changed)
      }
    }
  } by {
    spec whole = names.map(label => number_in(@numbers, label.0, label.1) else 0)
    prove named(@definition.parameters, whole) == names
    @allows_alike(whole)
    @variations_alike(failed, failed_names, whole, names)
  }
}
