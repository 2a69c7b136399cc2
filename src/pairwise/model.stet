// A definition with numbers in place of names, and what it means for a case to be allowed.

// Values are numbered from 0 across all of the parameters, so a value also identifies its
// parameter. A case, a pair and a forbidden combination are each just a list of values.
pub type Value = Size

// A whole case has one value for each parameter, in the parameters' order. One that's older than
// some of the parameters has fewer.
pub type Case = List<Value>

pub type Model {
  pub readonly parameter_of: List<Size>,
  pub readonly values_of: List<List<Value>>,
  pub readonly forbidden: List<List<Value>>,
}
  claim every value, parameter in @parameter_of {
    parameter < @values_of.size and @values_of[parameter].has(value)
  }
  claim every parameter, values in @values_of {
    every value in values {
      value < @parameter_of.size and @parameter_of[value] == parameter
    }
  }

// A parameter's values are the numbers that come next after those of the earlier parameters.
pub spec fn are_next(values: [Value], sizes: [Size], parameter: Int) -> Bool {
  0 <= parameter < sizes.size
    and values.size == sizes[parameter]
    and every position, value in values { value == sizes[..parameter].sum() + position }
}

// `sizes` has each parameter's number of values.
pub fn Model.new(sizes: [Size], take forbidden: List<List<Value>>) -> Model {
  claim result.forbidden == forbidden
  claim result.values_of.size == sizes.size and result.parameter_of.size == sizes.sum()
  claim every parameter, values in result.values_of { are_next(values, sizes, parameter) }

  var parameter_of = List<Size>(), values_of = List<List<Value>>()
  for parameter, size in sizes {
    values_of.push(List.filled_by(size, position => parameter_of.size + position))
    parameter_of.grow_by(size, parameter)
  }

  Model { parameter_of, values_of, forbidden }
}

pub fn Model.parameter_count(self) -> Size { @values_of.size }
pub fn Model.value_count(self) -> Size { @parameter_of.size }

pub spec fn holds_all(case: [Value], values: [Value]) -> Bool {
  every value in values { case.has(value) }
}

pub spec fn covers(cases: [Case], first: Value, second: Value) -> Bool {
  any case in cases { case.has(first) and case.has(second) }
}

// Values of two different parameters, with the lower one first.
pub spec fn Model.is_pair(self, first: Value, second: Value) -> Bool {
  first < second < @parameter_of.size and @parameter_of[first] != @parameter_of[second]
}

pub spec fn Model.is_whole(self, case: [Value]) -> Bool {
  case.size == @values_of.size and every parameter, value in case {
    value < @parameter_of.size and @parameter_of[value] == parameter
  }
}

pub spec fn Model.is_forbidden(self, values: [Value]) -> Bool {
  any combination in @forbidden { holds_all(values, combination) }
}

pub spec fn Model.is_allowed(self, case: [Value]) -> Bool {
  @is_whole(case) and not @is_forbidden(case)
}

// No allowed case holds all of these values.
pub spec fn Model.is_impossible(self, values: [Value]) -> Bool {
  every case: Case { not (@is_allowed(case) and holds_all(case, values)) }
}

pub fn Model.allows(self, case: [Value]) -> Bool {
  claim result == @is_allowed(case)

  if case.size != @parameter_count() { return false }
  for parameter, value in case {
    if @parameter_of.get(value) != parameter { return false }
  }

  not @forbidden.any(combination => combination.all(value => case[@parameter_of[value]] == value))
}

// Returns true if these values, which needn't be a whole case, hold a forbidden combination.
pub fn Model.forbids(self, values: [Value]) -> Bool {
  claim result == @is_forbidden(values)

  var is_held = List.filled(@value_count(), false)
  for done, value in values {
    invariant every other, held in is_held { held == values[..done].has(other) }

    is_held[value] = true
  }

  @forbidden.any(combination => combination.all(value => is_held[value]))
}

test "a case is allowed if it's whole and holds no forbidden combination" {
  model = Model([2, 3, 1], [[1, 4]])
  expect model.allows([0, 4, 5]) and model.allows([1, 2, 5])
  expect not model.allows([1, 4, 5])
  expect not model.allows([0, 4]) and not model.allows([0, 1, 5]) and not model.allows([0, 4, 6])
}
