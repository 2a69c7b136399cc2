// Hints that keep the search short: which values the choices so far rule out, and which parameter
// to try next. The search checks a blocker before it relies on one, so they need no proof.
import ./model { Model, Value }

// The value that's been chosen for each parameter, if any.
pub type Slots = List<Value?>

pub type Guide {
  containing: List<List<Size>>,  // For each value, the forbidden combinations that it's in.
  blockers: List<Size?>,  // For each value, a combination that choosing it would complete.
  blocked: List<Value> = [],  // The values that have a blocker, oldest first.
  values_left: List<Int>,  // For each parameter, how many of its values have no blocker.
  trouble: List<Int>,  // For each parameter, its part in dead ends. 0 if it's unconstrained.
}

pub fn Guide.new(model: Model) -> Guide {
  var guide = Guide {
    containing: List.filled(model.value_count(), List<Size>()),
    blockers: List<Size?>.filled(model.value_count(), none),
    values_left: model.values_of.map(values => Int(values.size)),
    trouble: List.filled(model.parameter_count(), 0),
  }

  for index, combination in model.forbidden {
    if combination is [only] { guide.block(model, only, index) }
    for value in combination {
      guide.containing[value].push(index)
      guide.trouble[model.parameter_of[value]] = 1
    }
  }

  guide
}

fn Guide.block(edit self, model: Model, value: Value, combination: Size) {
  if @blockers[value] is not none { return }
  @blockers[value] = combination
  @blocked.push(value)
  @values_left[model.parameter_of[value]] -= 1
}

pub fn Guide.blocker(self, value: Value) -> Size? { @blockers[value] }

// Blocks each value that's now all that a forbidden combination lacks. Returns the steps it took.
pub fn Guide.note_choice(edit self, model: Model, slots: Slots, chosen: Value) -> Int {
  var steps = 0
  for position in 0..@containing[chosen].size {
    index = @containing[chosen][position]
    var missing: Value? = none
    for value in model.forbidden[index] {
      steps += 5  // These branches are hard to predict.
      slot = slots[model.parameter_of[value]]
      if slot == value { continue }
      if slot is not none or missing is not none {
        missing = none
        break
      }

      missing = value
    }

    if missing is some(value) { @block(model, value, index) }
  }

  steps
}

// Returns a mark for `undo_to`, which forgets the choices that were noted after it.
pub fn Guide.mark(self) -> Size { @blocked.size }

pub fn Guide.undo_to(edit self, model: Model, mark: Size) {
  for value in @blocked.split_off(mark) {
    @blockers[value] = none
    @values_left[model.parameter_of[value]] += 1
  }
}

// Blames the combinations that left this parameter no value. Returns the steps it took.
pub fn Guide.note_dead_end(edit self, model: Model, parameter: Size) -> Int {
  var steps = 0
  for value in model.values_of[parameter] {
    index = @blockers[value] else continue
    for member in model.forbidden[index] { @trouble[model.parameter_of[member]] += 1 }
    steps += model.forbidden[index].size
  }

  steps
}

// Returns an open parameter: one with no choice left to make, or else the one with the fewest
// values for the trouble that it has caused. So a conflict among a few parameters is found once,
// and not again for each mix of the others. Ties go by `order`.
pub fn Guide.next_parameter(self, slots: Slots, order: [Size]) -> Size? {
  claim if result is some(open) { open < slots.size and slots[open] is none }

  var best: Size? = none
  for parameter in order {
    if slots[parameter] is not none { continue }
    if @values_left[parameter] <= 1 { return parameter }
    if best is some(rival) and not @is_tighter(parameter, rival) { continue }
    best = parameter
  }

  best
}

fn Guide.is_tighter(self, parameter: Size, rival: Size) -> Bool {
  @values_left[parameter] * @trouble[rival] < @values_left[rival] * @trouble[parameter]
}
