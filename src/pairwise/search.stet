// A backtracking search for an allowed case that holds some given values.
import random
import ./guide { Guide, Slots }
import ./model { Case, Model, Value, holds_all }

pub type Answer = found(Case) | impossible | undecided

// One Search serves many questions about one model, and learns from each which parameters conflict.
// Its work is counted in steps and not by the clock, so that answers don't depend on the machine.
// A step takes a nanosecond or two.
pub type Search {
  guide: Guide,
  order: List<Size>,
  rng: random.Rng,
  dead_ends_met: Int = 0,        // in the current question
  pub readonly steps_left: Int,  // for all questions together
  pub readonly steps_given: ProofOnly<Int>,
  abandoned: ProofOnly<List<Question>> = proof_only([]),
}

// A question that was left undecided, and how far the search had got by then.
spec data Question { values: List<Value>, dead_ends_met: Int, steps_left: Int }

// It was asked about these values, and either backed out of that many dead ends or used its last
// step. No other module can make this true without asking.
pub spec fn Search.gave_up_on(self, values: [Value], dead_ends: Int) -> Bool {
  any question in @abandoned {
    question.values == values and (question.dead_ends_met >= dead_ends or question.steps_left <= 0)
  }
}

// It has forgotten nothing that it had given up on.
pub spec fn Search.follows(self, earlier: Search) -> Bool {
  @steps_given == earlier.steps_given
    and every question in earlier.abandoned { @abandoned.has(question) }
}

// The seed is fixed, so that the same questions always get the same answers.
pub fn Search.new(model: Model, steps: Int) -> Search {
  claim result.steps_given == steps and result.steps_left == steps and result.abandoned.is_empty()

  order = List.filled_by(model.parameter_count(), parameter => Size(parameter))
  Search {
    guide: Guide(model),
    order,
    rng: random.new(1),
    steps_left: steps,
    steps_given: proof_only(steps),
  }
}

// Gives up if it has to back out of more than `dead_ends` dead ends, or runs out of steps. Values
// that score higher are tried first.
pub fn Search.complete(
  edit self,
  model: Model,
  values: [Value],
  dead_ends: Int,
  score: fn(Slots, Value) -> Int,
) -> Answer {
  claim if result is :found(case) { model.is_allowed(case) and holds_all(case, values) }
  claim if result is :impossible { model.is_impossible(values) }
  claim if result is :undecided { @gave_up_on(values, dead_ends) }
  claim @follows(old self)

  @dead_ends_met = 0
  @steps_left -= model.value_count()
  @rng.shuffle(edit @order)
  mark = @guide.mark()
  var slots = Slots.filled(model.parameter_count(), none)
  for placed, value in values {
    invariant every earlier in values[..placed] {
      earlier < model.parameter_of.size and slots[model.parameter_of[earlier]] == earlier
    }

    invariant every case: Case {
      if model.is_allowed(case) and holds_all(case, values) { fits(case, slots) }
    }

    parameter = model.parameter_of[value]
    clashes = slots[parameter] is some(other) and other != value
    slots[parameter] = value
    if clashes or @is_refuted(model, slots, value) {
      @guide.undo_to(model, mark)
      return :impossible
    }

    @steps_left -= @guide.note_choice(model, slots, value)
  }

  answer = @descend(model, edit slots, dead_ends, score)
  @guide.undo_to(model, mark)
  if answer is :undecided {
    spec question = Question { values, dead_ends_met: @dead_ends_met, steps_left: @steps_left }
    @abandoned = proof_only(@abandoned + [question])
  }

  answer
}

spec fn fits(case: [Value], slots: [Value?]) -> Bool {
  case.size == slots.size
    and every parameter, slot in slots { slot is none or slot == case[parameter] }
}

// No allowed case agrees with these slots.
spec fn is_dead_end(model: Model, slots: [Value?]) -> Bool {
  every case: Case { not (model.is_allowed(case) and fits(case, slots)) }
}

// Fills the open slots. It puts them back as they were only if there's no way to fill them.
fn Search.descend(
  edit self,
  model: Model,
  edit slots: Slots,
  dead_ends: Int,
  score: fn(Slots, Value) -> Int,
) -> Answer {
  claim if result is :found(case) { model.is_allowed(case) and fits(case, old slots) }
  claim if result is :impossible { slots == old slots and is_dead_end(model, slots) }
  claim if result is :undecided { @dead_ends_met >= dead_ends or @steps_left <= 0 }

  if @steps_left <= 0 { return :undecided }
  parameter = @guide.next_parameter(slots, @order) else {
    case = slots.map(slot => slot else panic("the guide skipped a parameter"))
    @steps_left -= model.forbidden.size
    return if model.allows(case) { :found(case) } else { :impossible }
  }

  var has_backed_out = false
  candidates = @best_first(model.values_of[parameter], slots, score)
  for tried, value in candidates {
    invariant every case: Case {
      if model.is_allowed(case) and fits(case, old slots) {
        not candidates[..tried].has(case[parameter])
      }
    }

    slots[parameter] = value
    if @is_refuted(model, slots, value) { continue }
    if has_backed_out {
      if @dead_ends_met >= dead_ends { return :undecided }
      @dead_ends_met += 1
    }

    mark = @guide.mark()
    @steps_left -= @guide.note_choice(model, slots, value)

    // allow(may-not-terminate): each call fills another parameter's slot.
    answer = @descend(model, edit slots, dead_ends, score)
    @guide.undo_to(model, mark)
    if answer is not :impossible { return answer }
    has_backed_out = true
  }

  slots[parameter] = none
  if not has_backed_out { @steps_left -= @guide.note_dead_end(model, parameter) }
  :impossible
}

// Returns true if the slots, with `value` just chosen, hold a forbidden combination.
fn Search.is_refuted(self, model: Model, slots: Slots, value: Value) -> Bool {
  claim if result { is_dead_end(model, slots) }

  index = @guide.blocker(value) else return false
  model.forbidden[index].all(member => slots[model.parameter_of[member]] == member)
}

// Ties go by chance.
fn Search.best_first(
  edit self,
  values: [Value],
  slots: Slots,
  score: fn(Slots, Value) -> Int,
) -> List<Value> {
  claim every value in values { result.has(value) }

  @steps_left -= (values.size + 1) * (slots.size + 20)
  ranks = values.map(value => (-score(slots, value), @rng.below(1 << 16)))
  var ranked = List.filled_by(values.size, index => (ranks[index], values[index]))
  ranked.sort()
  ranked.map(((_, value)) => value)
}
