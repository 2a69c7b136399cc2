// Makes do with fewer new cases: drops one, moves the pairs that only it held into the others, and
// repeats until that fails. It only edits cases that nobody has been given yet.
import random
import ./model { Case, Model, Value }

// These only limit how hard it tries. A step is about the size of a search's.
const max_steps = 200_000_000
const max_moves_per_case = 2_000

type Draft {
  cases: List<Case>,
  holders: List<List<Int>>,         // For each pair, how many cases hold it, including kept ones.
  lost: List<(Value, Value)> = [],  // The pairs that were held and now aren't.
  rng: random.Rng,
  steps: Int = 0,
}

spec fn are_allowed(model: Model, cases: [Case]) -> Bool {
  every case in cases { model.is_allowed(case) }
}

// Returns cases that, along with `kept`, hold every pair that `added` does.
pub fn shorten(model: Model, kept: [Case], added: [Case]) -> List<Case> {
  claim if are_allowed(model, added) { are_allowed(model, result) }

  holders = List.filled(model.value_count(), List.filled(model.value_count(), 0))
  var draft = Draft { cases: copy added, holders, rng: random.new(1) }
  for case in kept { draft.count_case(case, 1) }
  for case in added { draft.count_case(case, 1) }

  loop {
    shortest = copy draft.cases
    draft.steps += shortest.size * (model.parameter_count() + 20)
    dropped = draft.cases.pop() else return shortest
    draft.count_case(dropped, -1)
    if not draft.regain_lost_pairs(model) { return shortest }
  }
}

fn Draft.count_case(edit self, case: Case, change: Int) {
  for position, first in case {
    for second in case[position + 1..] { @count_pair(first, second, change) }
  }
}

fn Draft.count_pair(edit self, first: Value, second: Value, change: Int) {
  @holders[first][second] += change
  @holders[second][first] += change
  if @holders[first][second] == 0 { @lost.push((first, second)) }
}

fn Draft.regain_lost_pairs(edit self, model: Model) -> Bool {
  claim if are_allowed(model, old @cases) { are_allowed(model, @cases) }

  for _ in 0..max_moves_per_case {
    if @steps > max_steps { return false }
    @steps += @lost.size
    @lost = @lost.filter(((first, second)) => @holders[first][second] == 0)
    if @lost.is_empty() { return true }
    (first, second) = @lost[@rng.below(@lost.size)]
    if @best_move(model, first, second) is some((index, case)) { @replace_case(index, case) }
  }

  false
}

// Picks a case that has one of these values, and returns it with the other put in. Chance has a
// part, or two moves could undo each other forever.
fn Draft.best_move(edit self, model: Model, first: Value, second: Value) -> (Size, Case)? {
  claim if result is some((_, case)) { model.is_allowed(case) }

  var best: (Size, Case)? = none, least = Int.max_value()
  for index, case in @cases {
    @steps += 5
    for (held, value) in [(first, second), (second, first)] {
      if case[model.parameter_of[held]] != held { continue }
      @steps += 2 * case.size + 20
      parameter = model.parameter_of[value]
      cost = 100 * net_loss(@holders, case, case[parameter], value) + @rng.below(150)
      if cost >= least { continue }

      @steps += 5 * model.forbidden.size
      var changed = copy case
      changed[parameter] = value
      if model.allows(changed) { (best, least) = ((index, changed), cost) }
    }
  }

  best
}

// How many pairs would be lost by replacing a value in a case, less those that would be gained.
fn net_loss(holders: List<List<Int>>, case: Case, from: Value, to: Value) -> Int {
  (leaving, arriving) = (holders[from], holders[to])
  case.count(other => other != from and leaving[other] == 1)
    - case.count(other => other != from and arriving[other] == 0)
}

// The new case differs from the old in one value.
fn Draft.replace_case(edit self, index: Size, case: Case) {
  before = replace(edit @cases[index], case)
  for parameter, value in case {
    if value == before[parameter] { continue }
    for other in case {
      if other == value { continue }
      @count_pair(before[parameter], other, -1)
      @count_pair(value, other, 1)
    }
  }
}
