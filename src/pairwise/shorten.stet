// Makes do with fewer new cases: drops one, moves the pairs that only it held into the others, and
// repeats until that fails. It only edits cases that nobody has been given yet.
part proofs/shorten

import random
import ./model { Case, Model, Value, covers }

// These only limit how hard it tries. A step is about the size of a search's.
const max_steps = 200_000_000
const max_moves_per_case = 2_000

// A move's cost is its net loss of pairs, plus up to one and a half pairs by chance. So chance
// breaks ties, and sometimes picks a move that's one pair worse than the best, but never one that's
// two.
const cost_per_pair = 100
const chance_cost = 150

type Draft {
  cases: List<Case>,
  holders: List<List<Int>>,         // For each pair, how many cases hold it, including kept ones.
  lost: List<(Value, Value)> = [],  // The pairs that were held and now aren't.
  rng: random.Rng,
  steps: Int = 0,
}

// Puts `value` in one of the draft's cases, in place of the one that it has for `parameter`.
data Move { index: Size, parameter: Size, value: Value }

spec fn are_allowed(model: Model, cases: [Case]) -> Bool {
  every case in cases { model.is_allowed(case) }
}

// Returns cases that, along with `kept`, hold every pair that `added` does.
pub fn shorten(model: Model, kept: [Case], added: [Case]) -> List<Case> {
  claim if are_allowed(model, added) { are_allowed(model, result) }
  claim if are_allowed(model, added) {
    every a: Value, b: Value {
      if a != b and covers(added, a, b) { covers(kept, a, b) or covers(result, a, b) }
    }
  }

  holders = List.filled(model.value_count(), List.filled(model.value_count(), 0))
  var draft = Draft { cases: copy added, holders, rng: random.new(1) }
  for done, case in kept {
    invariant draft.is_symmetric() and draft.cases == added

    draft.count_case(case, 1)
  }

  for done, case in added {
    invariant draft.is_symmetric() and draft.cases == added
    invariant if are_allowed(model, added) {
      every a: Value, b: Value {
        if a != b and not covers(kept, a, b) {
          draft.count(a, b) == times_held(added[..done], a, b)
        }
      }
    }

    draft.count_case(case, 1)
  }

  loop {
    invariant draft.is_symmetric()
    invariant if are_allowed(model, added) {
      are_allowed(model, draft.cases) and draft.is_counted(kept)
    }

    invariant if are_allowed(model, added) {
      every a: Value, b: Value {
        if a != b and covers(added, a, b) and not covers(kept, a, b) { draft.count(a, b) != 0 }
      }
    }

    shortest = copy draft.cases
    draft.steps += shortest.size * (model.parameter_count() + 20)
    dropped = draft.cases.pop() else return shortest
    draft.count_case(dropped, -1)
    if not draft.regain_lost_pairs(model) { return shortest }
  }
}

fn Draft.count_case(edit self, case: Case, change: Int) {
  claim @follows(old self)
  claim every a: Value, b: Value {
    is_held = case.has(a) and case.has(b)
    if a != b and (has_no_repeat(case) or not is_held) {
      @count(a, b) == (old self).count(a, b) + if is_held { change } else { 0 }
    }
  }

  for position, first in case {
    invariant every a: Value, b: Value {
      is_held = case.has(a) and case.has(b)
      is_done = case[..position].has(a) or case[..position].has(b)
      if a != b and (has_no_repeat(case) or not is_held) {
        @count(a, b) == (old self).count(a, b) + if is_held and is_done { change } else { 0 }
      }
    }

    @count_with(first, case[position + 1..], change)
  }
}

fn Draft.count_with(edit self, value: Value, others: [Value], change: Int) {
  claim @follows(old self)
  claim every a: Value, b: Value {
    is_held = (a == value and others.has(b)) or (b == value and others.has(a))
    if a != b and (has_no_repeat(others) or not is_held) {
      @count(a, b) == (old self).count(a, b) + if is_held { change } else { 0 }
    }
  }

  for other in others { @count_pair(value, other, change) }
}

fn Draft.count_pair(edit self, first: Value, second: Value, change: Int) {
  claim @follows(old self)
  claim every a: Value, b: Value {
    is_it = (a == first and b == second) or (a == second and b == first)
    if a != b {
      @count(a, b) == (old self).count(a, b) + if is_it { change } else { 0 }
    }
  }

  @holders[first][second] += change
  @holders[second][first] += change
  if @holders[first][second] == 0 { @lost.push((first, second)) }
}

fn Draft.regain_lost_pairs(edit self, model: Model) -> Bool {
  claim if are_allowed(model, old @cases) {
    are_allowed(model, @cases) and @has_kept_count(old self)
  }

  claim @follows(old self) and (not result or @lost.is_empty())

  for _ in 0..max_moves_per_case {
    invariant if are_allowed(model, old @cases) {
      are_allowed(model, @cases) and @has_kept_count(old self)
    }

    invariant @follows(old self)

    if @steps > max_steps { return false }
    @steps += @lost.size
    @lost = @lost.filter(((first, second)) => @holders[first][second] == 0)
    if @lost.is_empty() { return true }
    (first, second) = @lost[@rng.below(@lost.size)]
    if @best_move(model, first, second) is some(move) { @make_move(move) }
  }

  false
}

spec fn is_legal(model: Model, cases: [Case], move: Move) -> Bool {
  move.index < cases.size
    and move.parameter < cases[move.index].size
    and model.is_allowed(cases[move.index].with_item_at(move.parameter, move.value))
}

// Picks a case that has one of these values, to have the other put in. Chance has a part, or two
// moves could undo each other forever.
fn Draft.best_move(edit self, model: Model, first: Value, second: Value) -> Move? {
  claim if result is some(move) { is_legal(model, @cases, move) }

  var best: Move? = none, least = Int.max_value()
  for index, case in @cases {
    @steps += 5
    for (held, value) in [(first, second), (second, first)] {
      if case[model.parameter_of[held]] != held { continue }
      @steps += 2 * case.size + 20
      parameter = model.parameter_of[value]
      loss = net_loss(@holders, case, case[parameter], value)
      cost = cost_per_pair * loss + @rng.below(chance_cost)
      if cost >= least { continue }

      @steps += 5 * model.forbidden.size
      var changed = copy case
      changed[parameter] = value
      if model.allows(changed) { (best, least) = (Move { index, parameter, value }, cost) }
    }
  }

  best
}

// How many pairs would be lost by replacing a value in a case, less those that would be gained.
fn net_loss(holders: List<List<Int>>, case: Case, from: Value, to: Value) -> Int {
  (leaving, arriving) = (holders[from], holders[to])
  case.count(other => other != from and leaving[other] == 1)
    - case.count(other => other != from and arriving[other] == 0)
}

fn Draft.make_move(edit self, move: Move) {
  claim @follows(old self)
  claim move.index < (old @cases).size
    and move.parameter < (old @cases)[move.index].size
    and @cases == (old @cases).with_item_at(
      move.index,
      (old @cases)[move.index].with_item_at(move.parameter, move.value),
    )
  claim if has_no_repeat((old @cases)[move.index]) and has_no_repeat(@cases[move.index]) {
    @has_kept_count(old self)
  }

  var others = copy @cases[move.index]
  spec before = others
  leaving = others.remove(move.parameter)
  @cases[move.index][move.parameter] = move.value
  prove every a: Value { before.has(a) == (a == leaving or others.has(a)) }
  @count_with(leaving, others, -1)
  @count_with(move.value, others, 1)
}
