// Adds cases to a table, one at a time and greedily, until it holds every pair that it can.
import ./gaps { Gaps }
import ./model { Case, Model, Value, covers, holds_all }
import ./pair_set { PairSet }
import ./search { Answer, Search }
import ./shorten { shorten }

pub data Growth { added: List<Case>, impossible: PairSet }

pub spec fn Growth.is_sound(self, model: Model) -> Bool {
  (every case in @added { model.is_allowed(case) }) and every first: Value, second: Value {
    if @impossible.holds(first, second) { model.is_impossible([first, second]) }
  }
}

// Each pair is in a case, is impossible, or had a search that gave up.
pub spec fn Growth.is_thorough(
  self,
  model: Model,
  kept: [Case],
  search: Search,
  dead_ends: Int,
) -> Bool {
  every a: Value, b: Value {
    if model.is_pair(a, b) { covers(kept, a, b) or @has_tried(a, b, search, dead_ends) }
  }
}

pub spec fn Growth.has_tried(self, a: Value, b: Value, search: Search, dead_ends: Int) -> Bool {
  covers(@added, a, b)
    or @impossible.holds(a, b)
    or search.gave_up_on([a, b], dead_ends)
    or search.gave_up_on([b, a], dead_ends)
}

pub data TooManyCases {}

// One try at all that's still open. It stops early if the search is down to `reserve` steps.
data Round { dead_ends: Int, reserve: Int }

const quick_dead_ends = 20

// The most cases that are compared with the first one found for a pair.
const max_rivals = 49

// Each pair's search may back out of `dead_ends` dead ends. Fails if that takes over `room` cases.
pub fn grow(model: Model, edit search: Search, kept: [Case], dead_ends: Int, room: Int) -> Growth {
  claim if succeeds { result.is_sound(model) }
  claim if succeeds {
    search.steps_left <= 0 or result.is_thorough(model, kept, search, dead_ends)
  }

  var growth = Growth { added: [], impossible: PairSet(model.value_count()) }
  for combination in model.forbidden {
    if combination is [first, second] { growth.impossible.add(first, second) }
  }

  // A quick round comes first, so that hard pairs can't use up the steps that easy ones need.
  quick = Round { dead_ends: min(dead_ends, quick_dead_ends), reserve: search.steps_left / 2 }
  for done, round in [quick, Round { dead_ends, reserve: 0 }] {
    invariant done < 2
      or search.steps_left <= 0
      or growth.is_thorough(model, kept, search, dead_ends)

    covered = PairSet.of(model.value_count(), kept + copy growth.added)
    growth.rule_out_values(model, edit search, covered, round)
    growth.fill(model, edit search, covered, round, room)
  }

  growth.added = shorten(model, kept, growth.added)
  growth
}

// If no allowed case has some value, that settles all of its pairs in one search.
fn Growth.rule_out_values(
  edit self,
  model: Model,
  edit search: Search,
  covered: PairSet,
  round: Round,
) {
  claim if (old self).is_sound(model) { @is_sound(model) }

  for value in 0..model.value_count() {
    invariant if (old self).is_sound(model) { @is_sound(model) }

    if search.steps_left <= round.reserve { return }
    if covered.has(value, value) or @impossible.has(value, value) { continue }
    if search.complete(model, [value], round.dead_ends, (_, _) => 0) is :impossible {
      for other in 0..model.value_count() { @impossible.add(value, other) }
    }
  }
}

// Searches once for each pair that's neither covered nor known to be impossible.
fn Growth.fill(
  edit self,
  model: Model,
  edit search: Search,
  covered: PairSet,
  round: Round,
  room: Int,
) {
  claim if (old self).is_sound(model) { @is_sound(model) }
  claim (old @added).is_prefix_of(@added)
  claim if succeeds and search.steps_left > round.reserve {
    every a: Value, b: Value {
      if model.is_pair(a, b) {
        covered.holds(a, b) or @has_tried(a, b, search, round.dead_ends)
      }
    }
  }

  var gaps = Gaps(model, covered, @impossible)
  while search.steps_left > round.reserve {
    invariant every a: Value, b: Value {
      if model.is_pair(a, b) {
        gaps.has(a, b) or covered.holds(a, b) or @has_tried(a, b, search, round.dead_ends)
      }
    }

    (first, second) = gaps.most_pressing() else return
    match best_case(model, edit search, gaps, [first, second], round.dead_ends) {
      :found(case) => {
        if @added.size >= room { fail TooManyCases {} }
        gaps.close(case)
        @added.push(case)
      }
      :impossible => @impossible.add(first, second)
      :undecided => {}
    }

    gaps.close([first, second])
  }
}

// Finds several cases that hold an open pair, and returns the one that closes the most gaps.
fn best_case(
  model: Model,
  edit search: Search,
  gaps: Gaps,
  pair: [Value],
  dead_ends: Int,
) -> Answer {
  claim if result is :found(case) { model.is_allowed(case) and holds_all(case, pair) }
  claim if result is :impossible { model.is_impossible(pair) }
  claim if result is :undecided { search.gave_up_on(pair, dead_ends) }
  claim search.follows(old search)

  steps_before = search.steps_left
  answer = search.complete(model, pair, dead_ends, (slots, value) => gaps.score(slots, value))
  :found(case) = answer else return answer

  // Rivals only make the table shorter, so they get a small share of the steps that are left.
  var best = case, most = gaps.count_in(case)
  steps_to_finish = (steps_before - search.steps_left) * (gaps.size() / most)
  for _ in 0..min(max_rivals, search.steps_left / 50 / steps_to_finish) {
    patience = min(dead_ends, quick_dead_ends)
    other = search.complete(model, pair, patience, (slots, value) => gaps.score(slots, value))
    if other is :found(rival) and gaps.count_in(rival) > most {
      (best, most) = (rival, gaps.count_in(rival))
    }
  }

  :found(best)
}
