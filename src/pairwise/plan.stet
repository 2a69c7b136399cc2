// Works out the table for a definition: which earlier cases stay, what's added, and each pair's
// status.
import ./grow { TooManyCases, grow }
import ./ledger { Entry, list_pairs, times_listed }
import ./model { Case, Model, Value, covers }
import ./search { Search }

// A case from before, with only its values for the parameters that the model has.
pub data Earlier { values: Case, was_run: Bool }

// Why an earlier case can't be in the table.
pub type Unfit =
  | forbidden   // It holds a forbidden combination.
  | impossible  // It lacks some parameters, and any values for them would be forbidden.
  | incomplete  // It lacks some parameters, and has no result or no pair to keep it for.

// What the planner makes of an earlier case. An unsettled one stays in the table, but covers no
// pair, since it may be impossible.
pub type Standing =
  | valid
  | unsettled  // It lacks some parameters, and the search for values for them gave up.
  | unfit(Unfit)

pub data Limits {
  dead_ends: Int,  // for each search
  cases: Int = 10_000,
  steps: Int = 4_000_000_000,  // for all of the searches for new cases, and some seconds of work
}

// Judging the earlier cases has steps of its own, so that hard ones can't use up those for new
// cases. It gets only a quarter as many, since running out just leaves a case unsettled.
fn Limits.judging_steps(self) -> Int { @steps / 4 }

pub data Plan {
  standings: List<Standing>,  // for each earlier case
  added: List<Case>,
  pairs: List<Entry>,
  judge: ProofOnly<Search>,   // the search that tried to complete earlier cases, as it ended
  search: ProofOnly<Search>,  // the one for new cases
}

// An added case holds the pair, or an earlier one that's known to be valid.
pub spec fn Plan.covers_pair(self, earlier: [Earlier], first: Value, second: Value) -> Bool {
  covers(@added, first, second) or keeps_pair(earlier, @standings, first, second)
}

spec fn keeps_pair(earlier: [Earlier], standings: [Standing], first: Value, second: Value) -> Bool {
  any index in 0..min(earlier.size, standings.size) {
    standings[index] is :valid
      and earlier[index].values.has(first)
      and earlier[index].values.has(second)
  }
}

pub spec fn is_excused(entry: Entry, search: Search, dead_ends: Int) -> Bool {
  search.steps_left <= 0
    or search.gave_up_on([entry.first, entry.second], dead_ends)
    or search.gave_up_on([entry.second, entry.first], dead_ends)
}

// The first reason that applies, or none if the case is valid.
pub spec fn objection(model: Model, case: Earlier) -> Unfit? {
  if model.is_forbidden(case.values) { return :forbidden }
  if model.is_whole(case.values) { return none }
  if not case.was_run or case.values.size < 2 { return :incomplete }
  if model.is_impossible(case.values) { :impossible } else { none }
}

// A standing is right, or else says that the search gave up.
pub spec fn is_right_standing(
  model: Model,
  case: Earlier,
  standing: Standing,
  judge: Search,
  dead_ends: Int,
) -> Bool {
  due = objection(model, case)
  match standing {
    :valid => due is none
    :unfit(why) => due == why
    :unsettled => due is none | some(:impossible) and judge.gave_up_on(case.values, dead_ends)
  }
}

// `wanted` are new cases to add before any others, whatever pairs they hold.
pub fn make_plan(model: Model, earlier: [Earlier], limits: Limits, wanted: [Case] = []) -> Plan {
  proved require every case in wanted { model.is_allowed(case) }
  claim if succeeds { wanted.is_prefix_of(result.added) }

  // No new case contains a forbidden combination.
  claim if succeeds {
    every case in result.added { model.is_allowed(case) }
  }

  // Every pair is counted exactly once, and nothing else is.
  claim if succeeds {
    every a: Value, b: Value {
      times_listed(result.pairs, a, b) == if model.is_pair(a, b) { 1 } else { 0 }
    }
  }

  // A pair is covered just if a settled case holds it, and impossible only if no allowed one could.
  claim if succeeds {
    every entry in result.pairs {
      (entry.status is :covered) == result.covers_pair(earlier, entry.first, entry.second)
        and model.is_pair(entry.first, entry.second)
        and (entry.status is not :impossible or model.is_impossible([entry.first, entry.second]))
    }
  }

  // Whatever the limits, a pair that can't occur isn't called covered.
  claim if succeeds {
    every entry in result.pairs {
      entry.status is not :covered or not model.is_impossible([entry.first, entry.second])
    }
  }

  // A pair is undecided only if a search for it gave up, or all of the steps were used.
  claim if succeeds {
    result.search.steps_given == limits.steps and every entry in result.pairs {
      if entry.status is :undecided { is_excused(entry, result.search, limits.dead_ends) }
    }
  }

  // Each earlier case stays, or leaves for the right reason.
  claim if succeeds {
    result.standings.size == earlier.size
      and result.judge.steps_given == limits.judging_steps()
      and every index, case in earlier {
        is_right_standing(model, case, result.standings[index], result.judge, limits.dead_ends)
      }
  }

  // Whatever the limits, no result that's still of use is thrown away, and nothing forbidden stays.
  claim if succeeds {
    every index, case in earlier {
      is_valid = model.is_allowed(case.values)
        or (case.was_run and case.values.size >= 2 and not model.is_impossible(case.values))
      if result.standings[index] is not :unfit(_) {
        not model.is_forbidden(case.values) and (case.was_run or is_valid)
      } else {
        not is_valid
      }
    }
  }

  var judge = Search(model, limits.judging_steps())
  var standings = List<Standing>()
  var valid = List<Case>()
  for done, case in earlier {
    invariant standings.size == done and every index, standing in standings {
      is_right_standing(model, earlier[index], standing, judge, limits.dead_ends)
    }

    invariant every a: Value, b: Value {
      covers(valid, a, b) == keeps_pair(earlier, standings, a, b)
    }

    standing = standing_of(model, edit judge, case, limits.dead_ends)
    if standing is :valid { valid.push(case.values) }
    standings.push(standing)
  }

  room = limits.cases - standings.count(standing => standing is not :unfit(_)) - wanted.size
  if room < 0 { fail TooManyCases {} }
  var search = Search(model, limits.steps)
  growth = grow(model, edit search, valid + wanted, limits.dead_ends, room)
  added = wanted + growth.added
  pairs = list_pairs(model, valid + added, growth.impossible)
  Plan { standings, added, pairs, judge: proof_only(judge), search: proof_only(search) }
}

fn standing_of(model: Model, edit search: Search, case: Earlier, dead_ends: Int) -> Standing {
  claim is_right_standing(model, case, result, search, dead_ends) and search.follows(old search)

  if model.allows(case.values) { return :valid }
  if model.forbids(case.values) { return :unfit(:forbidden) }
  if not case.was_run or case.values.size < 2 { return :unfit(:incomplete) }

  // If the search gives up, the case stays, since only a proof that it's invalid may cost a run.
  match search.complete(model, case.values, dead_ends, (_, _) => 0) {
    :found(_) => :valid
    :undecided => :unsettled
    :impossible => :unfit(:impossible)
  }
}
