// Works out the table for a definition: which earlier cases stay, what's added, and each pair's
// status.
import ./grow { TooManyCases, grow }
import ./ledger { Entry, list_pairs }
import ./model { Case, Model }
import ./search { Search }

// A case from before, with only its values for the parameters that the model has.
pub data Earlier { values: Case, was_run: Bool }

// Why an earlier case can't be in the table.
pub type Unfit =
  | forbidden   // It holds a forbidden combination.
  | impossible  // It lacks some parameters, and any values for them would be forbidden.
  | incomplete  // It lacks some parameters, and has no result or no pair to keep it for.

pub data Limits {
  dead_ends: Int,  // for each search
  cases: Int = 10_000,
  steps: Int = 4_000_000_000,  // for all of the searches for new cases
}

// `unfit` has an item for each earlier case, which is none if that stays.
pub data Plan { unfit: List<Unfit?>, added: List<Case>, pairs: List<Entry> }

pub fn make_plan(model: Model, earlier: [Earlier], limits: Limits) -> Plan {
  var judge = Search(model, limits.steps / 4), unfit = List<Unfit?>(), kept = List<Case>()
  for case in earlier {
    reason = unfitness(model, edit judge, case, limits.dead_ends)
    if reason is none { kept.push(case.values) }
    unfit.push(reason)
  }

  if kept.size > limits.cases { fail TooManyCases {} }
  var search = Search(model, limits.steps)
  growth = grow(model, edit search, kept, limits.dead_ends, limits.cases - kept.size)
  pairs = list_pairs(model, kept + growth.added, growth.impossible)
  Plan { unfit, added: growth.added, pairs }
}

fn unfitness(model: Model, edit search: Search, case: Earlier, dead_ends: Int) -> Unfit? {
  if model.allows(case.values) { return none }
  if model.forbids(case.values) { return :forbidden }
  if not case.was_run or case.values.size < 2 { return :incomplete }

  // If the search gives up, the case stays, since only a proof that it's invalid may cost a run.
  match search.complete(model, case.values, dead_ends, (_, _) => 0) {
    :impossible => :impossible
    :found(_) | :undecided => none
  }
}
