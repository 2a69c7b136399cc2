// Plans a suite's next revision. That can take seconds, so it works from a snapshot, and saves
// nothing: saving.stet does that.
part proofs/proposals

import error
import ./basis { Basis, Candidate }
import ./definition { Definition, Numbered }
import ./meaning {
  Label, accounts_for_pairs, allows, can_complete, holds_pair, is_variation, loses_value, named,
  objection, pair_of, width,
}
import ./pairwise/grow { TooManyCases }
import ./pairwise/ledger { Entry, times_listed }
import ./pairwise/model { Case, Value, covers }
import ./pairwise/pair_set { PairSet }
import ./pairwise/plan {
  Earlier, Limits, Plan, Standing, Unfit, is_excused, is_right_standing, make_plan,
}
import ./pairwise/search { Search }
import ./pairwise/variations { changed_parameter, choose_follow_ups, numbers_differ_only_at }
import ./seen_pairs { passed_pairs }
import ./state { CaseKey, Reason, State, StoredCase }

// What a revision is for. The last two plan the suite's own definition again.
pub type Kind =
  | new_definition
  | follow_ups(Failure)
  | withdrawal(Text)  // the id of the false alarm, whose follow-ups are to be withdrawn

// A case that's to get follow-ups, and the pairs that have passed.
pub data Failure { id: Text, passed: PairSet }

pub spec fn Kind.false_alarm(self) -> Text? {
  if self is :withdrawal(case_id) { case_id } else { none }
}

fn Kind.withdraws(self, candidate: Candidate) -> Bool {
  self is :withdrawal(false_alarm)
    and candidate.stored.follow_up_of == false_alarm
    and not candidate.was_run
}

// Its claims are the planner's, in the definition's own names.
pub type Proposal {
  pub readonly kind: Kind,
  pub readonly basis: Basis,
  pub readonly numbered: Numbered,
  pub readonly reasons: Map<Text, Reason>,  // for the candidates that can't be in the table, by id
  pub readonly unsettled: Set<Text>,  // the ids of those that stay because their search gave up
  pub readonly added: List<StoredCase>,
  pub readonly pairs: List<Entry>,
  judge: ProofOnly<Search>,
  search: ProofOnly<Search>,
}
  claim every case in @added { is_fit_to_add(@kind, @basis, @numbered.definition, case) }
  claim every case_id, candidate in @basis.candidates {
    stays_or_leaves_rightly(
      @numbered,
      @basis.labels_of(candidate),
      candidate.was_run,
      @kind.withdraws(candidate),
      @reasons.get(case_id),
      @unsettled.has(case_id),
      @judge,
    )
  }
  claim every case_id in @unsettled { @basis.candidates.has(case_id) }
  claim accounts_for_pairs(@numbered.definition, @pairs)
  claim every entry in @pairs {
    pair = pair_of(@numbered.definition, entry)
    (entry.status is :covered)
      == (adds_pair(@numbered.definition, @added, pair)
        or keeps_pair(@basis, @reasons, @unsettled, pair))
  }
  // A pair is undecided only if its search used the lead's budget, or the revision's steps ran out.
  claim every entry in @pairs {
    entry.status is not :undecided or is_excused(entry, @search, @numbered.definition.search_budget)
  }
  claim @search.steps_given == due_search_steps and @judge.steps_given == due_judging_steps

// A search that ran out of steps is excused, so the claims also say how many each was given. These
// repeat the planner's `Limits` on purpose, so that cutting those by mistake fails the proof.
const due_search_steps = 4_000_000_000
const due_judging_steps = 1_000_000_000

// A case that isn't withdrawn leaves for the first reason that applies, unless its search gave up.
// Then it's unsettled, and stays.
spec fn stays_or_leaves_rightly(
  numbered: Numbered,
  case: [Label],
  was_run: Bool,
  is_withdrawn: Bool,
  reason: Reason?,
  is_unsettled: Bool,
  judge: Search,
) -> Bool {
  if is_withdrawn { return reason is some(:withdrawn) and not is_unsettled }
  due = objection(numbered.definition, case, was_run)
  if not is_unsettled { return reason == due }
  reason is none and due is none | some(:impossible) and any values: Case {
    numbered.stands_for(values, case)
      and judge.gave_up_on(values, numbered.definition.search_budget)
  }
}

// A new case is allowed, and is numbered by the new revision. If it's a follow-up, it's of the case
// that follow-ups were asked for.
spec fn is_fit_to_add(kind: Kind, basis: Basis, definition: Definition, case: StoredCase) -> Bool {
  case.revision == basis.revision + 1
    and allows(definition, named(definition.parameters, case.values))
    and if case.follow_up_of is some(failed_id) {
      kind is :follow_ups(failure)
        and failure.id == failed_id
        and is_follow_up(basis, definition, failed_id, case.values)
    }
}

spec fn is_follow_up(basis: Basis, definition: Definition, failed_id: Text, case: [Value]) -> Bool {
  failed = basis.candidates.get(failed_id) else return false
  is_variation(definition.parameters, basis.labels_of(failed), named(definition.parameters, case))
}

pub spec fn adds_pair(definition: Definition, added: [StoredCase], pair: [Label]) -> Bool {
  any case in added { holds_pair(named(definition.parameters, case.values), pair) }
}

pub spec fn keeps_pair(
  basis: Basis,
  reasons: Map<Text, Reason>,
  unsettled: Set<Text>,
  pair: [Label],
) -> Bool {
  any case_id, candidate in basis.candidates {
    not reasons.has(case_id)
      and not unsettled.has(case_id)
      and holds_pair(basis.labels_of(candidate), pair)
  }
}

// The number that the new revision will have.
pub fn Proposal.revision(self) -> Int { @basis.revision + 1 }

// An earlier case is in the new table, whether it stays or comes back.
pub spec fn Proposal.keeps(self, case_id: Text) -> Bool {
  @basis.candidates.has(case_id) and not @reasons.has(case_id)
}

pub fn Proposal.kept_ids(self) -> Set<Text> {
  claim every case_id: Text { result.has(case_id) == @keeps(case_id) }

  Set.of(@basis.candidates.keys().filter(case_id => not @reasons.has(case_id)))
}

pub fn propose_first(definition: Definition) -> Proposal {
  propose(:new_definition, Basis {}, Numbered(definition))
}

pub fn propose_next(state: State, suite_id: Str, numbered: Numbered) -> Proposal {
  claim if succeeds { result.kind is :new_definition }

  propose(:new_definition, Basis.read(state, suite_id), numbered)
}

// Plans the suite's own definition again, with follow-ups for a whole case of its table.
pub fn propose_follow_ups(state: State, key: CaseKey) -> Proposal {
  claim if succeeds {
    identical(
      state.definitions.row((key.0, result.basis.revision)),
      some(result.numbered.definition),
    )
  }

  claim if succeeds { result.kind is :follow_ups(failure) and failure.id == key.1 }

  basis = Basis.read(state, key.0)
  numbered = Numbered(state.definition(key.0, basis.revision))
  failure = Failure { id: key.1, passed: passed_pairs(state, key.0, numbered) }
  propose(:follow_ups(failure), basis, numbered)
}

// Plans the suite's own definition again, without a case's follow-ups that have no result. A pair
// that only they held is then missing like any other, and gets an ordinary case.
pub fn propose_withdrawal(state: State, key: CaseKey) -> Proposal {
  claim if succeeds {
    identical(
      state.definitions.row((key.0, result.basis.revision)),
      some(result.numbered.definition),
    )
  }

  claim if succeeds { result.kind.false_alarm() == key.1 }

  basis = Basis.read(state, key.0)
  numbered = Numbered(state.definition(key.0, basis.revision))
  propose(:withdrawal(key.1), basis, numbered)
}

fn propose(take kind: Kind, take basis: Basis, numbered: Numbered) -> Proposal {
  claim if succeeds { identical(result.numbered.definition, numbered.definition) }
  claim if succeeds { result.basis.revision == (old basis).revision }
  claim if succeeds { identical(result.kind, old kind) }

  Sifted { earlier, dropped } = sift(kind, basis, numbered)
  follow_ups = follow_ups_for(kind, basis, numbered, earlier)
  limits = Limits { dead_ends: numbered.definition.search_budget }
  plan = make_plan(numbered.model, earlier.values(), limits, follow_ups) catch TooManyCases(_) {
    fail error.new(422, "the table would need over {limits.cases} cases", code: "too_many_cases")
  }

  Plan { added: new_values, pairs, judge, search, standings } = take plan
  added = as_stored(kind, basis.revision + 1, new_values, follow_ups.size)
  reasons = with_unfit(dropped, earlier, standings)
  unsettled = unsettled_ids(earlier, standings)

  proof standings_carry_over(kind, basis, numbered, earlier, standings, reasons, unsettled, judge)

  // A pair is impossible for the planner just if no case that the definition allows holds it.
  proof pairs_carry_over(numbered, pairs)
  prove every entry in pairs {
    pair = pair_of(numbered.definition, entry)
    (entry.status is :covered)
      == (adds_pair(numbered.definition, added, pair)
        or keeps_pair(basis, reasons, unsettled, pair))
  } by {
    added_pair_carries_over(numbered, new_values, added, entry)
    kept_pair_carries_over(kind, basis, numbered, earlier, standings, reasons, unsettled, entry)
  }

  Proposal { kind, basis, numbered, reasons, unsettled, added, pairs, judge, search }
}

// The planner puts the follow-ups first among the cases that it adds.
fn as_stored(kind: Kind, revision: Int, added: [Case], follow_up_count: Size) -> List<StoredCase> {
  List.filled_by(added.size, index => {
    follow_up_of: Text? = if kind is :follow_ups(failure) and index < follow_up_count {
      failure.id
    } else {
      none
    }

    StoredCase { revision, values: added[index], follow_up_of }
  })
}

fn follow_ups_for(
  kind: Kind,
  basis: Basis,
  numbered: Numbered,
  earlier: Map<Text, Earlier>,
) -> List<Case> {
  proved require are_renumbered(kind, basis, numbered, earlier)
  claim every case in result {
    numbered.model.is_allowed(case)
      and kind is :follow_ups(failure)
      and is_follow_up(basis, numbered.definition, failure.id, case)
  }

  :follow_ups(Failure { id, passed }) = kind else return []
  neighbors = neighbors_among(earlier, basis, numbered, id)
  follow_ups = choose_follow_ups(numbered.model, earlier[id].values, neighbors, passed)
  proof follow_ups_carry_over(kind, basis, numbered, earlier, id, follow_ups)
  follow_ups
}

// The candidates by id. `earlier` has those that the planner has to judge, in its numbers, and
// `dropped` says why each of the others can't be in the table.
data Sifted { earlier: Map<Text, Earlier>, dropped: Map<Text, Reason> }

fn sift(kind: Kind, basis: Basis, numbered: Numbered) -> Sifted {
  claim are_renumbered(kind, basis, numbered, result.earlier)
  claim are_dropped(kind, basis, result.earlier, result.dropped)
  claim every id, _ in result.earlier { not result.dropped.has(id) }

  var earlier = Map<Text, Earlier>(), dropped = Map<Text, Reason>()
  for case_id, candidate in basis.candidates {
    invariant every id, _ in earlier {
      basis.candidates.has(id) and not _rest.has(id) and not dropped.has(id)
    }

    invariant every id, _ in dropped { not _rest.has(id) }
    invariant every id, done in basis.candidates {
      _rest.has(id) or is_passed_on(kind, basis, numbered, done, earlier.get(id))
    }

    invariant every id, done in basis.candidates {
      _rest.has(id) or earlier.has(id) or dropped.get(id) == reason_to_drop(kind, done)
    }

    if kind.withdraws(candidate) {
      dropped[case_id] = :withdrawn
      continue
    }

    choices = basis.case_values(candidate)
    if numbered.has_lost_value(choices) {
      dropped[case_id] = :value_removed
    } else {
      earlier[case_id] = Earlier {
        values: numbered.known_values(choices),
        was_run: candidate.was_run,
      }
    }
  }

  Sifted { earlier, dropped }
}

// Returns those of the earlier cases that are the failed one's neighbors.
fn neighbors_among(
  earlier: Map<Text, Earlier>,
  basis: Basis,
  numbered: Numbered,
  failed_id: Str,
) -> List<Case> {
  failed = earlier[failed_id].values
  failed_choices = basis.case_values(basis.candidates[failed_id])
  var neighbors = List<Case>()
  for case_id, case in earlier {
    if changed_parameter(failed, case.values) is none { continue }
    choices = basis.case_values(basis.candidates[case_id])
    if not numbered.differ_in_removed(failed_choices, choices) { neighbors.push(case.values) }
  }

  neighbors
}

// Adds the reason for each case that the planner found unfit. `standings` has its answer for each
// of `earlier`, in order.
fn with_unfit(
  take dropped: Map<Text, Reason>,
  earlier: Map<Text, Earlier>,
  standings: [Standing],
) -> Map<Text, Reason> {
  proved require every id, _ in earlier { not dropped.has(id) }
  claim are_reasons(earlier, standings, result)
  claim every id: Text { earlier.has(id) or result.get(id) == (old dropped).get(id) }

  var reasons = dropped
  for index, case_id in earlier.keys() {
    invariant index <= standings.size and every at, entry in earlier.entry_list() {
      if at < index {
        is_same_reason(standings[at], reasons.get(entry.key))
      } else {
        not reasons.has(entry.key)
      }
    }

    if standings[index] is :unfit(why) { reasons[case_id] = reason_for(why) }
  }

  reasons
}

fn unsettled_ids(earlier: Map<Text, Earlier>, standings: [Standing]) -> Set<Text> {
  claim are_unsettled(earlier, standings, result)

  var ids = Set<Text>()
  for index, case_id in earlier.keys() {
    invariant every id in ids { earlier.has(id) }
    invariant index <= standings.size and every at, entry in earlier.entry_list() {
      ids.has(entry.key) == (at < index and standings[at] is :unsettled)
    }

    if standings[index] is :unsettled { ids.add(case_id) }
  }

  ids
}

table reason_for(unfit: Unfit) -> Reason {
  :forbidden  => :forbidden
  :impossible => :impossible
  :incomplete => :incomplete
}
