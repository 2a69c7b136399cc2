// Proofs that what the planner says of numbers is true of the names that they stand for.
part of proposals

spec fn is_renumbered(numbered: Numbered, case: [Label], was_run: Bool, earlier: Earlier?) -> Bool {
  parameters = numbered.definition.parameters
  found = earlier else return loses_value(parameters, case)
  not loses_value(parameters, case)
    and found.was_run == was_run
    and numbered.stands_for(found.values, case)
    and found.values.size == width(parameters, case)
    and (found.values.size == parameters.size) == numbered.model.is_whole(found.values)
}

// The planner isn't given a case that's withdrawn.
spec fn is_passed_on(
  kind: Kind,
  basis: Basis,
  numbered: Numbered,
  candidate: Candidate,
  earlier: Earlier?,
) -> Bool {
  if kind.withdraws(candidate) { return earlier is none }
  is_renumbered(numbered, basis.labels_of(candidate), candidate.was_run, earlier)
}

spec fn are_renumbered(
  kind: Kind,
  basis: Basis,
  numbered: Numbered,
  earlier: Map<Text, Earlier>,
) -> Bool {
  (every case_id, _ in earlier { basis.candidates.has(case_id) })
    and every case_id, candidate in basis.candidates {
      is_passed_on(kind, basis, numbered, candidate, earlier.get(case_id))
    }
}

spec fn is_same_reason(standing: Standing, reason: Reason?) -> Bool {
  (standing, reason) is (:valid | :unsettled, none)
    | (:unfit(:forbidden), some(:forbidden))
    | (:unfit(:impossible), some(:impossible))
    | (:unfit(:incomplete), some(:incomplete))
}

// The reason for a candidate that the planner wasn't given.
spec fn reason_to_drop(kind: Kind, candidate: Candidate) -> Reason {
  if kind.withdraws(candidate) { :withdrawn } else { :value_removed }
}

spec fn are_dropped(
  kind: Kind,
  basis: Basis,
  earlier: Map<Text, Earlier>,
  reasons: Map<Text, Reason>,
) -> Bool {
  every case_id, candidate in basis.candidates {
    earlier.has(case_id) or reasons.get(case_id) == reason_to_drop(kind, candidate)
  }
}

spec fn are_reasons(
  earlier: Map<Text, Earlier>,
  standings: [Standing],
  reasons: Map<Text, Reason>,
) -> Bool {
  earlier.size <= standings.size and every at, entry in earlier.entry_list() {
    is_same_reason(standings[at], reasons.get(entry.key))
  }
}

spec fn are_unsettled(earlier: Map<Text, Earlier>, standings: [Standing], ids: Set<Text>) -> Bool {
  earlier.size <= standings.size
    and (every id in ids { earlier.has(id) })
    and every at, entry in earlier.entry_list() {
      ids.has(entry.key) == (standings[at] is :unsettled)
    }
}

proof fn standing_carries_over(
  numbered: Numbered,
  case: [Label],
  earlier: Earlier,
  standing: Standing,
  reason: Reason?,
  judge: Search,
) {
  require is_renumbered(numbered, case, earlier.was_run, earlier), is_same_reason(standing, reason)
  require is_right_standing(
    numbered.model, earlier, standing, judge, numbered.definition.search_budget,
  )
  claim stays_or_leaves_rightly(
    numbered,
    case,
    earlier.was_run,
    false,
    reason,
    standing is :unsettled,
    judge,
  )

  numbered.forbids_alike(earlier.values, case)
  numbered.completes_alike(earlier.values, case)
}

proof fn standings_carry_over(
  kind: Kind,
  basis: Basis,
  numbered: Numbered,
  earlier: Map<Text, Earlier>,
  standings: [Standing],
  reasons: Map<Text, Reason>,
  unsettled: Set<Text>,
  judge: Search,
) {
  require are_reasons(earlier, standings, reasons), are_unsettled(earlier, standings, unsettled)
  require are_renumbered(kind, basis, numbered, earlier), are_dropped(kind, basis, earlier, reasons)
  require every at, entry in earlier.entry_list() {
    is_right_standing(
      numbered.model,
      entry.value,
      standings[at],
      judge,
      numbered.definition.search_budget,
    )
  }

  claim every case_id, candidate in basis.candidates {
    stays_or_leaves_rightly(
      numbered,
      basis.labels_of(candidate),
      candidate.was_run,
      kind.withdraws(candidate),
      reasons.get(case_id),
      unsettled.has(case_id),
      judge,
    )
  } by {
    if earlier.entry_list().find_where(entry => entry.key == case_id) is some(at) {
      standing_carries_over(
        numbered,
        basis.labels_of(candidate),
        earlier.entry_list()[at].value,
        standings[at],
        reasons.get(case_id),
        judge,
      )
    }
  }
}

proof fn pairs_carry_over(numbered: Numbered, entries: [Entry]) {
  require every a: Value, b: Value {
    times_listed(entries, a, b) == if numbered.model.is_pair(a, b) { 1 } else { 0 }
  }

  require every entry in entries {
    numbered.model.is_pair(entry.first, entry.second)
      and if numbered.model.is_impossible([entry.first, entry.second]) {
        entry.status is not :covered
      } else {
        entry.status is not :impossible
      }
  }

  claim accounts_for_pairs(numbered.definition, entries)

  prove every entry in entries {
    numbered.model.is_impossible([entry.first, entry.second])
      == not can_complete(numbered.definition, pair_of(numbered.definition, entry))
  } by {
    numbered.names_stand([entry.first, entry.second])
    numbered.completes_alike([entry.first, entry.second], pair_of(numbered.definition, entry))
  }
}

proof fn holds_alike(numbered: Numbered, values: [Value], case: [Label], entry: Entry) {
  require numbered.stands_for(values, case), numbered.model.is_pair(entry.first, entry.second)
  claim holds_pair(case, pair_of(numbered.definition, entry))
    == (values.has(entry.first) and values.has(entry.second))
}

proof fn added_pair_carries_over(
  numbered: Numbered,
  new_values: [Case],
  added: [StoredCase],
  entry: Entry,
) {
  require numbered.model.is_pair(entry.first, entry.second),
    every case in new_values { numbered.model.is_allowed(case) }
  require added.size == new_values.size
    and every index, case in added { case.values == new_values[index] }
  claim adds_pair(numbered.definition, added, pair_of(numbered.definition, entry))
    == covers(new_values, entry.first, entry.second)

  prove every case in new_values {
    holds_pair(named(numbered.definition.parameters, case), pair_of(numbered.definition, entry))
      == (case.has(entry.first) and case.has(entry.second))
  }
}

proof fn kept_pair_carries_over(
  kind: Kind,
  basis: Basis,
  numbered: Numbered,
  earlier: Map<Text, Earlier>,
  standings: [Standing],
  reasons: Map<Text, Reason>,
  unsettled: Set<Text>,
  entry: Entry,
) {
  require are_reasons(earlier, standings, reasons), are_unsettled(earlier, standings, unsettled)
  require are_renumbered(kind, basis, numbered, earlier), are_dropped(kind, basis, earlier, reasons)
  require numbered.model.is_pair(entry.first, entry.second)
  claim keeps_pair(basis, reasons, unsettled, pair_of(numbered.definition, entry))
    == any at, kept in earlier.entry_list() {
      standings[at] is :valid
        and kept.value.values.has(entry.first)
        and kept.value.values.has(entry.second)
    }

  prove every case_id, kept in earlier {
    basis.candidates.get(case_id) is some(candidate)
      and holds_pair(basis.labels_of(candidate), pair_of(numbered.definition, entry))
        == (kept.values.has(entry.first) and kept.values.has(entry.second))
  } by {
    if basis.candidates.get(case_id) is some(candidate) {
      holds_alike(numbered, kept.values, basis.labels_of(candidate), entry)
    }
  }
}

proof fn follow_ups_carry_over(
  kind: Kind,
  basis: Basis,
  numbered: Numbered,
  earlier: Map<Text, Earlier>,
  failed_id: Text,
  follow_ups: [Case],
) {
  require are_renumbered(kind, basis, numbered, earlier)
  require earlier.get(failed_id) is some(failed) and every case in follow_ups {
    numbered.model.is_allowed(case) and any changed in 0..failed.values.size {
      numbers_differ_only_at(failed.values, case, changed)
    }
  }

  claim every case in follow_ups { is_follow_up(basis, numbered.definition, failed_id, case) } by {
    numbered.variations_alike(
      earlier[failed_id].values,
      basis.labels_of(basis.candidates[failed_id]),
      case,
      named(numbered.definition.parameters, case),
    )
  }
}
