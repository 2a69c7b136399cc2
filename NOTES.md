# Notes

## Open questions about the spec
None.

## Rules that must always hold
1. I'm never given a case that contains a forbidden combination.
2. Every pair is counted exactly once, as covered, impossible or undecided.
3. At any budget, an edit calls a pair covered just if a case in my table that isn't unsettled holds
   it, so one that can't occur is never called covered. It's called impossible only if no allowed case
   could hold it, and undecided only if the search gave up.
4. A case never changes, and a result stays with the case that I recorded it for.
5. When the definition changes, the cases that are still valid stay in my table, and no case or
   result is ever deleted. A valid case leaves only if I withdraw it.
6. Only a test lead can change a definition, ask for follow-ups or withdraw them.
7. Every case in my table is valid, unless it's marked as unsettled.
8. When I follow `next` to the end of a suite's cases or retired cases, I get each case of one
   revision's list exactly once, or I'm refused.
9. A follow-up differs from its failed case in exactly one value, and holds no forbidden combination.
   Its `follow_up_of` never changes.
10. A value is said to matter, or is ruled out, only on the latest result of a neighbor for that
    parameter.
11. Asking for follow-ups never changes my parameters, forbidden combinations or budget, and asking
    twice in a row adds nothing more.
12. A case is withdrawn only if it's a follow-up of the case that I named, and has no result.
13. Withdrawing never changes my parameters, forbidden combinations or budget, and a second request in
    a row changes nothing more.
14. A pair of my definition that's in a failed case of my table, and in no passed case of my table, is
    always listed as seen only in failures.
15. Only an admin can remove an admin, and one always remains.
16. No verdict rests on a case that has a different value from the failed case for a second parameter,
    even a removed one.
17. Having many revisions never by itself makes an edit, a request for follow-ups or a withdrawal fail.

## Other rules
- A case that was run stays when a parameter is added. It has no value for the new parameter, since
  filling one in would credit its result to a case that nobody ran.
- An unsettled case counts in `cases`, `results`, `changes`, the pairs seen only in failures and the
  limit of 10,000 cases.
- Every result is kept, but a case counts by its latest one. So a pair is no longer seen only in
  failures once its failed case passes a rerun.
- Covered doesn't mean run. A case needs no result to cover its pairs.
- Every valid case that was ever run comes back, even if it holds no missing pair, and counts toward
  the limit of 10,000.
- Everyone with an account sees every suite.
- A case that hasn't been run never changes either, since a tester may be running it. If it lacks a
  new parameter, it's retired, and new cases get new ids.
- A case is retired for the first of these that applies: `withdrawn`, `value_removed`, `forbidden`,
  `incomplete` (it lacks a parameter, and has no result or no pair left) or `impossible` (any values for
  the parameters that it lacks would be forbidden). It keeps that reason for as long as it's retired.
- A case keeps its value for a parameter that's been removed, and stays in the table.
- A retired case still takes results. If it has one, it comes back at the next revision that it's
  valid or unsettled for, and counts as `restored`. One that was never run doesn't come back.
- A revision's reply lists the pairs seen only in failures by the table that it leaves, and by the
  results as of when its planning began.
- Names are compared exactly, so a rename is a removal and an addition. Their order doesn't matter.
- A forbidden combination that names an unknown parameter or value gets 400.
- A definition that allows no case is accepted, with an empty table.
- An edit of an older revision gets 409 `stale_revision`. An edit gets 409 `try_again` if a case gets
  its first result while the edit is being planned, and that case is retired, or would have been for
  having no result.
- A request for follow-ups is refused in the same two ways. It gets 409 `stale_revision` if another
  edit or request for follow-ups is saved while it's being planned, and can then just be sent again.
- Follow-ups' values are chosen by the results as of when planning began. If the failed case passes a
  rerun before they're saved, the request gets 409 `not_failed`.
- Follow-ups come before any other cases that the same revision adds. Those are only for the pairs that
  are still missing, and their `follow_up_of` is null.
- A follow-up that's retired before it's run doesn't come back, so asking again makes a new one.
- When no verdict is `missing`, a request for follow-ups counts every case in the table as `kept`.
- A withdrawal is refused as an edit is, and can then be sent again: 409 `stale_revision` if another
  revision is saved while it's being planned, and 409 `try_again` if a retired case, or one that it would
  withdraw, gets its first result meanwhile.
- A withdrawal that retires something also does all else that an unchanged edit does. It brings back
  retired cases that have been run, tries the undecided pairs again, and can get 422 `too_many_cases`.
- A follow-up is withdrawn even if it's a pair's only case. That pair is then missing like any other,
  and its ordinary new case may have the same values.
- Withdrawing a case's follow-ups leaves their own follow-ups in the table.
- A `next` works only on its own list. Another suite's, case's or route's gets 400, even if it's also
  stale. `limit` and the pairs' `status` may change from page to page.
- The limit of 10,000 cases applies before the new ones are shortened. Past it, a definition gets 422
  `too_many_cases`.
- A note has at most 4,000 bytes. There are no quotas, since only the bank's staff have accounts.
- Suites can't be renamed or deleted.
- An admin can do all that a lead can. Nobody can give a role above their own. Whoever adds a person
  chooses their first password, and so could sign in as them until they change it.
- A result keeps its tester's name after their account is removed.
