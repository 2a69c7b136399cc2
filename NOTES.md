# Notes

## Open questions about the spec
None.

## Rules that must always hold
1. I'm never given a case that contains a forbidden combination.
2. At any budget, every pair is counted exactly once. It's covered just if a case in my table that isn't
   unsettled holds it, so one that can't occur is never called covered. It's impossible only if no
   allowed case could hold it, and undecided only if the search gave up.
3. A case never changes, and nor does its `follow_up_of`. A result stays with the case that I recorded it
   for, and no case or result is ever deleted.
4. Every case in my table is valid, unless it's marked as unsettled. A valid case stays there when the
   definition changes, and leaves only if I withdraw it.
5. A pair of my definition that's in a failed case of my table, and in no passed case of my table, is
   always listed as seen only in failures.
6. A follow-up differs from its failed case in exactly one value.
7. A value is said to matter, or is ruled out, only on the latest result of a neighbor for that
   parameter. So no verdict rests on a case that has a different value from the failed case for a second
   parameter, even a removed one.
8. A case is withdrawn only if it's a follow-up of the case that I named, and has no result.
9. Asking for follow-ups or withdrawing them never changes my parameters, forbidden combinations or
   budget, and the same request twice in a row changes nothing more.
10. Only a test lead can change a definition, ask for follow-ups or withdraw them.
11. Only an admin can remove an admin, and one always remains.
12. When I follow `next` to the end of a suite's cases or retired cases, I get each case of one
    revision's list exactly once, or I'm refused.
13. Having many revisions never by itself makes an edit, a request for follow-ups or a withdrawal fail.

## Other rules
- Names are compared exactly, so a rename is a removal and an addition. A new order keeps every case.
- A forbidden combination that names an unknown parameter or value gets 400.
- A definition that allows no case is accepted, with an empty table.
- A retired case keeps its reason for as long as it's retired. A new case gets a new id, even if it has a
  retired one's values.
- An edit, a request for follow-ups or a withdrawal gets 409 `stale_revision` if another revision is saved
  while it's being planned, as does an edit of any revision but the latest. It gets 409 `try_again` if a
  case gets its first result meanwhile, and that case is retired, or would have been for having no result.
- Follow-ups' values, and a reply's pairs seen only in failures, go by the results as of when planning
  began. If the failed case passes a rerun before its follow-ups are saved, the request gets 409
  `not_failed`.
- Follow-ups come before any other cases that the same revision adds. Those are only for the pairs that
  are still missing, and their `follow_up_of` is null.
- Withdrawing a case's follow-ups leaves their own follow-ups in the table.
- Another list's `next` gets 400 even if it's also stale. `limit` and the pairs' `status` may change from
  page to page.
- Suites can't be renamed or deleted. There are no quotas, since only the bank's staff have accounts.
- Nobody can give a role above their own. Whoever adds a person chooses their first password, and so
  could sign in as them until they change it.
- A result keeps its tester's name after their account is removed.
