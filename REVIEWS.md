# Reviews

## 2027-01-07, of bf11552

**No bug found.** I read the code, and tried these on the built server:
- About 4,300 random histories of edits, results, follow-ups and withdrawals, against a brute-force
  model of my own. They had odd names, budgets of 0, 1 and 10,000, unsettled cases, paging, and kills
  and restarts. Every reply matched.
- Odd input: misspelt, repeated and null fields, broken Unicode, names and notes at their limits, a bad
  `from` or `limit`, and a case under another suite's path.
- Strangers, testers on a lead's routes, a removed person's session, and a repeated `Idempotency-Key`,
  also across a kill.
- 150 rounds of requests for follow-ups, withdrawals, edits and results at the same time. Nothing was
  lost or done twice.
- 100 parameters with 9,500 run cases, 200-byte names, 5,000 forbidden combinations, and 9.5 million
  results in one suite. No request took more than about six seconds.

### For the owner to decide
Each of these is as a ticket, README.md or NOTES.md says, but could hurt a user. The worst is first.

1. **After a parameter is removed, a report can blame the wrong values, with no warning.** Define card
   (debit, credit), cur (EUR, USD) and channel (atm, web). Fail the two atm cases, pass the two web
   cases, and remove channel. The report on debit/EUR/atm says that card and cur matter, with `cause`
   `{"card":"debit","cur":"EUR"}`. But its passing neighbors, credit/EUR/web and debit/USD/web, were also
   run on another channel, which is what made them pass. The ticket says to ignore removed parameters.
   README.md's two limits on a report don't mention this one.
2. **A withdrawn follow-up can come straight back as an ordinary case** (the open question in NOTES.md).
   In a new suite with those three parameters, fail debit/EUR/atm, ask for follow-ups, forbid
   credit/USD/atm, and withdraw. The reply has `retired` 3 and `added` 2. The new cases, credit/EUR/atm
   and debit/USD/atm, have the values of two withdrawn ones. Their `follow_up_of` is null, so they can't
   be withdrawn. About 6% of my 5,000 random withdrawals added a case.
3. **The work limit can leave most pairs undecided, and a larger budget hardly helps.** Take 100
   parameters of 10 values, where no value may be above the next parameter's (4,455 forbidden pairs).
   After two seconds, 317,071 of the 495,000 pairs are undecided. After two more tries with a budget of
   1,000,000, 305,082 still are. The same rule with 30 parameters of 5 values is settled in full. One
   value that's hard to rule out (it makes 10 parameters of 9 values all differ), beside 20 free
   parameters of 10, leaves 8,637 of 41,225 pairs undecided, or 7,146 with the largest budget.
4. **A suite with a long history can refuse edits.** With 95,000 run cases of 100 parameters, an edit
   gets 500, though reports still work. With 85,500 it's fine. With 19,000 run cases, removing two
   parameters got 422 `too_many_cases`. No case is ever deleted, so those counts never go down.
5. **A table that would fit can be refused.** Three parameters of 98 values need 9,604 cases, and get 422
   `too_many_cases`. With 97 values they're accepted.
6. **Adding a parameter stops earlier failures from being narrowed down.** Each gets 409
   `incomplete_case`.

## 2027-01-07, a second review, of f5c0f93

**One bug, which takes an extreme suite.** I saw no lost data, and no wrong table or count.

### Bug: after about 1,000 revisions of a large definition, edits and follow-ups get 500
- **Input:** Create a suite of merchant (998 values, each named with 200 bytes) and card (debit, credit).
  Then repeat this: send the definition with a new 200-byte name for the first merchant, and pass the
  table's last case.
- **Right answer:** 200 each time. The definition is within README.md's limits, and the table stays at
  1,996 cases. README.md has no limit on revisions, and warns of a 500 only at about 100,000 run cases.
- **What it did:** The 1,023rd edit, with just 1,022 cases ever run, got 500 `unsure`: "this needs more
  than a request's memory limit". After a restart, even the unchanged definition got 500. One with only
  two merchants was accepted.

It also happens with no edit. Take 994 such merchants and three parameters of two values, and fail each
case in turn and ask for its follow-ups. The 1,014th request gets the same 500, with 5,027 cases in the
table, and so did each retry, also after a restart. Its report still works. A similar suite with
100-byte names got 500 at revision 1,861. With 40-byte names it was still fine at revision 3,468.

### What else I tried
I read the code, and tried on the built server what the first review didn't:
- Accounts: giving and removing roles above and below one's own, odd names and passwords, a new password
  and a logout across a kill, paging while people are removed, and removing a lead during their edit.
- Data saved by three older builds (2b90428, 017d7df and e0b2935). It read back the same, and took edits,
  follow-ups and withdrawals.
- Data files cut short, emptied, damaged or missing, a linked folder, and two servers on one folder. The
  server either had all of the data or refused to start. Failing writes and low memory lost nothing.
- 30 hard definitions at once, while small requests still took under 0.1 seconds. Three requests at once
  with one `Idempotency-Key`, and a stop and a kill during planning.
- About 35 shapes of definition, such as lookup tables, "at most one", permutations, allow-lists and
  random bans. None took more than about seven seconds.
- Pages and replies with the longest names and notes, made of characters that JSON has to escape.

### For the owner to decide
These are as README.md or NOTES.md says, and are besides the six above. The worst is first.

1. **An admin can never be removed.** An admin can add another, but then each gets 403 for removing the
   other or themselves. So does a new admin from `ADMIN_NAME`. One who leaves the bank keeps their access.
2. **An old pass hides a pair that now always fails.** Define card (debit, credit), cur (EUR, USD) and
   channel (atm, web), and pass all four cases. Change the channels to app and pos, fail the new
   debit/EUR case, and pass the others. Debit with EUR isn't among the pairs seen only in failures, since
   a retired case passed it. The list has just two innocent pairs.
3. **Undoing an edit doesn't shorten the table again.** In a new suite of those four cases, add a
   parameter of 100 values, and then send the first definition again. The table keeps 200 unrun cases
   where four would do, and they can't be withdrawn. Small edits add up too: six parameters that grow from
   2 values to 10, one value at a time, end with 310 cases, where a new suite has 122.
4. **A steady run of results can keep a lead from adding a parameter.** With 20 parameters of 30 values,
   and four first results a second, all 20 tries got 409 `try_again`.
