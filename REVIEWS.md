# Reviews

## 2027-01-07, of bf11552

**No bug found.** I read the code, and tried these on the built server:
- About 4,300 random histories of edits, results, follow-ups and withdrawals, against a brute-force
  model of my own. They had odd names, budgets of 0, 1 and 10,000, unsettled cases, paging, and kills
  and restarts. Every reply matched.
- Odd input: misspelt, repeated and null fields, broken Unicode, names and notes at their limits, a bad
  `from` or `limit`, and a case under another suite's path.
- Strangers, testers on a lead's routes, a removed person's session, and a repeated `Idempotency-Key`,
  also across a kill.
- 150 rounds of requests for follow-ups, withdrawals, edits and results at the same time. Nothing was
  lost or done twice.
- 100 parameters with 9,500 run cases, 200-byte names, 5,000 forbidden combinations, and 9.5 million
  results in one suite. No request took more than about six seconds.

### For the owner to decide
Each of these is as a ticket, README.md or NOTES.md says, but could hurt a user. The worst is first.

1. **After a parameter is removed, a report can blame the wrong values, with no warning.** Define card
   (debit, credit), cur (EUR, USD) and channel (atm, web). Fail the two atm cases, pass the two web
   cases, and remove channel. The report on debit/EUR/atm says that card and cur matter, with `cause`
   `{"card":"debit","cur":"EUR"}`. But its passing neighbors, credit/EUR/web and debit/USD/web, were also
   run on another channel, which is what made them pass. The ticket says to ignore removed parameters.
   README.md's two limits on a report don't mention this one.
2. **A withdrawn follow-up can come straight back as an ordinary case** (the open question in NOTES.md).
   In a new suite with those three parameters, fail debit/EUR/atm, ask for follow-ups, forbid
   credit/USD/atm, and withdraw. The reply has `retired` 3 and `added` 2. The new cases, credit/EUR/atm
   and debit/USD/atm, have the values of two withdrawn ones. Their `follow_up_of` is null, so they can't
   be withdrawn. About 6% of my 5,000 random withdrawals added a case.
3. **The work limit can leave most pairs undecided, and a larger budget hardly helps.** Take 100
   parameters of 10 values, where no value may be above the next parameter's (4,455 forbidden pairs).
   After two seconds, 317,071 of the 495,000 pairs are undecided. After two more tries with a budget of
   1,000,000, 305,082 still are. The same rule with 30 parameters of 5 values is settled in full. One
   value that's hard to rule out (it makes 10 parameters of 9 values all differ), beside 20 free
   parameters of 10, leaves 8,637 of 41,225 pairs undecided, or 7,146 with the largest budget.
4. **A suite with a long history can refuse edits.** With 95,000 run cases of 100 parameters, an edit
   gets 500, though reports still work. With 85,500 it's fine. With 19,000 run cases, removing two
   parameters got 422 `too_many_cases`. No case is ever deleted, so those counts never go down.
5. **A table that would fit can be refused.** Three parameters of 98 values need 9,604 cases, and get 422
   `too_many_cases`. With 97 values they're accepted.
6. **Adding a parameter stops earlier failures from being narrowed down.** Each gets 409
   `incomplete_case`.
