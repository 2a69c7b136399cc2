# Pairwise test case tables

An HTTP service for a bank's testers. A test lead defines parameters, their values and the
combinations that can't occur. The service builds a short table of cases in which every possible
pair of values appears together, and testers record results. When the definition changes, it keeps
the cases that are still valid, adds what's missing and lists the pairs seen only in failures. It
also narrows a failed case down to the values that cause it.

## Running it

    stet build
    ADMIN_NAME=root ADMIN_PASSWORD='a long password' tmp/main

That adds the first account, listens on `HOST` and `PORT` (127.0.0.1:8080), and saves to the folder
`DATA` (data). Then, in another shell:

```sh
URL=http://127.0.0.1:8080
first() { grep -o "\"$1\":\"[^\"]*" | head -1 | cut -d'"' -f4; }
TOKEN=$(curl -s $URL/login --json '{"name": "root", "password": "a long password"}' | first token)
api() { route=$1; shift; curl -s "$URL$route" -H "Authorization: Bearer $TOKEN" "$@"; echo; }

# Define a suite, and see its table.
SUITE=/suites/$(api /suites --json '{"name": "Payments",
  "parameters": [{"name": "card", "values": ["debit", "credit"]},
                 {"name": "currency", "values": ["EUR", "USD"]},
                 {"name": "channel", "values": ["atm", "web"]}],
  "forbidden": [{"currency": "USD", "channel": "atm"}]}' | first id)
api $SUITE/cases

# Record a failure.
CASE=$(api $SUITE/cases | first id)
api $SUITE/cases/$CASE/results --json '{"outcome": "failed", "note": "BUG-7"}'

# Add a currency. The reply counts the cases kept and added, and lists the pairs seen only in failures.
api $SUITE/definition -X PUT --json "$(api $SUITE/definition | sed 's/"USD"]/"USD","GBP"]/')"
```

## Narrowing a failure down

A failed case's *neighbor* for a parameter is a case in the table that has a value for every parameter,
and differs from it in that one alone. A removed parameter counts too, if both have a value for it. A
lead asks for the neighbors that are missing, as *follow-ups*, and testers run them like any other case.
Going on in the same shell:

```sh
# The first case of this suite is debit/EUR/atm, and it fails.
SUITE=/suites/$(api /suites --json '{"name": "Cards",
  "parameters": [{"name": "card", "values": ["debit", "credit"]},
                 {"name": "cur", "values": ["EUR", "USD"]},
                 {"name": "channel", "values": ["atm", "web"]}]}' | first id)
FAILED=$(api $SUITE/cases | first id)
record() { api $SUITE/cases/$1/results --json "{\"outcome\": \"$2\"}"; }
record $FAILED failed

# Ask for follow-ups. The reply's `narrowing` names one for each parameter.
set -- $(api $SUITE/cases/$FAILED/narrowing -X POST | grep -o '"case":"[^"]*' | cut -d'"' -f4)
record $1 passed  # credit/EUR/atm
record $2 passed  # debit/USD/atm
record $3 failed  # debit/EUR/web

# Card and cur matter, and channel is ruled out, so `cause` is {"card":"debit","cur":"EUR"}.
api $SUITE/cases/$FAILED/narrowing
```

The report has the suite's `revision`, a row in `parameters` for each, `cause` and `untried`. A row has
`parameter`, the failed case's `value`, and the first `verdict` that applies, by the latest results:

| Verdict | When |
|-|-|
| `matters` | A neighbor passed |
| `ruled_out` | A neighbor failed |
| `waiting` | A neighbor hasn't been run |
| `tied` | There's no other value, or each would make a forbidden combination |
| `missing` | Otherwise |

Its `case` is the first neighbor in the table that gives that verdict, and `tried` is that neighbor's
value. Both are null for the last two. `cause` is null while any verdict is `waiting` or `missing`, and
then has the values that matter or are tied, which may be none. `untried` has the failed case's values for
removed parameters, and is usually empty.

If no verdict is `missing`, a `POST` changes nothing. Otherwise it counts as sending the definition
again, so the revision goes up. Each `missing` parameter gets one follow-up, unless a retired neighbor
comes back. It has the allowed value that leaves the fewest pairs that no passed case holds, even a
retired one, or the first listed of those. The reply is an edit's, with the report as `narrowing`. Every
case is shown with `follow_up_of`, which is the id of the failed case that it was made for, or null.

Both routes give 409 `retired_case`, `not_failed` or `incomplete_case`, in that order, for a case that
isn't in the table, didn't fail its latest run, or lacks a parameter. A `POST` gets 422 `too_many_cases`
if the table would pass 10,000 cases. If it gets 409 `stale_revision` or `try_again`, the suite changed
while it was being planned, so send it again.

There are three limits to what a report can tell you:
- A tied value may be innocent. It's in `cause` only because it couldn't be changed by itself.
- A second fault or a flaky test can mislead the verdicts. A neighbor that fails for another reason
  rules out a value that matters, and one that passes by chance blames a value that doesn't.
- The values in `untried` can no longer be varied, so one of them may be the real cause.

## Withdrawing the follow-ups of a false alarm

If a failure turns out to be a false alarm, or is fixed, a lead can take back the follow-ups that nobody
has run. Going on with the same suite:

```sh
# Debit/USD/web fails, and gets one follow-up, credit/USD/web. Then it passes a rerun.
ALARM=$(api $SUITE/cases | grep -o '"id":"[^"]*' | sed -n 2p | cut -d'"' -f4)
record $ALARM failed
api $SUITE/cases/$ALARM/narrowing -X POST
record $ALARM passed

# Withdraw it. The reply has `"retired":1`, and the case's reason is `withdrawn`.
api $SUITE/cases/$ALARM/narrowing -X DELETE
api $SUITE/retired-cases
```

That retires each case in the table whose `follow_up_of` is the named case, and that has no result, even
if another case's report is waiting on it. The named case may have any result or none, be retired, or
lack a parameter. The reply is an edit's. If there's nothing to withdraw, nothing changes, and every case
counts as `kept`. Otherwise it counts as sending the definition again, so the revision goes up. If it
gets 409 `stale_revision` or `try_again`, send it again.

Withdrawn cases aren't replaced, with one exception. If a pair was in no other case, as can happen after
an edit, it's missing like any other, and gets an ordinary new case unless the search gives up.

A withdrawn case keeps its `follow_up_of` and still takes results. It comes back at a later revision
only if it has one.

## Routes

| Route | Who | What it does |
|-|-|-|
| `POST /suites` | lead | Takes `name`, `parameters`, and optionally `forbidden` and `search_budget`. Builds the table |
| `GET /suites`, `GET /suites/:id` | all | The suites, and one suite's counts of cases, pairs and results |
| `GET /suites/:id/definition` | all | The latest definition, with its `revision` |
| `PUT /suites/:id/definition` | lead | Takes that, edited, with the same `revision`. Grows the table |
| `GET /suites/:id/cases` | all | The table, with each case's latest `outcome` |
| `GET /suites/:id/retired-cases` | all | The cases that have left the table, and why |
| `GET /suites/:id/cases/:case` | all | One case of either kind |
| `POST /suites/:id/cases/:case/results` | all | Takes `outcome` (`passed` or `failed`), and optionally `note` |
| `GET /suites/:id/cases/:case/results` | all | Every result for the case, oldest first |
| `GET /suites/:id/cases/:case/narrowing` | all | What a failed case's neighbors say about its values |
| `POST /suites/:id/cases/:case/narrowing` | lead | Takes no body. Adds the follow-ups that are missing |
| `DELETE /suites/:id/cases/:case/narrowing` | lead | Takes no body. Withdraws the case's follow-ups that have no result |
| `GET /suites/:id/pairs` | all | Every pair, or with `?status=` those `covered`, `impossible` or `undecided` |
| `GET /suites/:id/pairs-only-in-failures` | all | The pairs seen only in failures (below) |
| `POST /people` | lead | Takes `name`, `password` and `role` (`tester`, `lead` or `admin`) |
| `GET /people`, `DELETE /people/:id` | lead | Lists people, or removes one (below) |
| `POST /logout`, `PUT /password` | all | The second takes `password` and `new_password` |
| `POST /login`, `GET /healthz` | anyone | The first takes `name` and `password`, and gives a `token` |

"All" is everyone who's signed in. A list takes `limit` (up to 1,000), and `from`, which is the last
page's `next`. A missing or empty `from` gives the first page, and one that isn't a `next` of that list
gets 400 `bad_request` with `"field": "from"`. A write that repeats an `Idempotency-Key` header isn't
done twice. An error has an `error` code and a `message`.

A lead can remove only testers, and an admin can remove anyone but themselves. That ends the person's
sessions and password at once. **One admin could remove all of the others.** The way back in is to restart
the server with a new `ADMIN_NAME` and an `ADMIN_PASSWORD`, which adds another admin. The name can't be
an account's, or an earlier `ADMIN_NAME`, so a restart never brings back an admin who was removed.

A pair of the latest definition is *seen only in failures* if it's in a failed case of the table and in
no passed case of the table, whatever the retired cases say. So is one that's in a failed case that's
retired, and in no passed case at all.

A page of cases, retired cases or pairs has the suite's `revision`. Once the definition is saved again,
even unchanged, that page's `next` gets 409 `stale_revision`, so start from the first page. Results,
refused edits and restarts don't make it stale.

`search_budget` is how many dead ends the search for one pair may back out of, from 0 to 1,000,000
(10,000 by default). If pairs are left undecided, send the definition again with a larger budget. A
whole revision also has a fixed limit on its work, of three to ten seconds, which no budget raises.
Each revision works out the impossible pairs afresh, so a definition with very many may always have
some undecided.

A case that was run before a parameter was added has no value for it, so it takes a search to tell
whether it's still valid. If that search gives up, the case is put or kept in the table with
`"unsettled": true`, and the suite counts it in `unsettled_cases`. It keeps its results, but covers no
pair. A pair that only such cases hold is like any other that's missing: it gets a new case, even
though it was run, or is impossible or undecided. A suite that an older build saved may count an
unsettled case's pairs as covered until its next edit, so send its definition again.

A definition may have 2 to 100 parameters, 1,000 values in all, 5,000 forbidden combinations of any
size, names of 200 bytes, and 2 MB of JSON. A table may have 10,000 cases, which take about three
seconds to build. An edit reads every case that was ever run, including retired ones, and gets 500 if
they're too many for a request's memory. With 100 parameters, over 125,000 fit if the retired ones left
as `value_removed`, but only about 57,000 if they left as `forbidden`. Revisions have no limit of their
own, though the server keeps each one's definition in memory, like all of its data. There are more limits:
- Removing a parameter can get 422 `too_many_cases`, even if the new definition needs only a few,
  because the run cases that are valid again all come back.
- A definition that only just fits in 10,000 cases can get 422 too, as three parameters of 100 values
  each do.
- One value that's very hard to rule out can use up a revision's work, and leave easy pairs undecided.
- Undoing an edit doesn't shorten the table, since valid cases stay. Add a parameter of 100 values to a
  suite of four cases and take it out again, and the table keeps 200 cases that nobody has run.
- Many small edits leave a longer table than a new suite would have. Six parameters that grow from 2
  values to 10, one value at a time, end with 310 cases, where a new suite has 122.
- A steady run of results can keep an edit of a large suite at 409 `try_again`. With 20 parameters of 30
  values, four first results a second were enough to stop a lead from adding a parameter.

## What's proved

A case is *allowed* if it has one listed value for each parameter, and no forbidden combination. A case
from an earlier definition is *valid* if it's still allowed, leaving aside any removed parameters. One
that lacks a parameter is valid if it was run, has values for at least two parameters, and could be
filled out to an allowed case.

**Saved work,** whichever route is called:
- A suite is never deleted. A case, a saved definition or a result is never altered or deleted.
- Only a lead or an admin saves a definition.
- A result is saved only by the route that records one. It has the outcome and the note that were sent,
  and goes under the case that was named, which must already exist.
- A suite's definition, table and pairs change only when its revision goes up.

**People:** the accounts library's check of who outranks whom is waived only for an admin who's removing
someone else, and is still an admin when that's saved. What the library itself refuses is only tested.

**The table,** after every revision:
- Each new case is allowed, and has no result. (The search checks each case before it offers it, and
  goes on looking if that fails.)
- Each valid case that was in the table, or has been run, is in the table, unless it's withdrawn.
- A case that isn't valid is in the table only if it's marked as unsettled. Even then, it was run, lacks
  a parameter, and holds no removed value or forbidden combination.
- A case that leaves is saved with the first reason that applies (NOTES.md has them).

**The pairs,** after every revision:
- Every pair is listed exactly once.
- A pair is called covered exactly when a case in the table that isn't unsettled holds it.
- A pair that no allowed case could hold is never called covered, and no other is called impossible.
- A pair is left undecided, or a case unsettled, only if its search used up `search_budget`, or the
  revision reached its work limit. That the search counts its effort fairly is only tested.

**Follow-ups:**
- A new follow-up differs from the case in its `follow_up_of` in exactly one of the definition's
  parameters. That this is the failed case that was named, which parameters get a follow-up, and which
  value it tries, are only tested.
- A withdrawal takes out all of the named case's follow-ups that are in the table and have no result,
  and no other valid case. It adds no follow-up. No other route withdraws anything.
- Asking for follow-ups or withdrawing them never changes the parameters, forbidden combinations or
  budget.

**Replies:**
- A case is shown with the values that it was made with, its `follow_up_of`, and its mark if it's
  unsettled. Its outcome is one of its own results, or none if it has none. The retirement reason that's
  shown is only tested.
- A case's list of results has only its own. That it has all of them is only tested.
- A pair is shown with its own values and status. The counts of covered, impossible and undecided pairs
  add up to the total. That each count is right is only tested.
- The pairs seen only in failures are exactly the definition's pairs that are in a failed case and in
  no passed one, either among the table's cases or among all cases, including retired ones. In a
  revision's reply, that's the table as the revision leaves it.
- A report gives each parameter the case's value, and the first verdict that applies. A row's `case` is
  a neighbor that gives that verdict, and `tried` is its value. That it's the first such neighbor, and
  which cases get no report, are only tested.
- A row's `case` never has a different value from the failed case for a second parameter, even a removed
  one.
- `cause` is null while a verdict is `waiting` or `missing`, and otherwise has exactly the values that
  matter or are tied. That doesn't prove that they caused the failure.
- `untried` has exactly the case's values for removed parameters.

**Only tested, though the rules above depend on it:**
- That a case counts by its *latest* result, wherever it's shown or taken as passed or failed.
- That a good request is accepted. A server that refused every definition would keep all of these rules.
- That a route passes on the definition, suite and case that were asked for.
- Signing in, giving people their roles, reading and writing JSON, paging, filtering, and the other
  counts in a reply.

The proofs take the store's library on trust. For the exact rules, see src/meaning.stet (what a
definition allows) and src/revision_rules.stet (what a revision has to leave in the store).

## What's checked as it runs
- Every case is either in its suite's table or retired. That's checked on every change, and isn't
  proved.
- A plan is made from a snapshot. The change that saves it checks that the suite still has the cases
  that were judged, and that none has gained a result that would alter the plan. For a withdrawal, it
  also checks that the definition is the suite's latest. The proofs rely on those checks.
- The rules above on altering, deleting, who saves a definition and a result's case existing are
  checked on every change too.

## What's only tested
- The search settles every pair within the default budget, and the table isn't refused as too long.
  Plans are compared with slow models, for small random definitions and for ones of up to 100
  parameters that are made of independent small ones. Large, tangled ones have no slow model.
- The whole service is compared with a slow model over random histories of edits and results, with
  large and small budgets. That includes retirement reasons, `changes` and a suite's counts.
- Reports and follow-ups are compared with that model too. That includes which parameters get a
  follow-up, which value it tries, and that asking twice in a row adds nothing more.
- So are withdrawals. That includes that a second request in a row changes nothing, and that a case is
  added only for a pair that's missing.
- A reader who follows `next` through a suite's cases, retired cases or pairs gets each row of one
  revision's list once, or is refused, whatever edits, results and restarts come in between.
- Every list refuses a `next` that's mangled, or is another list's.
- Tables are short. Five standard examples get the fewest cases possible, but that isn't promised.
- Who may remove whom, and that one admin remains when two remove each other at once.
- Who may call each route, and that races, crashes and retries don't lose or repeat a write.
- The built server handles the largest table, narrows a failure down in one, withdraws those
  follow-ups, and gives up on the hardest search (test/largest.stet).
- An edit, a request for follow-ups or a withdrawal needs no memory for the suite's past definitions.
- The built server takes 1,500 revisions of a large suite, and an edit with 85,500 run cases of 100
  parameters. That takes minutes, so it isn't run with the other tests:

      stet build
      PROGRAM=$PWD/tmp/main PORT=8181 URL=http://127.0.0.1:8181 DATA=$(mktemp -d) \
        stet run slow/long_history.stet
