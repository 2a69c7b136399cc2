# Pairwise test case tables

This is an HTTP service for a bank's testers, who can't try every mix of card type, currency, channel
and customer status. A test lead defines the parameters, their values and the combinations that can't
occur. The service builds a short table of cases in which every possible pair of values appears
together, and testers record their results. When the definition changes, the service keeps the cases
that are still valid, adds what's missing and lists the pairs seen only in failures. It can also narrow
a failed case down to the values that cause it.

## A first suite

    stet build
    ADMIN_NAME=root ADMIN_PASSWORD='a long password' tmp/main

That adds the first account, listens on `HOST` and `PORT` (127.0.0.1:8080), and saves to the folder
`DATA` (data). Then, in another shell:

```sh
URL=http://127.0.0.1:8080
first() { grep -o "\"$1\":\"[^\"]*" | head -1 | cut -d'"' -f4; }
TOKEN=$(curl -s $URL/login --json '{"name": "root", "password": "a long password"}' | first token)
api() { route=$1; shift; curl -s "$URL$route" -H "Authorization: Bearer $TOKEN" "$@"; echo; }

# Define a suite, and see its table of five cases.
SUITE=/suites/$(api /suites --json '{"name": "Payments",
  "parameters": [{"name": "card", "values": ["debit", "credit"]},
                 {"name": "currency", "values": ["EUR", "USD"]},
                 {"name": "channel", "values": ["atm", "web"]}],
  "forbidden": [{"currency": "USD", "channel": "atm"}]}' | first id)
api $SUITE/cases

# Record a failure.
CASE=$(api $SUITE/cases | first id)
api $SUITE/cases/$CASE/results --json '{"outcome": "failed", "note": "BUG-7"}'

# Add a currency. The reply's `changes` has five cases kept and two added, and its
# `only_in_failures` has the three pairs of the failed case.
api $SUITE/definition -X PUT --json "$(api $SUITE/definition | sed 's/"USD"]/"USD","GBP"]/')"
```

## How a suite works

### Definitions and revisions
A suite's *definition* has its parameters, their values, the forbidden combinations and a search budget.
Each time that it's saved, even unchanged, the suite gets a new *revision*, counting from 1. A revision
works out the suite's *table*, which is the list of cases to run.

To edit a definition, send all of it back with the `revision` that you read. If you leave out `forbidden`
or `search_budget`, it goes back to its default. The reply counts the cases that were `kept`, `restored`,
`added` and `retired`.

### Cases and results
A *case* has one value for each parameter of the revision that it was made for. It never changes, even
before it's run, since a tester may be running it. A case may be run many times. It keeps every result,
and counts as passed or failed by its latest one.

A case is *allowed* if it has one listed value for each parameter, and no forbidden combination. A case
from an earlier revision is *valid* if it's still allowed, leaving aside its values for any removed
parameters, which it keeps. A case that lacks a newer parameter is valid if it was run, has values for at
least two of the parameters, and could be filled out to an allowed case. It never is filled out, since
that would credit its result to a case that nobody ran.

### Retired cases
Valid cases stay in the table from one revision to the next. A case that leaves the table is *retired*,
for the first of these reasons that applies:

| Reason | When |
|-|-|
| `withdrawn` | It was a follow-up, and a lead took it back (see below) |
| `value_removed` | One of its parameters no longer has its value |
| `forbidden` | It holds a forbidden combination |
| `incomplete` | It lacks a parameter, and has no result or no pair left |
| `impossible` | Any values for the parameters that it lacks would be forbidden |

A retired case keeps its results, and still takes new ones. If it has a result, it's *restored* to the
table by the next revision that it's valid for. One that was never run doesn't come back.

### Pairs
A *pair* is two values of different parameters. Each pair has one of three statuses:
- It's *covered* if a case in the table holds it, whether or not that case has been run. An unsettled
  case (see below) doesn't count.
- It's *impossible* if no allowed case could hold it.
- It's *undecided* if the search for a case gave up before it could tell.

A pair of the latest definition is *seen only in failures* if it's in a failed case of the table and in
no passed case of the table, whatever the retired cases say. So is one that's in a failed case that's
retired, and in no passed case at all.

### When the search gives up
`search_budget` is how many dead ends the search for one pair may back out of, from 0 to 1,000,000
(10,000 by default). If pairs are left undecided, send the definition again with a larger budget.

It also takes a search to tell whether a run case that lacks a parameter is still valid. If that search
gives up, the case is *unsettled*. It stays in the table or is restored to it, with `"unsettled": true`,
and the suite counts it in `unsettled_cases`. It counts like any other case of the table, except that it
covers no pair. So a pair that only unsettled cases hold gets a new case, or is impossible or undecided.
A suite that an older build saved may count an unsettled case's pairs as covered until its next edit, so
send its definition again.

## Narrowing a failure down

A failed case's *neighbor* for a parameter is a case in the table that has a value for every parameter,
and differs from it in that one alone. A removed parameter counts too, if both have a value for it. A
lead asks for the neighbors that are missing, as *follow-ups*, and testers run them like any other case.
This goes on in the same shell:

```sh
# The first case of this suite is debit/EUR/atm, and it fails.
SUITE=/suites/$(api /suites --json '{"name": "Cards",
  "parameters": [{"name": "card", "values": ["debit", "credit"]},
                 {"name": "cur", "values": ["EUR", "USD"]},
                 {"name": "channel", "values": ["atm", "web"]}]}' | first id)
FAILED=$(api $SUITE/cases | first id)
record() { api $SUITE/cases/$1/results --json "{\"outcome\": \"$2\"}"; }
record $FAILED failed

# Ask for follow-ups. The reply's `narrowing` names one for each parameter.
set -- $(api $SUITE/cases/$FAILED/narrowing -X POST | grep -o '"case":"[^"]*' | cut -d'"' -f4)
record $1 passed  # credit/EUR/atm
record $2 passed  # debit/USD/atm
record $3 failed  # debit/EUR/web

# Card and cur matter, and channel is ruled out, so `cause` is {"card":"debit","cur":"EUR"}.
api $SUITE/cases/$FAILED/narrowing
```

### The report
The report has the suite's `revision`, a row in `parameters` for each, `cause` and `untried`. A row has
`parameter`, the failed case's `value`, and the first `verdict` that applies, by the latest results:

| Verdict | When |
|-|-|
| `matters` | A neighbor passed |
| `ruled_out` | A neighbor failed |
| `waiting` | A neighbor hasn't been run |
| `tied` | There's no other value, or each would make a forbidden combination |
| `missing` | Otherwise |

Its `case` is the first neighbor in the table that gives that verdict, and `tried` is that neighbor's
value. Both are null for the last two. `cause` is null while any verdict is `waiting` or `missing`, and
then has the values that matter or are tied, which may be none. `untried` has the failed case's values for
removed parameters, and is usually empty.

There are three limits to what a report can tell you:
- A tied value may be innocent. It's in `cause` only because it couldn't be changed by itself.
- A second fault or a flaky test can mislead the verdicts. A neighbor that fails for another reason
  rules out a value that matters, and one that passes by chance blames a value that doesn't.
- The values in `untried` can no longer be varied, so one of them may be the real cause.

### Asking for follow-ups
If no verdict is `missing`, a `POST` changes nothing, and every case counts as `kept`. Otherwise it counts
as sending the definition again, so the revision goes up. Each `missing` parameter gets one follow-up,
unless a retired neighbor comes back. The follow-up has the allowed value that leaves the fewest pairs
that no passed case holds, even a retired one, or the first listed of those. The reply is an edit's, with
the report as `narrowing`. Every case is shown with `follow_up_of`, which is the id of the failed case
that it was made for, or null.

The report and the `POST` both get 409 `retired_case`, `not_failed` or `incomplete_case`, in that order,
for a case that isn't in the table, didn't fail its latest run, or lacks a parameter.

### Withdrawing the follow-ups of a false alarm
If a failure turns out to be a false alarm, or is fixed, a lead can take back the follow-ups that nobody
has run. This goes on with the same suite:

```sh
# Debit/USD/web fails, and gets one follow-up, credit/USD/web. Then it passes a rerun.
ALARM=$(api $SUITE/cases | grep -o '"id":"[^"]*' | sed -n 2p | cut -d'"' -f4)
record $ALARM failed
api $SUITE/cases/$ALARM/narrowing -X POST
record $ALARM passed

# Withdraw it. The reply has `"retired":1`, and the case's reason is `withdrawn`.
api $SUITE/cases/$ALARM/narrowing -X DELETE
api $SUITE/retired-cases
```

That retires each case in the table whose `follow_up_of` is the named case, and that has no result, even
if another case's report is waiting on it. The named case may have any result or none, be retired, or
lack a parameter. The reply is an edit's. If there's nothing to withdraw, nothing changes, and every case
counts as `kept`. Otherwise it counts as sending the definition again, so the revision goes up, and it
does all else that such an edit does.

Withdrawn cases aren't replaced, with one exception. If a pair was in no other case, as can happen after
an edit, it's missing like any other. Unless the search gives up, it gets an ordinary new case, which may
have the same values as the withdrawn one.

## Routes

"All" is everyone who's signed in.

| Route | Who | What it does |
|-|-|-|
| `POST /suites` | lead | Takes `name`, `parameters`, and optionally `forbidden` and `search_budget`. Builds the table |
| `GET /suites`, `GET /suites/:id` | all | The suites, and one suite's counts of cases, pairs and results |
| `GET /suites/:id/definition` | all | The latest definition, with its `revision` |
| `PUT /suites/:id/definition` | lead | Takes that, edited, with the same `revision`. Grows the table |
| `GET /suites/:id/cases` | all | The table, with each case's latest `outcome` |
| `GET /suites/:id/retired-cases` | all | The cases that have left the table, and why |
| `GET /suites/:id/cases/:case` | all | One case of either kind |
| `POST /suites/:id/cases/:case/results` | all | Takes `outcome` (`passed` or `failed`), and optionally `note` |
| `GET /suites/:id/cases/:case/results` | all | Every result for the case, oldest first |
| `GET /suites/:id/cases/:case/narrowing` | all | What a failed case's neighbors say about its values |
| `POST /suites/:id/cases/:case/narrowing` | lead | Takes no body. Adds the follow-ups that are missing |
| `DELETE /suites/:id/cases/:case/narrowing` | lead | Takes no body. Withdraws the case's follow-ups that have no result |
| `GET /suites/:id/pairs` | all | Every pair, or with `?status=` those `covered`, `impossible` or `undecided` |
| `GET /suites/:id/pairs-only-in-failures` | all | The pairs seen only in failures |
| `POST /people` | lead | Takes `name`, `password` and `role` (`tester`, `lead` or `admin`) |
| `GET /people`, `DELETE /people/:id` | lead | Lists people, or removes one |
| `POST /logout` | all | Ends the session that sent it, and no other |
| `PUT /password` | all | Takes `password` and `new_password` |
| `POST /login` | anyone | Takes `name` and `password`, and gives a `token` |
| `GET /healthz` | anyone | Says that the server is up |

## Errors and repeats

An error has an `error` code and a `message`. A write that repeats an `Idempotency-Key` header isn't done
twice.

An edit, a request for follow-ups or a withdrawal can be refused in these ways, and then saves nothing:

| Error | Why | What to do |
|-|-|-|
| 409 `stale_revision` | Another revision was saved first | Send it again. For an edit, read the definition again first |
| 409 `try_again` | A case got its first result while the revision was being planned | Send it again |
| 422 `too_many_cases` | The table would pass 10,000 cases | See the limits below |

## Paging

A list takes `limit` (1 to 1,000), and `from`, which is the last page's `next`. A missing or empty `from`
gives the first page, and one that isn't a `next` of that list gets 400 `bad_request` with
`"field": "from"`.

A page of cases, retired cases or pairs has the suite's `revision`. Once there's a new revision, that
page's `next` gets 409 `stale_revision`, so start from the first page. Results, refused edits and restarts
don't make it stale.

## People

Everyone with an account sees every suite, and can record results. A lead can also define suites and add
people, and an admin can do all that a lead can.

A lead can remove only testers, and an admin can remove anyone but themselves. That ends the person's
sessions and password at once. **One admin could remove all of the others.** The way back in is to restart
the server with a new `ADMIN_NAME` and an `ADMIN_PASSWORD`, which adds another admin. The name can't be
an account's, or an earlier `ADMIN_NAME`, so a restart never brings back an admin who was removed.

## Limits

A definition may have 2 to 100 parameters, 1,000 values in all, 5,000 forbidden combinations of any
size, and 2 MB of JSON. The name of a suite, a parameter or a value has 1 to 200 bytes, and a result's
note has at most 4,000 bytes.

**The length of a table.** A table may have 10,000 cases, which take about three seconds to build.
- The limit applies before the new cases are shortened. So a definition that only just fits can get 422
  `too_many_cases`, as three parameters of 100 values each do.
- Removing a parameter can get 422 too, even if the new definition needs only a few cases. That's because
  the run cases that are valid again all come back, whether or not they hold a missing pair.
- Undoing an edit doesn't shorten the table, since valid cases stay. Add a parameter of 100 values to a
  suite of four cases and take it out again, and the table keeps 200 cases that nobody has run.
- Many small edits leave a longer table than a new suite would have. Six parameters that grow from 2
  values to 10, one value at a time, end with 310 cases, where a new suite has 122.

**The work of one revision.** A revision has a fixed limit on its work, of three to ten seconds, which no
budget raises.
- Each revision works out the impossible pairs afresh, so a definition with very many may always have
  some undecided.
- One value that's very hard to rule out can use up a revision's work, and leave easy pairs undecided.
- A steady run of results can keep an edit of a large suite at 409 `try_again`. With 20 parameters of 30
  values, four first results a second were enough to stop a lead from adding a parameter.

**A long history.** An edit reads every case that was ever run, including retired ones, and gets 500 if
they're too many for a request's memory. With 100 parameters, over 125,000 fit if the retired ones left
as `value_removed`, but only about 56,000 if they left as `forbidden`. Revisions have no limit of their
own, though the server keeps each one's definition in memory, like all of its data.

## What's proved

`stet prove` shows that these hold for every input. It takes the store's library on trust. For the exact
rules, see src/meaning.stet (what a definition allows) and src/revision_rules.stet (what a revision has
to leave in the store).

**Saved work,** whichever route is called:
- A suite is never deleted. A case, a saved definition or a result is never altered or deleted.
- Only a lead or an admin saves a definition.
- A result is saved only by the route that records one. It has the outcome and the note that were sent,
  and goes under the case that was named, which must already exist.
- A suite's definition, table and pairs change only when its revision goes up.

**The table,** after every revision:
- Each new case is allowed, and has no result.
- Each valid case that was in the table, or has been run, is in the table, unless it's withdrawn.
- A case that isn't valid is in the table only if it's marked as unsettled. Even then, it was run, lacks
  a parameter, and holds no removed value or forbidden combination.
- A case that leaves is saved with the first reason that applies.

**The pairs,** after every revision:
- Every pair is listed exactly once.
- A pair is called covered exactly when a case in the table that isn't unsettled holds it.
- A pair that no allowed case could hold is never called covered, and no other is called impossible.
- A pair is left undecided, or a case unsettled, only if by the search's own count it used up
  `search_budget`, or the revision reached its work limit.

**Follow-ups:**
- A new follow-up differs from the case in its `follow_up_of` in exactly one of the definition's
  parameters.
- A withdrawal takes out all of the named case's follow-ups that are in the table and have no result,
  and no other valid case. It adds no follow-up. No other route withdraws anything.
- Asking for follow-ups or withdrawing them never changes the parameters, forbidden combinations or
  budget.

**Replies:**
- A case is shown with the values that it was made with, its `follow_up_of`, and its mark if it's
  unsettled. Its outcome is one of its own results, or none if it has none.
- A case's list of results has only its own.
- A pair is shown with its own values and status. The counts of covered, impossible and undecided pairs
  add up to the total.
- The pairs seen only in failures are exactly the definition's pairs that are in a failed case and in
  no passed one, either among the table's cases or among all cases, including retired ones. In a
  revision's reply, that's the table as the revision leaves it.
- A report gives each parameter the case's value, and the first verdict that applies. A row's `case` is
  a neighbor that gives that verdict, and `tried` is its value.
- A row's `case` never has a different value from the failed case for a second parameter, even a removed
  one.
- `cause` is null while a verdict is `waiting` or `missing`, and otherwise has exactly the values that
  matter or are tied. That doesn't prove that they caused the failure.
- `untried` has exactly the case's values for removed parameters.

**People:** the accounts library's check of who outranks whom is waived only for an admin who's removing
someone else, and is still an admin when that's saved.

## What's checked as it runs
- Every case is either in its suite's table or retired. That's checked on every change, and isn't
  proved.
- The search checks that each case is allowed before it offers it, and goes on looking if it isn't. The
  proofs rely on that check.
- A revision is planned from a snapshot. The change that saves it checks that the suite still has the
  cases that were judged, and that none has gained a result that would alter the plan. For a withdrawal,
  it also checks that the definition is the suite's latest. The proofs rely on those checks too.
- The rules above on altering, deleting, who saves a definition and a result's case existing are
  checked on every change, as well as being proved.

## What's only tested

Everything else is only tested, by `stet test --scripts`. **The proved rules depend on the first four
of these.**
- A good request is accepted. A server that refused every definition would keep all of the proved rules.
- A route passes on the definition, suite and case that were asked for, and reads and writes its JSON
  correctly.
- A case counts by its *latest* result, wherever it's shown or taken as passed or failed.
- People are signed in as themselves, and have the roles that they were given.
- Each route lets in only those who may call it. A person can be removed only as described above, and
  one admin remains when two remove each other at once.
- The search counts its effort fairly, settles every pair within the default budget, and doesn't refuse
  a table as too long.
- Tables are short. Five standard examples get the fewest cases possible, but that isn't promised.
- Follow-ups are for the case that was named, each `missing` parameter gets one, and it tries the right
  value. Asking twice in a row adds nothing more.
- A withdrawal adds a case only for a pair that's missing, and a second one in a row changes nothing.
- A report names the first neighbor that gives each verdict, and only the right cases get a report.
- A reply's counts, `changes` and retirement reasons are right, a list of pairs is filtered by `status`,
  and a case's list has all of its results.
- A reader who follows `next` through a suite's cases, retired cases or pairs gets each row of one
  revision's list once, or is refused, whatever edits, results and restarts come in between. Every list
  refuses a `next` that's mangled, or is another list's.
- Races, crashes and retries don't lose or repeat a write.
- An edit, a request for follow-ups or a withdrawal needs no memory for the suite's past definitions.
- The built server handles the largest table, narrows a failure down in one, withdraws those
  follow-ups, and gives up on the hardest search.

Many of these tests compare the code with a slow, plain model. Plans are compared for small random
definitions, and for ones of up to 100 parameters that are made of independent small ones. Large, tangled
ones have no slow model. The whole service is compared over random histories of edits, results,
follow-ups and withdrawals, with large and small budgets.

One more test takes the built server through 1,500 revisions of a large suite, and an edit with 85,500
run cases of 100 parameters. It takes minutes, so it's run by hand:

    stet build
    PROGRAM=$PWD/tmp/main PORT=8181 URL=http://127.0.0.1:8181 DATA=$(mktemp -d) \
      stet run slow/long_history.stet

## Finding your way in the code

src/main.stet lists the modules that have routes, and src/state.stet has the stored data and its rules.
A revision is planned in src/proposals.stet, saved in src/saving.stet and answered in src/revisions.stet.
The planner itself is in src/pairwise, and works on numbers in place of names. The tests share their
helpers in src/scenes.tests and src/suite_scene.tests, and the slow model of the service is
src/history.tests. NOTES.md has the rules that must always hold, and the finer ones that this page
leaves out.
