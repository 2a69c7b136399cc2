# Pairwise test case tables

An HTTP service for a bank's testers. A test lead defines parameters, their values and the
combinations that can't occur. The service builds a short table of cases in which every possible
pair of values appears together, and testers record results. When the definition changes, it keeps
the cases that are still valid, adds what's missing and lists the pairs seen only in failures.

## Running it

    stet build
    ADMIN_NAME=root ADMIN_PASSWORD='a long password' tmp/main

That adds the first account, listens on `HOST` and `PORT` (127.0.0.1:8080), and saves to the folder
`DATA` (data). Then, in another shell:

```sh
URL=http://127.0.0.1:8080
first() { grep -o "\"$1\":\"[^\"]*" | head -1 | cut -d'"' -f4; }
TOKEN=$(curl -s $URL/login --json '{"name": "root", "password": "a long password"}' | first token)
api() { route=$1; shift; curl -s "$URL$route" -H "Authorization: Bearer $TOKEN" "$@"; echo; }

# Define a suite, and see its table.
SUITE=/suites/$(api /suites --json '{"name": "Payments",
  "parameters": [{"name": "card", "values": ["debit", "credit"]},
                 {"name": "currency", "values": ["EUR", "USD"]},
                 {"name": "channel", "values": ["atm", "web"]}],
  "forbidden": [{"currency": "USD", "channel": "atm"}]}' | first id)
api $SUITE/cases

# Record a failure.
CASE=$(api $SUITE/cases | first id)
api $SUITE/cases/$CASE/results --json '{"outcome": "failed", "note": "BUG-7"}'

# Add a currency. The reply counts the cases kept and added, and lists the pairs seen only in failures.
api $SUITE/definition -X PUT --json "$(api $SUITE/definition | sed 's/"USD"]/"USD","GBP"]/')"
```

## Routes

| Route | Who | What it does |
|-|-|-|
| `POST /suites` | lead | Takes `name`, `parameters`, and optionally `forbidden` and `search_budget`. Builds the table |
| `GET /suites`, `GET /suites/:id` | all | The suites, and one suite's counts of cases, pairs and results |
| `GET /suites/:id/definition` | all | The latest definition, with its `revision` |
| `PUT /suites/:id/definition` | lead | Takes that, edited, with the same `revision`. Grows the table |
| `GET /suites/:id/cases` | all | The table, with each case's latest `outcome` |
| `GET /suites/:id/retired-cases` | all | The cases that have left the table, and why |
| `GET /suites/:id/cases/:case` | all | One case of either kind |
| `POST /suites/:id/cases/:case/results` | all | Takes `outcome` (`passed` or `failed`), and optionally `note` |
| `GET /suites/:id/cases/:case/results` | all | Every result for the case, oldest first |
| `GET /suites/:id/pairs` | all | Every pair, or with `?status=` those `covered`, `impossible` or `undecided` |
| `GET /suites/:id/pairs-only-in-failures` | all | The pairs in a failed case and in no passed one |
| `POST /people` | lead | Takes `name`, `password` and `role` (`tester`, `lead` or `admin`) |
| `GET /people`, `DELETE /people/:id` | lead | Lists people, or removes one of a lower role |
| `POST /logout`, `PUT /password` | all | The second takes `password` and `new_password` |
| `POST /login`, `GET /healthz` | anyone | The first takes `name` and `password`, and gives a `token` |

"All" is everyone who's signed in. A list takes `limit` (up to 1,000), and `from`, which is the last
page's `next`. A write that repeats an `Idempotency-Key` header isn't done twice. An error has an
`error` code and a `message`.

`search_budget` is how many dead ends the search for one pair may back out of, from 0 to 1,000,000
(10,000 by default). A whole revision also has a fixed limit on its work, of about ten seconds. If
pairs are left undecided, send the definition again with a larger budget.

A definition may have 2 to 100 parameters, 1,000 values in all, 5,000 forbidden combinations of any
size, names of 200 bytes, and 2 MB of JSON. A table may have 10,000 cases, which take about three
seconds to build.

## What's proved

These are proved of the planner in src/pairwise, for every table that it returns:
- Every new case has one value for each parameter, and contains no forbidden combination. (The
  search tests each case before it offers it, and goes on looking if that fails.)
- Every pair is listed exactly once. It's called covered just if a case in the table holds it, and
  impossible only if no allowed case could.
- A whole case that's still allowed stays in the table. So does one that was run and lacks a newer
  parameter, unless it has no pair left or no allowed case could hold its values. A case that holds
  a forbidden combination never stays.
- The pairs seen only in failures are exactly those in a failed case and in no passed one.

The planner works on numbered values. Turning names into numbers and back, gathering the earlier
cases and their latest results, saving its answer, and counting and paging it are only tested.

These are proved of every route, taking the store's library on trust, and are also checked on every
change:
- A saved case, definition or result is never altered or deleted.
- A result is saved only under a case that already existed. That it's the case which the tester
  named is only tested.

## What's checked on every change, and not proved
- Only a lead or an admin saves a definition.
- Every case is either in its suite's table or retired.

## What's only tested
- The search settles every pair of a small definition, and doesn't just call them undecided or refuse
  the table as too long. The planner and the whole service are compared with slow models, over random
  definitions and histories.
- Tables are short. Five standard examples get the fewest cases possible, but that isn't promised.
- Who may call each route, and that races, crashes and retries don't lose or repeat a write.
- The built server handles the largest table and gives up on the hardest search (test/largest.stet).
