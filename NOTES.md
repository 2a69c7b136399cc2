# Notes

## Open questions about the spec
- **Is a case that was run still valid once a parameter is added?** We say yes. It stays as it is,
  with no value for the new parameter, and covers only the pairs that it holds. Filling in a value
  would credit its result to a case that nobody ran.
- **Is a pair "seen only in failures" after its failed case passes a rerun?** We say no. Every result
  is kept, but a case counts by its latest one.
- **Does "covered" mean run?** We say no. A pair is covered once a case in the table holds it.
- **Who may see a suite?** We take the service to belong to one bank, so everyone with an account.

## Rules that must always hold
1. I'm never given a case that contains a forbidden combination.
2. Every pair is counted exactly once, as covered, impossible or undecided.
3. A pair is called covered only if a case in my table holds it, and impossible only if no allowed
   case could. If the search gave up, it's called undecided.
4. A case never changes, and a result stays with the case that I recorded it for.
5. When the definition changes, the cases that are still valid stay in my table, and no case or
   result is ever deleted.
6. Only a test lead can change a definition.
