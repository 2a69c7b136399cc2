// Terms for the proof that shortening loses no pair. It goes like this: the counts are right, a
// pair whose count reaches 0 is listed as lost, and a draft is only used once none is listed.
part of shorten

spec fn Draft.count(self, a: Value, b: Value) -> Int {
  if a < @holders.size and b < @holders[a].size { @holders[a][b] } else { 0 }
}

spec fn Draft.is_symmetric(self) -> Bool {
  every a: Value, b: Value { @count(a, b) == @count(b, a) }
}

spec fn times_held(cases: [Case], a: Value, b: Value) -> Int {
  cases.count(case => case.has(a) and case.has(b))
}

// The counts are right for the pairs that depend on the draft's own cases.
spec fn Draft.is_counted(self, kept: [Case]) -> Bool {
  every a: Value, b: Value {
    if a != b and not covers(kept, a, b) { @count(a, b) == times_held(@cases, a, b) }
  }
}

// The counts have changed by just as much as the cases have.
spec fn Draft.has_kept_count(self, earlier: Draft) -> Bool {
  every a: Value, b: Value {
    if a != b {
      @count(a, b) - earlier.count(a, b)
        == times_held(@cases, a, b) - times_held(earlier.cases, a, b)
    }
  }
}

spec fn Draft.is_watching(self, a: Value, b: Value) -> Bool {
  @count(a, b) != 0 or @lost.has((a, b)) or @lost.has((b, a))
}

// Each pair that was either held or listed as lost still is.
spec fn Draft.follows(self, earlier: Draft) -> Bool {
  if not earlier.is_symmetric() { return true }
  @is_symmetric() and every a: Value, b: Value {
    if earlier.is_watching(a, b) { @is_watching(a, b) }
  }
}

spec fn has_no_repeat(case: [Value]) -> Bool {
  every later, value in case {
    every earlier in 0..later { case[earlier] != value }
  }
}
