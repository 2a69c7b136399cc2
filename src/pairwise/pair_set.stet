// A set of pairs of values, in either order. A value counts as a pair with itself.
import ./model { Case, Value, covers }

pub type PairSet { rows: List<List<Bool>> }

pub spec fn PairSet.holds(self, first: Value, second: Value) -> Bool {
  first < @rows.size and second < @rows[first].size and @rows[first][second]
}

pub fn PairSet.new(value_count: Size) -> PairSet {
  claim every first: Value, second: Value { not result.holds(first, second) }

  PairSet { rows: List.filled(value_count, List.filled(value_count, false)) }
}

// The pairs that appear in these cases.
pub fn PairSet.of(value_count: Size, cases: [Case]) -> PairSet {
  claim every first: Value, second: Value {
    result.holds(first, second) == covers(cases, first, second)
  }

  var pairs = PairSet(value_count)
  for case in cases { pairs.add_case(case) }

  pairs
}

pub fn PairSet.add_case(edit self, case: Case) {
  claim every first: Value, second: Value {
    @holds(first, second)
      == ((old self).holds(first, second) or (case.has(first) and case.has(second)))
  }

  for done, value in case {
    invariant every first: Value, second: Value {
      @holds(first, second)
        == ((old self).holds(first, second) or (case[..done].has(first) and case.has(second)))
    }

    mark(edit @rows[value], case)
  }
}

fn mark(edit row: List<Bool>, values: [Value]) {
  claim row.size == (old row).size and every value in values { value < row.size }
  claim every value, is_marked in row { is_marked == ((old row)[value] or values.has(value)) }

  for value in values { row[value] = true }
}

pub fn PairSet.has(self, first: Value, second: Value) -> Bool {
  claim result == @holds(first, second)

  @rows[first][second]
}

pub fn PairSet.add(edit self, one: Value, other: Value) {
  claim every first: Value, second: Value {
    @holds(first, second)
      == ((old self).holds(first, second)
        or (first, second) == (one, other)
        or (first, second) == (other, one))
  }

  @rows[one][other] = true
  @rows[other][one] = true
}
