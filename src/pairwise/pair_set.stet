// A set of pairs of values.
import ./model { Case, Value }

pub type PairSet { rows: List<List<Bool>> }

pub fn PairSet.new(value_count: Size) -> PairSet {
  PairSet { rows: List.filled(value_count, List.filled(value_count, false)) }
}

// The pairs that appear in these cases.
pub fn PairSet.of(value_count: Size, cases: [Case]) -> PairSet {
  var pairs = PairSet(value_count)
  for case in cases {
    for first in case {
      edit row = pairs.rows[first]
      for second in case { row[second] = true }
    }
  }

  pairs
}

pub fn PairSet.has(self, first: Value, second: Value) -> Bool { @rows[first][second] }

pub fn PairSet.add(edit self, first: Value, second: Value) {
  @rows[first][second] = true
  @rows[second][first] = true
}
