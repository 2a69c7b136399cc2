// The account of every pair: each is listed once, with one status.
import ./model { Case, Model, Value, covers }
import ./pair_set { PairSet }

pub type Status = covered | impossible | undecided

pub data Entry { first: Value, second: Value, status: Status }

pub spec fn times_listed(entries: [Entry], first: Value, second: Value) -> Int {
  entries.count(entry => entry.first == first and entry.second == second)
}

spec fn has_right_status(entry: Entry, table: [Case], impossible: PairSet) -> Bool {
  (entry.status is :covered) == covers(table, entry.first, entry.second)
    and (entry.status is not :impossible or impossible.holds(entry.first, entry.second))
    and (entry.status is not :undecided or not impossible.holds(entry.first, entry.second))
}

pub fn list_pairs(model: Model, table: [Case], impossible: PairSet) -> List<Entry> {
  claim every a: Value, b: Value {
    times_listed(result, a, b) == if model.is_pair(a, b) { 1 } else { 0 }
  }

  claim every entry in result {
    model.is_pair(entry.first, entry.second) and has_right_status(entry, table, impossible)
  }

  covered = PairSet.of(model.value_count(), table)
  var entries = List<Entry>()
  for first in 0..model.value_count() {
    for second in first + 1..model.value_count() {
      invariant every a: Value, b: Value {
        is_done = a < first or (a == first and b < second)
        times_listed(entries, a, b) == if model.is_pair(a, b) and is_done { 1 } else { 0 }
      }

      if model.parameter_of[first] == model.parameter_of[second] { continue }
      status = status_of(covered.has(first, second), impossible.has(first, second))
      entries.push(Entry { first, second, status })
    }
  }

  entries
}

table status_of(is_covered: Bool, is_impossible: Bool) -> Status {
  true  | _     => :covered
  false | true  => :impossible
  false | false => :undecided
}

test "each pair of values from two parameters is listed once" {
  var impossible = PairSet(4)
  impossible.add(3, 1)
  expect list_pairs(Model([2, 2], [[1, 3]]), [[0, 2], [0, 2], [1, 2]], impossible) == [
    Entry { first: 0, second: 2, status: :covered },
    Entry { first: 0, second: 3, status: :undecided },
    Entry { first: 1, second: 2, status: :covered },
    Entry { first: 1, second: 3, status: :impossible },
  ]
}
