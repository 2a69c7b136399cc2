// The pairs that a table still lacks. They decide which pairs are searched for.
import ./guide { Slots }
import ./model { Model, Value }
import ./pair_set { PairSet }

pub type Gaps {
  is_open: List<List<Bool>>,
  counts: List<Int>,  // For each value, how many open pairs it's in.
}
  claim @counts.size == @is_open.size
    and every value, row in @is_open { @counts[value] == row.count(open => open) }

pub spec fn Gaps.has(self, first: Value, second: Value) -> Bool {
  first < @is_open.size and second < @is_open[first].size and @is_open[first][second]
}

pub fn Gaps.new(model: Model, covered: PairSet, impossible: PairSet) -> Gaps {
  claim every a: Value, b: Value {
    if model.is_pair(a, b) {
      result.has(a, b) or covered.holds(a, b) or impossible.holds(a, b)
    }
  }

  is_open = List.filled_by(model.value_count(), first => {
    List.filled_by(model.value_count(), second => {
      model.parameter_of[first] != model.parameter_of[second]
        and not covered.has(first, second)
        and not impossible.has(first, second)
    })
  })

  counts = is_open.map(row => Int(row.count(open => open)))
  Gaps { is_open, counts }
}

pub fn Gaps.size(self) -> Int { @counts.sum() / 2 }

// Returns the open pair whose values are in the most others, since those need the most cases.
pub fn Gaps.most_pressing(self) -> (Value, Value)? {
  claim if result is none {
    every a: Value, b: Value { not @has(a, b) }
  }

  first = try @counts.find_max_by(count => count)
  var second: Value? = none, most = -1
  for value, open in @is_open[first] {
    invariant if second is none {
      most == -1 and every other in 0..value { not @is_open[first][other] }
    }

    if open and @counts[value] > most { (second, most) = (value, @counts[value]) }
  }

  (first, try second)
}

// Ranks a value by the gaps that it would close beside the slots' values, and then by all its gaps.
pub fn Gaps.score(self, slots: Slots, value: Value) -> Int {
  row = @is_open[value]
  slots.count(slot => slot is some(other) and row[other]) * row.size + @counts[value]
}

// Returns how many gaps there are among these values.
pub fn Gaps.count_in(self, values: [Value]) -> Int {
  var count = 0
  for position, first in values {
    row = @is_open[first]
    count += values[..position].count(second => row[second])
  }

  count
}

// Closes every pair among these values.
pub fn Gaps.close(edit self, values: [Value]) {
  claim every a: Value, b: Value {
    if (old self).has(a, b) { @has(a, b) or (values.has(a) and values.has(b)) }
  }

  for first in values {
    for second in values {
      if @is_open[first][second] {
        @is_open[first][second] = false
        @counts[first] -= 1
      }
    }
  }
}
