import ./samples { all_pairs, allowed_cases, has_all, small_model }

fn grown(model: Model, kept: [Case] = [], room: Int = 10_000) -> Growth {
  var search = Search(model, 4_000_000_000)
  grow(model, edit search, kept, 10_000, room)
}

test "a table holds every pair that an allowed case can" (seed: u32) {
  model = small_model(seed)
  (allowed, growth) = (allowed_cases(model), grown(model))
  expect growth.added.all(case => allowed.has(case))
  for (first, second) in all_pairs(model) {
    is_possible = allowed.any(case => has_all(case, [first, second]))
    expect growth.added.any(case => has_all(case, [first, second])) == is_possible
    expect growth.impossible.has(first, second) == not is_possible
  }
}

test "only what the kept cases lack is added" {
  expect grown(Model([2, 2], []), kept: [[0, 2], [0, 3], [1, 3]]).added == [[1, 2]]
}

test "a table that needs more room than it has is refused" {
  expect grown(Model([3, 3], []), room: 9).added.size == 9
  expect grown(Model([3, 3], []), room: 8) fails TooManyCases {}
}

test "two parameters need a case for each pair, which takes no search at all" {
  expect grown(Model([1, 4], [])).added.size == 4
}

// The first five are the fewest possible.
test "tables are short" {
  expect grown(Model([3, 3, 3, 3], [])).added.size == 9
  expect grown(Model([2; 10], [])).added.size == 6
  expect grown(Model([2; 100], [])).added.size == 10
  expect grown(Model([2, 3, 4, 5, 6, 7], [])).added.size == 42
  expect grown(Model([3, 30, 4, 5], [])).added.size == 150
  expect grown(Model([3; 13], [])).added.size <= 16
}
