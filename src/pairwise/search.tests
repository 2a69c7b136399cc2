import ./samples { all_pairs, allowed_cases, has_all, pigeonholes, small_model }

fn ask(model: Model, values: [Value], dead_ends: Int, steps: Int = 1_000_000_000) -> Answer {
  var search = Search(model, steps)
  search.complete(model, values, dead_ends, (_, _) => 0)
}

test "the search agrees with a list of every allowed case" (seed: u32) {
  model = small_model(seed)
  allowed = allowed_cases(model)
  var search = Search(model, 1_000_000_000)
  for (first, second) in all_pairs(model) {
    answer = search.complete(model, [first, second], 10_000, (_, _) => 0)
    if allowed.any(case => has_all(case, [first, second])) {
      expect answer is :found(case) and allowed.has(case) and has_all(case, [first, second])
    } else {
      expect answer == :impossible
    }
  }
}

test "a pair is impossible if it leaves a third parameter no value" {
  expect ask(Model([2, 2, 2], [[0, 4], [2, 5]]), [0, 2], 0) == :impossible
}

test "a search that runs out of dead ends or of steps is undecided" {
  model = pigeonholes(0, 6)
  expect ask(model, [], 10) == :undecided
  expect ask(model, [], 10_000, steps: 1_000) == :undecided
  expect ask(model, [], 10_000) == :impossible
}

// Four pigeons have three holes. The first has 3 choices and the second 2, and the rest are forced.
// Those six tries fail, so five are made after backing out of another.
test "a search may back out of exactly as many dead ends as it's allowed, for each question" {
  model = pigeonholes(0, 3)
  var search = Search(model, 1_000_000_000)
  answers = [4, 5, 5, 4].map(dead_ends => search.complete(model, [], dead_ends, (_, _) => 0))
  expect answers == [:undecided, :impossible, :impossible, :undecided]
}

test "unconstrained parameters don't make a conflict harder to find" {
  expect ask(pigeonholes(60, 3), [], 20) == :impossible
}
