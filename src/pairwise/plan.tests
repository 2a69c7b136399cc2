import random
import ./samples { Patchwork, all_pairs, allowed_cases, has_all, pigeonholes, small_model }

const roomy = Limits { dead_ends: 10_000 }

fn ran(values: Case) -> Earlier { Earlier { values, was_run: true } }
fn unrun(values: Case) -> Earlier { Earlier { values, was_run: false } }

// Cases that ignore what's forbidden, and sometimes lack a parameter.
fn earlier_cases(model: Model, seed: u32) -> List<Earlier> {
  var rng = random.new(seed)
  List.filled_by(rng.below(8), _ => {
    present = model.values_of.filter(_ => rng.below(5) > 0)
    values = present.map(choices => choices[rng.below(choices.size)])
    Earlier { values, was_run: rng.chance(0.5) }
  })
}

fn settled_table(plan: Plan, earlier: [Earlier]) -> List<Case> {
  var table = copy plan.added
  for index, case in earlier {
    if plan.standings[index] is :valid { table.push(case.values) }
  }

  table
}

test "a plan agrees with a list of every allowed case" (seed: u32, history: u32) {
  model = small_model(seed)
  (allowed, earlier) = (allowed_cases(model), earlier_cases(model, history))
  plan = make_plan(model, earlier, roomy)
  for index, case in earlier {
    fits = allowed.any(whole => has_all(whole, case.values))
    stays = allowed.has(case.values) or (case.was_run and case.values.size >= 2 and fits)
    expect plan.standings[index] is not :unsettled
    expect (plan.standings[index] is :valid) == stays
  }

  table = settled_table(plan, earlier)
  expect plan.added.all(case => allowed.has(case))
  expect plan.pairs.map(entry => (entry.first, entry.second)) == all_pairs(model)
  for Entry { first, second, status } in plan.pairs {
    is_possible = allowed.any(case => has_all(case, [first, second]))
    expect status == if is_possible { :covered } else { :impossible }
    expect table.any(case => has_all(case, [first, second])) == is_possible
  }
}

fn expect_exact_plan(patchwork: Patchwork, seed: u32) {
  model = patchwork.model

  // Nearly every long random case is forbidden, so most of these have only a few values.
  var rng = random.new(seed), earlier = earlier_cases(model, seed)
  for _ in 0..30 {
    values = rng.sample(model.values_of, 6).map(choices => choices[rng.below(choices.size)])
    earlier.push(ran(values.sorted()))
  }

  plan = make_plan(model, earlier, roomy)
  for index, case in earlier {
    is_usable = case.values.size == model.values_of.size or (case.was_run and case.values.size >= 2)
    expect plan.standings[index] is not :unsettled
    expect (plan.standings[index] is :valid) == (is_usable and patchwork.can_hold(case.values))
  }

  expect plan.added.all(case => case.size == model.values_of.size and patchwork.can_hold(case))
  expect plan.pairs.map(entry => (entry.first, entry.second)) == all_pairs(model)
  table = settled_table(plan, earlier).map(case => Set.of(case))
  for Entry { first, second, status } in plan.pairs {
    is_possible = patchwork.can_hold([first, second])
    expect status == if is_possible { :covered } else { :impossible }
    expect table.any(case => case.has(first) and case.has(second)) == is_possible
  }
}

test "a plan for some 30 parameters settles every pair and every case" (seed: u32) {
  set_time_limit(120s)
  expect_exact_plan(Patchwork(seed, 30), seed)
}

test "so does a plan for nearly 100, which is the most that a definition may have" {
  set_time_limit(120s)
  expect_exact_plan(Patchwork(1, 100), 1)
}

test "a starved search says less, but nothing false" (seed: u32, history: u32, steps: u16) {
  model = small_model(seed)
  (allowed, earlier) = (allowed_cases(model), earlier_cases(model, history))
  plan = make_plan(model, earlier, Limits { dead_ends: 0, steps })
  table = settled_table(plan, earlier)
  expect plan.added.all(case => allowed.has(case))
  expect plan.pairs.map(entry => (entry.first, entry.second)) == all_pairs(model)
  for Entry { first, second, status } in plan.pairs {
    expect (status == :covered) == table.any(case => has_all(case, [first, second]))
    is_possible = allowed.any(case => has_all(case, [first, second]))
    expect status != if is_possible { :impossible } else { :covered }
  }
}

test "each case that leaves is given its reason" {
  model = Model([2, 2, 2], [[1, 3], [0, 4], [2, 5]])
  earlier = [ran([1, 3, 4]), ran([0, 2]), unrun([1, 2]), ran([1]), ran([1, 2]), unrun([0, 3, 5])]
  expect make_plan(model, earlier, roomy).standings == [
    :unfit(:forbidden),
    :unfit(:impossible),
    :unfit(:incomplete),
    :unfit(:incomplete),
    :valid,
    :valid,
  ]
}

test "a case that was run stays until it's shown to be invalid" {
  model = pigeonholes(2, 6)
  expect make_plan(model, [ran([0, 2])], Limits { dead_ends: 1 }).standings == [:unsettled]
  expect make_plan(model, [ran([0, 2])], roomy).standings == [:unfit(:impossible)]
}

test "kept cases count toward the limit on a table" {
  (model, limits) = (Model([1, 2], []), Limits { ..roomy, cases: 2 })
  expect make_plan(model, [ran([0, 1])], limits).added == [[0, 2]]
  expect make_plan(model, [ran([0, 1]), ran([0, 1])], limits) fails TooManyCases {}
  expect make_plan(model, [ran([0, 1]), ran([0, 1]), ran([0, 2])], limits) fails TooManyCases {}
}

test "an unsettled case counts toward that limit too, though it covers nothing" {
  // The first value can't go with either value of the third parameter and either of the fourth.
  model = Model([2, 1, 2, 2], [[0, 3, 5], [0, 3, 6], [0, 4, 5], [0, 4, 6]])
  earlier = [ran([0, 2])]
  plan = make_plan(model, earlier, Limits { dead_ends: 0, cases: 5 })
  expect plan.standings == [:unsettled] and plan.added.size == 4
  expect make_plan(model, earlier, Limits { dead_ends: 0, cases: 4 }) fails TooManyCases {}
}

test "wanted cases are added first, and no other is added for their pairs" {
  plan = make_plan(Model([2, 2], []), [ran([0, 2])], roomy, [[1, 3], [0, 2], [0, 3]])
  expect plan.added == [[1, 3], [0, 2], [0, 3], [1, 2]]
}

test "a wanted case covers pairs that the search can't, and counts toward the limit" {
  (model, limits) = (Model([2, 2], []), Limits { dead_ends: 0, steps: 0, cases: 2 })
  plan = make_plan(model, [ran([0, 2])], limits, [[0, 3]])
  expect plan.pairs.map(entry => entry.status) == [:covered, :covered, :undecided, :undecided]
  expect make_plan(model, [ran([0, 2])], limits, [[0, 3], [1, 2]]) fails TooManyCases {}
}
