// Models for tests, and a slow way to list their allowed cases that uses none of the real code.
import random
import ./model { Case, Model, Value }

// Up to 5 parameters of up to 4 values, with up to 11 forbidden combinations of 1 to 3 values.
pub fn small_model(seed: u32) -> Model {
  var rng = random.new(seed)
  sizes = List.filled_by(rng.between(2, 5), _ => Size(rng.between(1, 4)))
  values_of = Model(sizes, []).values_of
  forbidden = List.filled_by(rng.below(12), _ => {
    size = if rng.below(10) == 0 { 1 } else { min(rng.between(2, 3), sizes.size) }
    rng.sample(values_of, size).map(values => values[rng.below(values.size)])
  })

  Model(sizes, forbidden)
}

// After `free` unconstrained parameters come some that all have to differ, and have one value too
// few for that. No case is allowed, and a search takes about `holes` factorial dead ends to see it.
pub fn pigeonholes(free: Size, holes: Size) -> Model {
  sizes = List.filled(free, Size(2)) + List.filled(holes + 1, holes)
  values_of = Model(sizes, []).values_of
  var forbidden = List<List<Value>>()
  for one in free..sizes.size {
    for other in free..one {
      for hole in 0..holes {
        forbidden.push([values_of[one][hole], values_of[other][hole]])
      }
    }
  }

  Model(sizes, forbidden)
}

// Small models side by side, as one that's far too large to list the cases of. No forbidden
// combination spans two of them, so `can_hold` only has to list each one's cases.
pub type Patchwork { pub model: Model, patches: List<Patch> }

// `allowed` is numbered as in the whole model, where the patch's values are `first..end`.
data Patch { first: Value, end: Value, allowed: List<Case> }

// It has nearly `size` parameters, and allows some case.
pub fn Patchwork.new(seed: u32, size: Size) -> Patchwork {
  var rng = random.new(seed), sizes = List<Size>(), forbidden = List<List<Value>>()
  var patches = List<Patch>()
  loop {
    small = small_model(u32(rng.below(1 << 32)))
    if sizes.size + small.values_of.size > size { break }
    if allowed_cases(small).is_empty() { continue }
    first = Value(sizes.sum())
    sizes.extend(small.values_of.map(values => values.size))
    forbidden.extend(moved_up(small.forbidden, first))
    patches.push(Patch { first, end: sizes.sum(), allowed: moved_up(allowed_cases(small), first) })
  }

  Patchwork { model: Model(sizes, forbidden), patches }
}

fn moved_up(lists: [List<Value>], by: Size) -> List<List<Value>> {
  lists.map(values => values.map(value => Value(value + by)))
}

// Returns true if some allowed case holds all of these values.
pub fn Patchwork.can_hold(self, values: [Value]) -> Bool {
  @patches.all(patch => {
    own = values.filter(value => patch.first <= value < patch.end)
    patch.allowed.any(case => has_all(case, own))
  })
}

pub fn has_all(case: [Value], values: [Value]) -> Bool { values.all(value => case.has(value)) }

pub fn allowed_cases(model: Model) -> List<Case> {
  var cases: List<Case> = [[]]
  for values in model.values_of {
    cases = cases.flat_map(case => values.map(value => case + [value]))
  }

  cases.filter(case => not model.forbidden.any(combination => has_all(case, combination)))
}

pub fn all_pairs(model: Model) -> List<(Value, Value)> {
  var pairs = List<(Value, Value)>()
  for parameter, values in model.values_of {
    for first in values {
      for others in model.values_of[parameter + 1..] {
        for second in others { pairs.push((first, second)) }
      }
    }
  }

  pairs
}
