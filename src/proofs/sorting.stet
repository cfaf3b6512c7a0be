// The order of sorted effects, and that secret ones make no difference to it.
part of story

// Puts the serials' order in one number. A serial's `secret` is a Size, so it's at most 1 << 56,
// and with this factor one step of `public` outweighs it.
spec fn rank(effect: Effect) -> Int { effect.serial.public * (1 << 57) + effect.serial.secret }

// `soonest_first` and `oldest_first` are stable sorts, so leaving out the secret effects doesn't
// reorder the others. That's shown for this insertion sort, which gives the same list as they do.
pub spec fn insertion_sorted(effects: [Effect], key: fn(Effect) -> Int) -> [Effect] {
  claim result.size == effects.size
  claim result.sorted((a, b) => key(a) < key(b))

  last = effects.last() else return []
  earlier = insertion_sorted(effects[..effects.size - 1], key)
  inserted(earlier, place_for(earlier, key, key(last)), last)
}

// The place after every effect whose key is within this bound.
spec fn place_for(sorted: [Effect], key: fn(Effect) -> Int, bound: Int) -> Int {
  claim 0 <= result <= sorted.size
  claim every at in result..sorted.size { key(sorted[at]) > bound }
  claim result == 0 or key(sorted[result - 1]) <= bound

  last = sorted.last() else return 0
  if key(last) <= bound { sorted.size } else { place_for(sorted[..sorted.size - 1], key, bound) }
}

spec fn inserted<T: Exact>(items: [T], place: Int, item: T) -> [T] {
  require 0 <= place <= items.size
  claim result.size == items.size + 1
  claim every at in 0..result.size {
    identical(
      result[at],
      if at < place { items[at] } else if at == place { item } else { items[at - 1] },
    )
  }

  items[..place] + [item] + items[place..]
}

// Where each of the sorted effects came from.
spec fn sources(effects: [Effect], key: fn(Effect) -> Int) -> [Int] {
  spec sorted = insertion_sorted(effects, key)
  claim result.size == effects.size
  claim every at, source in result { 0 <= source < effects.size and sorted[at] == effects[source] }
  claim every source: Int { result.count_of(source) == Int(0 <= source < effects.size) }
  claim every later in 0..result.size {
    every at in 0..later {
      result[at] < result[later] or key(sorted[at]) < key(sorted[later])
    }
  }

  last = effects.last() else return []
  rest = effects[..effects.size - 1]
  inserted(sources(rest, key), place_for(insertion_sorted(rest, key), key, key(last)), rest.size)
}

proof fn only_stable_order(sorted: [Effect], effects: [Effect], key: fn(Effect) -> Int) {
  require sorted.sorted((a, b) => key(a) < key(b))
  require keeps_ties(sorted, effects, (a, b) => key(a) < key(b))
  claim sorted == insertion_sorted(effects, key)

  keeps_ties_by_indexes(
    insertion_sorted(effects, key),
    effects,
    sources(effects, key),
    (a, b) => key(a) < key(b),
  )
  stable_sorts_agree(sorted, insertion_sorted(effects, key), effects, (a, b) => key(a) < key(b))
}

proof fn place_is_between(early: [Effect], late: [Effect], key: fn(Effect) -> Int, bound: Int) {
  require every effect in early { key(effect) <= bound }
  require every effect in late { key(effect) > bound }
  claim place_for(early + late, key, bound) == early.size
}

proof fn sorting_ignores_secrets(effects: [Effect], key: fn(Effect) -> Int) {
  claim public_effects(insertion_sorted(effects, key))
    == insertion_sorted(public_effects(effects), key)

  if effects.last() is some(last) {
    rest = effects[..effects.size - 1]
    sorting_ignores_secrets(rest, key)
    earlier = insertion_sorted(rest, key)
    place = place_for(earlier, key, key(last))
    (early, late) = (public_effects(earlier[..place]), public_effects(earlier[place..]))
    prove public_effects(insertion_sorted(effects, key)) == early + public_effects([last]) + late
    place_is_between(early, late, key, key(last))
  }
}
