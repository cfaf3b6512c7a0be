// `soonest_first` is a stable sort, so leaving out the secret effects doesn't reorder the others.
// That's shown for an insertion sort, which gives the same list as any other stable sort.
part of story

pub spec fn insertion_sorted(effects: [Effect]) -> [Effect] {
  claim result.size == effects.size
  claim result.sorted((a, b) => a.ends < b.ends)

  last = effects.last() else return []
  earlier = insertion_sorted(effects[..effects.size - 1])
  inserted(earlier, place_for(earlier, last.ends), last)
}

// The place after every effect that ends by this minute.
spec fn place_for(sorted: [Effect], ends: Int) -> Int {
  claim 0 <= result <= sorted.size
  claim every at in result..sorted.size { sorted[at].ends > ends }
  claim result == 0 or sorted[result - 1].ends <= ends

  last = sorted.last() else return 0
  if last.ends <= ends { sorted.size } else { place_for(sorted[..sorted.size - 1], ends) }
}

spec fn inserted<T: Exact>(items: [T], place: Int, item: T) -> [T] {
  require 0 <= place <= items.size
  claim result.size == items.size + 1
  claim every at in 0..result.size {
    identical(
      result[at],
      if at < place { items[at] } else if at == place { item } else { items[at - 1] },
    )
  }

  items[..place] + [item] + items[place..]
}

// Where each of the sorted effects came from.
spec fn sources(effects: [Effect]) -> [Int] {
  spec sorted = insertion_sorted(effects)
  claim result.size == effects.size
  claim every at, source in result { 0 <= source < effects.size and sorted[at] == effects[source] }
  claim every source: Int { result.count_of(source) == Int(0 <= source < effects.size) }
  claim every later in 0..result.size {
    every at in 0..later {
      result[at] < result[later] or sorted[at].ends < sorted[later].ends
    }
  }

  last = effects.last() else return []
  rest = effects[..effects.size - 1]
  inserted(sources(rest), place_for(insertion_sorted(rest), last.ends), rest.size)
}

proof fn only_stable_order(sorted: [Effect], effects: [Effect]) {
  require sorted.sorted((a, b) => a.ends < b.ends)
  require keeps_ties(sorted, effects, (a, b) => a.ends < b.ends)
  claim sorted == insertion_sorted(effects)

  keeps_ties_by_indexes(
    insertion_sorted(effects),
    effects,
    sources(effects),
    (a, b) => a.ends < b.ends,
  )
  stable_sorts_agree(sorted, insertion_sorted(effects), effects, (a, b) => a.ends < b.ends)
}

proof fn place_is_between(early: [Effect], late: [Effect], ends: Int) {
  require every effect in early { effect.ends <= ends }
  require every effect in late { effect.ends > ends }
  claim place_for(early + late, ends) == early.size
}

pub proof fn sorting_ignores_secrets(effects: [Effect]) {
  claim public_effects(insertion_sorted(effects)) == insertion_sorted(public_effects(effects))

  if effects.last() is some(last) {
    rest = effects[..effects.size - 1]
    sorting_ignores_secrets(rest)
    earlier = insertion_sorted(rest)
    place = place_for(earlier, last.ends)
    (early, late) = (public_effects(earlier[..place]), public_effects(earlier[place..]))
    prove public_effects(earlier) == early + late
    prove public_effects(insertion_sorted(effects)) == early + public_effects([last]) + late
    prove public_effects(effects) == public_effects(rest) + public_effects([last])
    place_is_between(early, late, last.ends)
  }
}
