// Lemmas that secret timers make no difference to what the story does with the public ones.
part of story

// These spec functions only name what the code works out, so that the lemmas can compare two runs.
// The story's own rules are stated without them.

// All that an action does to the story.
pub spec fn has_passed_time(was: Story, is_now: Story, name: Str, action: Action) -> Bool {
  start = was.groups.get(name) else return false
  goal = Minute.of(start.now + action.left) else return false
  name.size <= Size.max_items()
    and identical(is_now.groups, with_group(was.groups, name, was.outcome(action, goal)))
    and identical(is_now.characters, was.characters)
    and is_now.reminders == was.reminders
    and is_now.effects == still_running(was.effects, was.characters, is_now.groups)
    and is_now.events == still_coming(was.events, is_now.groups)
}

// What ends, and in which order, when the clocks move on to those of these groups.
pub spec fn Story.endings_by(self, groups: Map<GroupName, Group>) -> [Ending] {
  expiries(@effects, @characters, groups) + happenings(@events, groups)
}

spec fn still_running(
  effects: [Effect],
  characters: Map<CharacterName, GroupName>,
  groups: Map<GroupName, Group>,
) -> [Effect] {
  effects.filter(effect => has_time_left(effect, characters, groups))
}

spec fn expiries(
  effects: [Effect],
  characters: Map<CharacterName, GroupName>,
  groups: Map<GroupName, Group>,
) -> [Ending] {
  expired = effects.filter(effect => not has_time_left(effect, characters, groups))
  insertion_sorted(expired).map(effect => Ending.expired(effect))
}

spec fn still_coming(events: [Event], groups: Map<GroupName, Group>) -> [Event] {
  events.filter(event => any _, group in groups { group.now < event.at })
}

pub spec fn happenings(events: [Event], groups: Map<GroupName, Group>) -> [Ending] {
  events
    .filter(event => every _, group in groups { group.now >= event.at })
    .map(event => Ending.happened(event))
}

// `soonest_first` is a stable sort, so leaving out the secret effects doesn't reorder the others.
// That's shown for this insertion sort, which gives the same list as any other stable sort.
pub spec fn insertion_sorted(effects: [Effect]) -> [Effect] {
  claim result.size == effects.size
  claim result.sorted((a, b) => a.ends < b.ends)

  last = effects.last() else return []
  earlier = insertion_sorted(effects[..effects.size - 1])
  inserted(earlier, place_for(earlier, last.ends), last)
}

// The place after every effect that ends by this minute.
spec fn place_for(sorted: [Effect], ends: Int) -> Int {
  claim 0 <= result <= sorted.size
  claim every at in result..sorted.size { sorted[at].ends > ends }
  claim result == 0 or sorted[result - 1].ends <= ends

  last = sorted.last() else return 0
  if last.ends <= ends { sorted.size } else { place_for(sorted[..sorted.size - 1], ends) }
}

spec fn inserted<T: Exact>(items: [T], place: Int, item: T) -> [T] {
  require 0 <= place <= items.size
  claim result.size == items.size + 1
  claim every at in 0..result.size {
    identical(
      result[at],
      if at < place { items[at] } else if at == place { item } else { items[at - 1] },
    )
  }

  items[..place] + [item] + items[place..]
}

// Where each of the sorted effects came from.
spec fn sources(effects: [Effect]) -> [Int] {
  spec sorted = insertion_sorted(effects)
  claim result.size == effects.size
  claim every at, source in result { 0 <= source < effects.size and sorted[at] == effects[source] }
  claim every source: Int { result.count_of(source) == Int(0 <= source < effects.size) }
  claim every later in 0..result.size {
    every at in 0..later {
      result[at] < result[later] or sorted[at].ends < sorted[later].ends
    }
  }

  last = effects.last() else return []
  rest = effects[..effects.size - 1]
  inserted(sources(rest), place_for(insertion_sorted(rest), last.ends), rest.size)
}

proof fn only_stable_order(sorted: [Effect], effects: [Effect]) {
  require sorted.sorted((a, b) => a.ends < b.ends)
  require keeps_ties(sorted, effects, (a, b) => a.ends < b.ends)
  claim sorted == insertion_sorted(effects)

  keeps_ties_by_indexes(
    insertion_sorted(effects),
    effects,
    sources(effects),
    (a, b) => a.ends < b.ends,
  )
  stable_sorts_agree(sorted, insertion_sorted(effects), effects, (a, b) => a.ends < b.ends)
}

proof fn place_is_between(early: [Effect], late: [Effect], ends: Int) {
  require every effect in early { effect.ends <= ends }
  require every effect in late { effect.ends > ends }
  claim place_for(early + late, ends) == early.size
}

proof fn sorting_ignores_secrets(effects: [Effect]) {
  claim public_effects(insertion_sorted(effects)) == insertion_sorted(public_effects(effects))

  if effects.last() is some(last) {
    rest = effects[..effects.size - 1]
    sorting_ignores_secrets(rest)
    earlier = insertion_sorted(rest)
    place = place_for(earlier, last.ends)
    (early, late) = (public_effects(earlier[..place]), public_effects(earlier[place..]))
    prove public_effects(insertion_sorted(effects)) == early + public_effects([last]) + late
    place_is_between(early, late, last.ends)
  }
}

pub proof fn filters_commute<T: Exact>(items: [T], first: fn(T) -> Bool, second: fn(T) -> Bool) {
  claim identical(items.filter(first).filter(second), items.filter(second).filter(first))
}

proof fn expiry_ignores_secrets(
  effects: [Effect],
  characters: Map<CharacterName, GroupName>,
  groups: Map<GroupName, Group>,
) {
  claim public_effects(still_running(effects, characters, groups))
    == still_running(public_effects(effects), characters, groups)
  claim public_endings(expiries(effects, characters, groups))
    == expiries(public_effects(effects), characters, groups)

  filters_commute(
    effects,
    effect => has_time_left(effect, characters, groups),
    effect => not effect.label.is_secret,
  )
  filters_commute(
    effects,
    effect => not has_time_left(effect, characters, groups),
    effect => not effect.label.is_secret,
  )
  expired = effects.filter(effect => not has_time_left(effect, characters, groups))
  sorting_ignores_secrets(expired)
  public_expiries(insertion_sorted(expired))
}

proof fn public_expiries(effects: [Effect]) {
  claim public_endings(effects.map(effect => Ending.expired(effect)))
    == public_effects(effects).map(effect => Ending.expired(effect))
}

proof fn public_happenings(events: [Event]) {
  claim public_endings(events.map(event => Ending.happened(event)))
    == public_events(events).map(event => Ending.happened(event))
}

pub proof fn happenings_ignore_secrets(
  these: [Event],
  those: [Event],
  groups: Map<GroupName, Group>,
) {
  require public_events(these) == public_events(those) and have_same_minutes(these, those)
  claim public_events(still_coming(these, groups)) == public_events(still_coming(those, groups))
  claim have_same_minutes(still_coming(these, groups), still_coming(those, groups))
  claim public_endings(happenings(these, groups)) == public_endings(happenings(those, groups))

  reaching_ignores_secrets(these, groups)

  // The other list has the same public events.
  reaching_ignores_secrets(those, groups)
}

proof fn reaching_ignores_secrets(events: [Event], groups: Map<GroupName, Group>) {
  claim public_events(still_coming(events, groups)) == still_coming(public_events(events), groups)
  claim public_endings(happenings(events, groups)) == happenings(public_events(events), groups)

  filters_commute(
    events,
    event => any _, group in groups { group.now < event.at },
    event => not event.label.is_secret,
  )
  filters_commute(
    events,
    event => every _, group in groups { group.now >= event.at },
    event => not event.label.is_secret,
  )
  public_happenings(events.filter(event => every _, group in groups { group.now >= event.at }))
}

// If only items that a filter keeps can match, then the first match is the same with or without it.
proof fn first_match_is_kept<T: Exact>(
  items: [T],
  is_kept: fn(T) -> Bool,
  matches: fn(T) -> Bool,
  at: Int,
  other: T,
) {
  spec kept = items.filter(is_kept)
  spec place = items[..at].filter(is_kept).size

  require items.find_where(matches) == at and is_kept(items[at]) and is_kept(other)

  claim kept.find_where(matches) == place and identical(kept[place], items[at])
  claim identical(items.without(at).filter(is_kept), kept.without(place))
  claim identical(items.with_item_at(at, other).filter(is_kept), kept.with_item_at(place, other))

  (before, after) = (items[..at], items[at + 1..])
  prove identical(kept, before.filter(is_kept) + [items[at]] + after.filter(is_kept))
  prove identical(items.without(at), before + after)
  prove identical(items.with_item_at(at, other), before + [other] + after)
}

pub proof fn actions_agree(
  one: Story,
  other: Story,
  one_after: Story,
  other_after: Story,
  name: Str,
  action: Action,
) {
  require secrecy.look_alike(one, other)
  require has_passed_time(one, one_after, name, action)
  require has_passed_time(other, other_after, name, action)
  claim secrecy.look_alike(one_after, other_after)
  claim public_endings(one.endings_by(one_after.groups))
    == public_endings(other.endings_by(other_after.groups))

  // A secret event stops the action at the same minute in both.
  prove every goal: Minute { one.first_stop(goal) == other.first_stop(goal) }

  (characters, groups) = (one_after.characters, one_after.groups)
  prove identical(other_after.groups, groups)
  expiry_ignores_secrets(one.effects, characters, groups)
  expiry_ignores_secrets(other.effects, characters, groups)
  happenings_ignore_secrets(one.events, other.events, groups)
}

pub proof fn finds_public_effect(effects: [Effect], carrier: Str, label: Label, receiver: Text) {
  spec public = public_effects(effects)

  require not label.is_secret

  claim if effects.find_where(effect => effect.carrier == carrier and effect.label.matches(label))
      is some(at) {
    given = Effect { ..effects[at], carrier: receiver }
    public.find_where(effect => effect.carrier == carrier and effect.label.matches(label))
        is some(place)
      and public[place] == effects[at]
      and public_effects(effects.without(at)) == public.without(place)
      and public_effects(effects.with_item_at(at, given)) == public.with_item_at(place, given)
  }

  if effects.find_where(effect => effect.carrier == carrier and effect.label.matches(label))
      is some(at) {
    first_match_is_kept(
      effects,
      effect => not effect.label.is_secret,
      effect => effect.carrier == carrier and effect.label.matches(label),
      at,
      Effect { ..effects[at], carrier: receiver },
    )
  }
}

pub proof fn finds_public_event(events: [Event], label: Label) {
  spec public = public_events(events)

  require not label.is_secret

  claim if events.find_where(event => event.label.matches(label)) is some(at) {
    public.find_where(event => event.label.matches(label)) is some(place)
      and public[place] == events[at]
      and public_events(events.without(at)) == public.without(place)
      and have_same_minutes(events.without(at), events)
  }

  if events.find_where(event => event.label.matches(label)) is some(at) {
    first_match_is_kept(
      events,
      event => not event.label.is_secret,
      event => event.label.matches(label),
      at,
      events[at],
    )
  }
}

pub proof fn same_groups_wait(one: Story, other: Story) {
  require secrecy.look_alike(one, other)
  claim every _, group in one.groups { one.is_waiting(group) == other.is_waiting(group) }
  claim if one.waiting_groups() returns these and other.waiting_groups() returns those {
    identical(these, those)
  }

  names = one.groups.keys()
  filter_same(
    names,
    name => one.is_waiting(one.groups[name]),
    name => other.is_waiting(other.groups[name]),
  )
}
