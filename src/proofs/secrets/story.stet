// Lemmas that secret timers make no difference to what the story does with the public ones. They go
// from timers running out to actions, winding back, and finding a timer by its name.
part of story

proof fn expiry_ignores_secrets(
  effects: [Effect],
  characters: Map<CharacterName, GroupName>,
  groups: Map<GroupName, Group>,
) {
  claim public_effects(still_running(effects, characters, groups))
    == still_running(public_effects(effects), characters, groups)
  claim public_endings(expiries(effects, characters, groups))
    == expiries(public_effects(effects), characters, groups)

  lists.filters_commute(
    effects,
    effect => has_time_left(effect, characters, groups),
    effect => not effect.label.is_secret,
  )
  lists.filters_commute(
    effects,
    effect => not has_time_left(effect, characters, groups),
    effect => not effect.label.is_secret,
  )
  expired = effects.filter(effect => not has_time_left(effect, characters, groups))
  sorting_ignores_secrets(expired, effect => effect.ends)
  public_expiries(insertion_sorted(expired, effect => effect.ends))
}

proof fn public_expiries(effects: [Effect]) {
  claim public_endings(effects.map(effect => Ending.expired(effect)))
    == public_effects(effects).map(effect => Ending.expired(effect))
}

pub proof fn happenings_ignore_secrets(
  these: [Event],
  those: [Event],
  groups: Map<GroupName, Group>,
) {
  require public_events(these) == public_events(those) and have_same_minutes(these, those)
  claim public_events(still_coming(these, groups)) == public_events(still_coming(those, groups))
  claim have_same_minutes(still_coming(these, groups), still_coming(those, groups))
  claim public_endings(happenings(these, groups)) == public_endings(happenings(those, groups))
  claim (still_coming(these, groups).size < these.size)
    == (still_coming(those, groups).size < those.size)

  // It has to hold each way round.
  one_happens_in_both(these, those, groups)
  one_happens_in_both(those, these, groups)
  reaching_ignores_secrets(these, groups)

  // The other list has the same public events.
  reaching_ignores_secrets(those, groups)
}

proof fn one_happens_in_both(these: [Event], those: [Event], groups: Map<GroupName, Group>) {
  require public_events(these) == public_events(those) and have_same_minutes(these, those)
  claim if still_coming(these, groups).size < these.size {
    still_coming(those, groups).size < those.size
  }

  prove every event in these {
    any twin in those { twin.at == event.at }
  }
}

proof fn reaching_ignores_secrets(events: [Event], groups: Map<GroupName, Group>) {
  claim public_events(still_coming(events, groups)) == still_coming(public_events(events), groups)
  claim public_endings(happenings(events, groups)) == happenings(public_events(events), groups)

  lists.filters_commute(
    events,
    event => any _, group in groups { group.now < event.at },
    event => not event.label.is_secret,
  )
  lists.filters_commute(
    events,
    event => every _, group in groups { group.now >= event.at },
    event => not event.label.is_secret,
  )
  public_happenings(events.filter(event => every _, group in groups { group.now >= event.at }))
}

proof fn public_happenings(events: [Event]) {
  claim public_endings(events.map(event => Ending.happened(event)))
    == public_events(events).map(event => Ending.happened(event))
}

pub proof fn same_groups_wait(one: Story, other: Story) {
  require secrecy.look_alike(one, other)
  claim every _, group in one.groups { one.is_waiting(group) == other.is_waiting(group) }
  claim if one.waiting_groups() returns these and other.waiting_groups() returns those {
    identical(these, those)
  }

  names = one.groups.keys()
  filter_same(
    names,
    name => one.is_waiting(one.groups[name]),
    name => other.is_waiting(other.groups[name]),
  )
}

// Two stories that look alike still do after the same action, and the same public timers end.
pub proof fn passing_time_keeps_secrets(
  one: Story,
  other: Story,
  one_after: Story,
  other_after: Story,
  name: Str,
  action: Action,
) {
  require secrecy.look_alike(one, other)
  require has_passed_time(one, one_after, name, action)
  require has_passed_time(other, other_after, name, action)
  claim secrecy.look_alike(one_after, other_after)
  claim public_endings(one.endings_by(one_after.groups))
    == public_endings(other.endings_by(other_after.groups))

  // A secret event stops the action at the same minute in both.
  prove every goal: Minute { one.first_stop(goal) == other.first_stop(goal) }

  // A secret effect stops it in neither.
  same_public_effects_are_carried(one, other, name)
  prove every goal: Minute {
    one.first_expiry(name, goal) == other.first_expiry(name, goal)
  }

  (characters, groups) = (one_after.characters, one_after.groups)
  expiry_ignores_secrets(one.effects, characters, groups)
  expiry_ignores_secrets(other.effects, characters, groups)
  happenings_ignore_secrets(one.events, other.events, groups)
}

pub proof fn same_public_effects_are_carried(one: Story, other: Story, name: Str) {
  require identical(one.characters, other.characters)
  require public_effects(one.effects) == public_effects(other.effects)
  claim public_effects(one.spec_carried_in(name)) == public_effects(other.spec_carried_in(name))

  characters = one.characters
  lists.filters_commute(
    one.effects,
    effect => characters.get(effect.carrier) == name,
    effect => not effect.label.is_secret,
  )

  // The other story has the same public effects.
  lists.filters_commute(
    other.effects,
    effect => characters.get(effect.carrier) == name,
    effect => not effect.label.is_secret,
  )
}

pub proof fn same_minutes_are_open(one: Story, other: Story) {
  require secrecy.look_alike(one, other)
  claim every minute: Int {
    one.can_wind_back_to(minute) == other.can_wind_back_to(minute)
  }

  claim if one.earliest_interrupt() returns this and other.earliest_interrupt() returns that {
    this == that
  }
}

// Wound back to one minute, two stories that look alike have the same groups and public effects.
pub proof fn going_back_keeps_secrets(
  one: Story,
  other: Story,
  one_after: Story,
  other_after: Story,
  minute: Minute,
) {
  require secrecy.look_alike(one, other)
  require has_gone_back(one, one_after, minute) and has_gone_back(other, other_after, minute)
  claim identical(one_after.groups, other_after.groups)
  claim public_effects(one_after.effects) == public_effects(other_after.effects)
  claim public_endings(one_after.reminders) == public_endings(other_after.reminders)

  names = one.groups.keys()
  wound_groups_agree(one, other, names, minute)
  prove every name in names {
    public_effects(one.spec_carried_at(name, minute))
      == public_effects(other.spec_carried_at(name, minute))
  } by {
    same_public_effects_were_carried(one, other, name, minute)
  }

  lists.pieces_agree(
    names,
    name => one.spec_carried_at(name, minute),
    name => other.spec_carried_at(name, minute),
    effect => not effect.label.is_secret,
  )
  sorting_ignores_secrets(one.all_carried_at(minute), effect => rank(effect))
  sorting_ignores_secrets(other.all_carried_at(minute), effect => rank(effect))
  reminders_ignore_secrets(one.reminders, one_after.effects)
  reminders_ignore_secrets(other.reminders, other_after.effects)
}

proof fn wound_groups_agree(one: Story, other: Story, names: [GroupName], minute: Minute) {
  require identical(one.groups, other.groups)
    and secrecy.have_same_stints(one.unsettled, other.unsettled)
  claim identical(one.wound_groups(names, minute), other.wound_groups(names, minute))

  if names.last() is some(name) {
    wound_groups_agree(one, other, names[..names.size - 1], minute)
  }
}

proof fn same_public_effects_were_carried(one: Story, other: Story, name: Str, minute: Minute) {
  require secrecy.look_alike(one, other)
  claim public_effects(one.spec_carried_at(name, minute))
    == public_effects(other.spec_carried_at(name, minute))

  same_public_effects_are_carried(one, other, name)
  if one.unsettled.get(name) is some(stint) and other.unsettled.get(name) is some(twin) {
    lists.filters_commute(
      stint.effects,
      effect => effect.ends > minute,
      effect => not effect.label.is_secret,
    )
    lists.filters_commute(
      twin.effects,
      effect => effect.ends > minute,
      effect => not effect.label.is_secret,
    )
  }
}

proof fn reminders_ignore_secrets(reminders: [Ending], effects: [Effect]) {
  claim public_endings(still_over(reminders, effects))
    == still_over(public_endings(reminders), public_effects(effects))
}

pub proof fn finds_public_effect(effects: [Effect], carrier: Str, label: Label, receiver: Text) {
  spec public = public_effects(effects)

  require not label.is_secret

  claim if effects.find_where(effect => effect.carrier == carrier and effect.label.matches(label))
      is some(at) {
    given = Effect { ..effects[at], carrier: receiver }
    public.find_where(effect => effect.carrier == carrier and effect.label.matches(label))
        is some(place)
      and public[place] == effects[at]
      and public_effects(effects.without(at)) == public.without(place)
      and public_effects(effects.with_item_at(at, given)) == public.with_item_at(place, given)
  }

  if effects.find_where(effect => effect.carrier == carrier and effect.label.matches(label))
      is some(at) {
    lists.first_match_is_kept(
      effects,
      effect => not effect.label.is_secret,
      effect => effect.carrier == carrier and effect.label.matches(label),
      at,
      Effect { ..effects[at], carrier: receiver },
    )
  }
}

pub proof fn finds_public_event(events: [Event], label: Label) {
  spec public = public_events(events)

  require not label.is_secret

  claim if events.find_where(event => is_soonest(event, events, label)) is some(at) {
    public.find_where(event => is_soonest(event, public, label)) is some(place)
      and public[place] == events[at]
      and public_events(events.without(at)) == public.without(place)
      and have_same_minutes(events.without(at), events)
  }

  if events.find_where(event => is_soonest(event, events, label)) is some(at) {
    // No secret event has this name, so none can come sooner.
    prove every event in events {
      is_soonest(event, events, label) == is_soonest(event, public, label)
    }

    lists.first_match_is_kept(
      events,
      event => not event.label.is_secret,
      event => is_soonest(event, public, label),
      at,
      events[at],
    )
  }
}
