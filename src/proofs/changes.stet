// Says exactly what each change does to the story. These spec functions only name what the code
// works out, so that the lemmas can compare two runs. The story's own rules are stated without
// them.
part of story

// All that an action does to the story.
pub spec fn has_passed_time(was: Story, is_now: Story, name: Str, action: Action) -> Bool {
  start = was.groups.get(name) else return false
  goal = Minute.of(start.now + action.left) else return false
  identical(is_now.groups, with_group(was.groups, name, was.outcome(name, action, goal)))
    and identical(is_now.characters, was.characters)
    and is_now.reminders == was.reminders
    and is_now.last_serial == was.last_serial
    and has_kept(was, is_now, name, action)
    and is_now.effects == still_running(was.effects, was.characters, is_now.groups)
    and is_now.events == still_coming(was.events, is_now.groups)
}

// All that setting an event does to the events and the unsettled actions.
pub spec fn has_set(was: Story, is_now: Story, event: Event) -> Bool {
  is_now.events == still_coming(was.events + [event], is_now.groups)
    and if is_now.events.size <= was.events.size {
      is_now.unsettled.size == 0
    } else {
      identical(is_now.unsettled, was.unsettled)
    }
}

// All that winding back does to the story. It leaves the events and the unsettled actions alone.
pub spec fn has_gone_back(was: Story, is_now: Story, minute: Minute) -> Bool {
  identical(is_now.groups, was.wound_groups(was.groups.keys(), minute))
    and identical(is_now.characters, was.characters)
    and is_now.effects == insertion_sorted(was.all_carried_at(minute), effect => rank(effect))
    and is_now.last_serial == was.last_serial
    and is_now.reminders == still_over(was.reminders, is_now.effects)
}

// What ends, and in which order, when the clocks move on to those of these groups.
pub spec fn Story.endings_by(self, groups: Map<GroupName, Group>) -> [Ending] {
  expiries(@effects, @characters, groups) + happenings(@events, groups)
}

spec fn still_running(
  effects: [Effect],
  characters: Map<CharacterName, GroupName>,
  groups: Map<GroupName, Group>,
) -> [Effect] {
  effects.filter(effect => has_time_left(effect, characters, groups))
}

spec fn expiries(
  effects: [Effect],
  characters: Map<CharacterName, GroupName>,
  groups: Map<GroupName, Group>,
) -> [Ending] {
  expired = effects.filter(effect => not has_time_left(effect, characters, groups))
  insertion_sorted(expired, effect => effect.ends).map(effect => Ending.expired(effect))
}

spec fn still_coming(events: [Event], groups: Map<GroupName, Group>) -> [Event] {
  events.filter(event => any _, group in groups { group.now < event.at })
}

pub spec fn happenings(events: [Event], groups: Map<GroupName, Group>) -> [Ending] {
  events
    .filter(event => every _, group in groups { group.now >= event.at })
    .map(event => Ending.happened(event))
}

// The groups, once those with these names have been wound back.
spec fn Story.wound_groups(self, names: [GroupName], minute: Minute) -> Map<GroupName, Group> {
  name = names.last() else return @groups
  earlier = @wound_groups(names[..names.size - 1], minute)
  group = @wound_group(name, minute) else return earlier
  with_group(earlier, name, group)
}

spec fn Story.wound_group(self, name: Str, minute: Minute) -> Group? {
  group = try @groups.get(name)
  if group.now <= minute { return none }
  left = try Span.of(group.now - minute + (group.held?.left else 0))
  Group { now: minute, held: (try @unsettled.get(name)).action(left) }
}

// These two say what `carried_in` and `carried_at` return, without calling them.
pub spec fn Story.spec_carried_in(self, name: Str) -> [Effect] {
  @effects.filter(effect => @characters.get(effect.carrier) == name)
}

spec fn Story.spec_carried_at(self, name: Str, minute: Int) -> [Effect] {
  if (@groups.get(name)?.now else 0) <= minute { return @spec_carried_in(name) }
  stint = @unsettled.get(name) else return []
  stint.effects.filter(effect => effect.ends > minute)
}

spec fn Story.all_carried_at(self, minute: Int) -> [Effect] {
  @groups.keys().flat_map(name => @spec_carried_at(name, minute))
}
