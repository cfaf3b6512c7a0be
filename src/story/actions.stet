// Spending time: whose turn it is, and beginning, holding, resuming and dropping an action.
part of story

// Returns the group that should play next. Of several that tie, it's the oldest.
pub fn Story.next_to_play(self) -> GroupName {
  claim @groups.has(result)
  claim every _, group in @groups { @groups[result].now <= group.now }
  claim every event in @events { @groups[result].now < event.at }

  @groups.keys().min_by(name => @groups[name].now) else panic("a story always has a group")
}

pub fn Story.act(edit self, name: Str, action: Action) -> List<Ending> {
  claim succeeds
    == old (@groups.get(name) is some(group)
      and group.held is none
      and group.now + action.left <= last_minute)
  claim if succeeds { has_advanced(old self, self, name, action) }
  claim if succeeds { has_kept(old self, self, name, action) }
  claim if succeeds { lists_what_ended(result, old self, self) }
  claim if succeeds and action.is_explore { is_never_in_the_dark(old self, self, name) }

  if @group(name).held is not none { fail Refusal.has_held_action(name) }
  @advance(name, action)
}

// A held action never goes on by itself, since the event may have changed the group's mind.
pub fn Story.resume(edit self, name: Str) -> List<Ending> {
  claim succeeds
    == old (@groups.get(name) is some(group)
      and group.held is not none
      and every event in @events { event.at != group.now })
  claim if succeeds {
    (old @groups)[name].held is some(action)
      and has_advanced(old self, self, name, action)
      and has_kept(old self, self, name, action)
  }

  claim if succeeds { lists_what_ended(result, old self, self) }
  claim if succeeds and (old @groups)[name].held?.is_explore == true {
    is_never_in_the_dark(old self, self, name)
  }

  action = copy @held_action(name)
  if @is_waiting(@group(name)) { fail Refusal.still_waiting(name) }
  @advance(name, action)
}

pub fn Story.held_action(self, name: Str) -> Action {
  @group(name).held else fail Refusal.nothing_is_held(name)
}

pub fn Story.drop_action(edit self, name: Str) -> Action {
  claim succeeds == old (@groups.get(name) is some(group) and group.held is not none)
  claim if succeeds {
    (old @groups)[name].held == result and @groups[name].held is none
  }

  claim every other, group in old @groups { other == name or @groups.get(other) == group }

  action = copy @held_action(name)
  @groups[name].held = none
  action
}

// The group has spent part of the action and holds the rest, and no other group has moved. Only an
// event stops it short, or in an explore the end of a public effect that it carried. An explore
// goes past no such end.
spec fn has_advanced(was: Story, is_now: Story, name: Str, action: Action) -> Bool {
  start = was.groups.get(name) else return false
  end = is_now.groups.get(name) else return false
  end.now + (end.held?.left else 0) == start.now + action.left
    and start.now <= end.now
    and (end.held?.name else action.name) == action.name
    and (end.held?.is_explore else action.is_explore) == action.is_explore
    and (end.held is none
      or (any event in was.events { event.at == end.now })
      or action.is_explore
        and any effect in was.effects { was.is_seen_in(effect, name) and effect.ends == end.now })
    and (not action.is_explore
      or every effect in was.effects { not was.is_seen_in(effect, name) or end.now <= effect.ends })
    and every other, group in was.groups { other == name or is_now.groups.get(other) == group }
}

// The effect is public, and is carried in this group.
spec fn Story.is_seen_in(self, effect: Effect, name: Str) -> Bool {
  not effect.label.is_secret and @characters.get(effect.carrier) == name
}

// If a public effect is gone, the group hasn't walked a minute without it.
spec fn is_never_in_the_dark(was: Story, is_now: Story, name: Str) -> Bool {
  every effect in public_effects(was.effects) {
    is_now.effects.has(effect) or is_now.groups.get(name)?.now == effect.ends
  }
}

// Unless an event has just happened, the action is unsettled, with the minute and the effects that
// the group began it with, and the other groups' actions are as they were.
spec fn has_kept(was: Story, is_now: Story, name: Str, action: Action) -> Bool {
  if is_now.events.size < was.events.size { return is_now.unsettled.size == 0 }
  stint = is_now.unsettled.get(name) else return false
  stint.action_name == action.name
    and stint.is_explore == action.is_explore
    and was.groups.get(name)?.now == stint.began
    and stint.effects == was.effects.filter(effect => was.characters.get(effect.carrier) == name)
    and every other: Text {
      other == name or is_now.unsettled.get(other) == was.unsettled.get(other)
    }
}

// Each timer that has left the story is in the list, once, and no other is. Two timers may be alike
// in every way, so this counts them.
spec fn lists_what_ended(endings: [Ending], was: Story, is_now: Story) -> Bool {
  (every event: Event {
    endings.count_of(:happened(event)) == was.events.count_of(event) - is_now.events.count_of(event)
  })
    and every effect: Effect {
      endings.count_of(:expired(effect))
        == was.effects.count_of(effect) - is_now.effects.count_of(effect)
    }
}

fn Story.advance(edit self, name: Str, action: Action) -> List<Ending> {
  claim if succeeds { lists_what_ended(result, old self, self) }
  claim if succeeds { has_passed_time(old self, self, name, action) }
  claim if succeeds { has_kept(old self, self, name, action) }
  claim if succeeds { result == (old self).endings_by(@groups) }
  claim if fails and @groups.has(name) { fails Refusal.past_the_last_minute }

  began = @group(name).now
  goal = after(began, action.left)
  stint = Stint {
    action_name: action.name,
    is_explore: action.is_explore,
    began,
    effects: @carried_in(name),
  }

  @groups = with_group(@groups, name, @outcome(name, action, goal))
  @unsettled[name] = stint
  take_expired(edit @effects, @characters, @groups)
    + take_reached(edit @events, edit @unsettled, @groups)
}

// Returns the group once it has gone as far toward the action's end as it can without stopping.
fn Story.outcome(self, name: Str, action: Action, goal: Minute) -> Group {
  stop = @first_stop(if action.is_explore { @first_expiry(name, goal) } else { goal })
  held: Action? = if stop < goal { Action { ..action, left: goal - stop } } else { none }
  Group { now: stop, held }
}

// A proof can't edit a Map, so `has_passed_time` calls this too.
fn with_group(
  take groups: Map<GroupName, Group>,
  name: Str,
  group: Group,
) -> Map<GroupName, Group> {
  groups[name] = group
  groups
}

// Returns the minute of the first event, or the goal if that's sooner.
fn Story.first_stop(self, goal: Minute) -> Minute {
  claim result <= goal and every event in @events { result <= event.at }
  claim result == goal or any event in @events { result == event.at }

  min(goal, @events.map(event => event.at).min() else goal)
}

// Returns the minute at which a group's first public effect runs out, or the goal if that's sooner.
// To stop for a secret one would show players that it's there.
fn Story.first_expiry(self, name: Str, goal: Minute) -> Minute {
  claim result <= goal
    and every effect in @effects { not @is_seen_in(effect, name) or result <= effect.ends }
  claim result == goal
    or any effect in @effects { @is_seen_in(effect, name) and result == effect.ends }

  public = @carried_in(name).filter(effect => not effect.label.is_secret)
  min(goal, public.map(effect => effect.ends).min() else goal)
}
