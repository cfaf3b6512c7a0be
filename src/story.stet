// The state of the story, and the rules for changing it. Nothing here reads, writes or words
// anything.
part story/groups, story/winding
part proofs/story, proofs/turns, proofs/winding

import json { Json }
import ./label { Label }
import ./minutes { Minute, Span, last_minute }
import ./secrecy { have_same_minutes, public_effects, public_endings, public_events }
import ./serial { Serial }
import ./viewer { Viewer }

pub type GroupName = Text
pub type CharacterName = Text

// `left` is how long the action has yet to run. An explore also stops when an effect runs out.
pub data Action { name: Text, left: Span, is_explore: Bool = false }

// `held` is the rest of an action that was stopped short.
pub data Group { now: Minute, held: Action? = none }

// Something that's going to happen to everyone.
pub data Event { label: Label, at: Minute }

// A torch or a spell. It runs on its carrier's clock, and `ends` is never changed.
pub data Effect { serial: Serial = Serial {}, label: Label, carrier: CharacterName, ends: Minute }

// A group's latest `do`, `explore` or `resume`. `effects` is what its characters carried as that
// began.
pub data Stint { action_name: Text, is_explore: Bool = false, began: Minute, effects: List<Effect> }

// A timer that has just run out.
pub type Ending = happened(Event) | expired(Effect)

pub fn Ending.is_secret(self) -> Bool {
  match self {
    :happened(event) => event.label.is_secret
    :expired(effect) => effect.label.is_secret
  }
}

pub type Story {
  pub readonly groups: Map<GroupName, Group>,
  pub readonly characters: Map<CharacterName, GroupName> = Map(),
  pub readonly events: List<Event> = [],
  pub readonly effects: List<Effect> = [],  // oldest first
  pub readonly last_serial: Serial = Serial {},
  // Secret timers that have run out, perhaps while the game master had no terminal open.
  pub readonly reminders: List<Ending> = [],
  // The actions that can still be wound back. Taking one out of here settles it.
  pub readonly unsettled: Map<GroupName, Stint> = Map(),
}
  claim @groups.size > 0
  claim every _, group in @characters { @groups.has(group) }

  // There's always time to finish a held action.
  claim every _, group in @groups { group.now + (group.held?.left else 0) <= last_minute }

  // Only an action or a winding back moves a clock, whether it's a group's or a character's.
  claim every method except [act, resume, advance, wind_back] {
    every name, group in old @groups { not @groups.has(name) or @groups[name].now == group.now }
  }
  claim every method except [act, resume, advance, wind_back] {
    every character, _ in old @characters {
      not @characters.has(character) or @clock_of(character) == (old self).clock_of(character)
    }
  }

  // A held action stays whole until it's resumed, dropped or wound back, or its group ends.
  claim every method except [resume, advance, wind_back, drop_action, remove_character] {
    every name, group in old @groups { group.held is none or @groups.get(name) == group }
  }
  claim every method except [act, resume, advance, wind_back] {
    every name, group in @groups { group.held is none or (old @groups).get(name) == group }
  }

  // Each of these methods says for itself who ends up where.
  claim every method except [split, join, remove_character] {
    @groups.keys() == (old @groups).keys()
  }
  claim every method except [split, join, add_characters, remove_character] {
    identical(@characters, old @characters)
  }

  // No group is past an event that has yet to happen.
  // allow(slow-guard): a party has few groups, and only the daemon writes its file.
  claim every event in @events {
    every _, group in @groups { group.now <= event.at }
  }

  // An event happens as soon as every group has reached it, and no sooner.
  // allow(slow-guard): as above.
  claim every event in @events {
    any _, group in @groups { group.now < event.at }
  }
  claim every method except [cancel] {
    every event in old @events {
      @events.has(event) or every _, group in @groups { group.now == event.at }
    }
  }

  claim every method except [schedule] {
    every event in @events { (old @events).has(event) }
  }

  // No effect outlasts its time, and none runs out early.
  claim every effect in @effects { @clock_of(effect.carrier) is some(now) and now < effect.ends }
  claim every method except [stop_effect, give_effect, remove_character, wind_back] {
    every effect in old @effects {
      @effects.has(effect) or @clock_of(effect.carrier) is some(now) and now >= effect.ends
    }
  }
  claim every method except [start_effect, give_effect, wind_back] {
    every effect in @effects { (old @effects).has(effect) }
  }

  // An unsettled action is the one that its group holds, if any, and has the members it began with.
  claim every name, stint in @unsettled {
    @groups.get(name) is some(group)
      and stint.began <= group.now
      and (group.held?.name else stint.action_name) == stint.action_name
      and (group.held?.is_explore else stint.is_explore) == stint.is_explore
  }

  // allow(slow-guard): each effect in the file is looked at once.
  claim every name, stint in @unsettled {
    every effect in stint.effects { @characters.get(effect.carrier) == name }
  }

  // What's kept of an action stays as it was until the action is settled, or the next one begins.
  claim every method except [act, resume, advance] {
    every name, stint in @unsettled { (old @unsettled).get(name) == stint }
  }

  // An action is settled once its group gains or loses a member.
  claim every method {
    every name, _ in @unsettled {
      every character: Text {
        (@characters.get(character) == name) == ((old @characters).get(character) == name)
      }
    }
  }

  // Once an event has happened, no later change takes a group back before it.
  claim every method except [cancel] {
    every event in old @events { @events.has(event) or @is_settled_up_to(event.at) }
  }
  claim every method {
    every minute: Int {
      not (old self).is_settled_up_to(minute) or @is_settled_up_to(minute)
    }
  }

  // A change that's refused leaves the story as it was.
  claim every method {
    if fails { identical(self, old self) }
  }

pub Story is Json { is_saved = true }

pub type Refusal =
  | no_such_group(GroupName)
  | no_such_character(CharacterName)
  | name_is_taken(Text)
  | not_together(CharacterName, CharacterName)
  | nobody_stays(GroupName)
  | joins_itself
  | different_minutes(behind: GroupName, ahead: GroupName, gap: Span)
  | has_held_action(GroupName)
  | nothing_is_held(GroupName)
  | still_waiting(GroupName)
  | already_passed(leader: GroupName, now: Minute)
  | too_far_back(earliest: Minute)
  | no_such_event
  | no_such_effect(CharacterName)
  | past_the_last_minute

pub fn Story.new() -> Story {
  Story { groups: Map.of_pairs([("party", Group { now: 0 })]) }
}

// Earlier versions saved their effects oldest first, but with no serials.
pub fn Story.with_serials(self) -> Story {
  if @last_serial != Serial {} { return self }
  var effects = List<Effect>(), last_serial = Serial {}
  for effect in @effects {
    last_serial = last_serial.next(effect.label.is_secret)
    effects.push(Effect { ..effect, serial: last_serial })
  }

  Story { ..self, effects, last_serial }
}

pub fn Story.group(self, name: Str) -> Group {
  @groups.get(name) else fail Refusal.no_such_group(name)
}

pub fn Story.group_of(self, character: Str) -> GroupName {
  @characters.get(character) else fail Refusal.no_such_character(character)
}

pub fn Story.members(self, group: Str) -> List<CharacterName> {
  claim every character: Text {
    result.has(character) == (@characters.get(character) == group)
  }

  @characters.keys().filter(character => @characters[character] == group)
}

pub fn Story.public_timer_count(self) -> Int {
  claim result == public_events(@events).size + public_effects(@effects).size

  @events.count(event => not event.label.is_secret)
    + @effects.count(effect => not effect.label.is_secret)
}

// The minute that a character has reached.
spec fn Story.clock_of(self, character: Str) -> Minute? {
  @groups.get(try @characters.get(character))?.now
}

// The minutes that an effect has left, by its carrier's clock.
spec fn Story.minutes_left(self, effect: Effect) -> Int? {
  effect.ends - try @clock_of(effect.carrier)
}

// The place of the oldest effect by this name that the character carries.
spec fn Story.first_carried(self, carrier: Str, label: Label) -> Int? {
  @effects.find_where(effect => effect.carrier == carrier and effect.label.matches(label))
}

fn has_time_left(
  effect: Effect,
  characters: Map<CharacterName, GroupName>,
  groups: Map<GroupName, Group>,
) -> Bool {
  characters.get(effect.carrier) is some(name)
    and groups.get(name) is some(group)
    and group.now < effect.ends
}

pub fn Story.time_left(self, effect: Effect) -> Span {
  proved require @effects.has(effect)
  claim result == @minutes_left(effect)

  effect.ends - @groups[@characters[effect.carrier]].now
}

// Returns true if the group is at an event that another has yet to reach.
pub fn Story.is_waiting(self, group: Group) -> Bool { @events.any(event => event.at == group.now) }

pub fn Story.waiting_groups(self) -> List<GroupName> {
  @groups.keys().filter(name => @is_waiting(@groups[name]))
}

pub fn Story.carried_in(self, group: Str) -> List<Effect> {
  @effects.filter(effect => @characters.get(effect.carrier) == group)
}

// Returns the story without what's hidden from this viewer.
pub fn Story.known_to(self, viewer: Viewer) -> Story {
  if viewer.is_master { return self }
  Story {
    ..self,
    events: @events.filter(event => not event.label.is_secret),
    effects: @effects.filter(effect => not effect.label.is_secret),
    last_serial: Serial { public: @last_serial.public },
    reminders: @reminders.filter(ending => not ending.is_secret()),
    unsettled: Map(),
  }
}

// Returns the group that should play next. Of several that tie, it's the oldest.
pub fn Story.next_to_play(self) -> GroupName {
  claim @groups.has(result)
  claim every _, group in @groups { @groups[result].now <= group.now }
  claim every event in @events { @groups[result].now < event.at }

  @groups.keys().min_by(name => @groups[name].now) else panic("a story always has a group")
}

// Returns the minute that comes `delay` after `start`.
pub fn after(start: Minute, delay: Minute) -> Minute {
  Minute.of(start + delay) else fail Refusal.past_the_last_minute
}

pub fn Story.act(edit self, name: Str, action: Action) -> List<Ending> {
  claim succeeds
    == old (@groups.get(name) is some(group)
      and group.held is none
      and group.now + action.left <= last_minute)
  claim if succeeds { has_advanced(old self, self, name, action) }
  claim if succeeds { has_kept(old self, self, name, action) }
  claim if succeeds { lists_what_ended(result, old self, self) }
  claim if succeeds and action.is_explore { is_never_in_the_dark(old self, self, name) }

  if @group(name).held is not none { fail Refusal.has_held_action(name) }
  @advance(name, action)
}

// A held action never goes on by itself, since the event may have changed the group's mind.
pub fn Story.resume(edit self, name: Str) -> List<Ending> {
  claim succeeds
    == old (@groups.get(name) is some(group)
      and group.held is not none
      and every event in @events { event.at != group.now })
  claim if succeeds {
    (old @groups)[name].held is some(action)
      and has_advanced(old self, self, name, action)
      and has_kept(old self, self, name, action)
  }

  claim if succeeds { lists_what_ended(result, old self, self) }
  claim if succeeds and (old @groups)[name].held?.is_explore == true {
    is_never_in_the_dark(old self, self, name)
  }

  action = copy @held_action(name)
  if @is_waiting(@group(name)) { fail Refusal.still_waiting(name) }
  @advance(name, action)
}

pub fn Story.held_action(self, name: Str) -> Action {
  @group(name).held else fail Refusal.nothing_is_held(name)
}

pub fn Story.drop_action(edit self, name: Str) -> Action {
  claim succeeds == old (@groups.get(name) is some(group) and group.held is not none)
  claim if succeeds {
    (old @groups)[name].held == result and @groups[name].held is none
  }

  claim every other, group in old @groups { other == name or @groups.get(other) == group }

  action = copy @held_action(name)
  @groups[name].held = none
  action
}

// The group has spent part of the action and holds the rest, and no other group has moved. Only an
// event stops it short, or in an explore the end of a public effect that it carried. An explore
// goes past no such end.
spec fn has_advanced(was: Story, is_now: Story, name: Str, action: Action) -> Bool {
  start = was.groups.get(name) else return false
  end = is_now.groups.get(name) else return false
  end.now + (end.held?.left else 0) == start.now + action.left
    and start.now <= end.now
    and (end.held?.name else action.name) == action.name
    and (end.held?.is_explore else action.is_explore) == action.is_explore
    and (end.held is none
      or (any event in was.events { event.at == end.now })
      or action.is_explore
        and any effect in was.effects { was.is_seen_in(effect, name) and effect.ends == end.now })
    and (not action.is_explore
      or every effect in was.effects { not was.is_seen_in(effect, name) or end.now <= effect.ends })
    and every other, group in was.groups { other == name or is_now.groups.get(other) == group }
}

// The effect is public, and is carried in this group.
spec fn Story.is_seen_in(self, effect: Effect, name: Str) -> Bool {
  not effect.label.is_secret and @characters.get(effect.carrier) == name
}

// If a public effect is gone, the group hasn't walked a minute without it.
spec fn is_never_in_the_dark(was: Story, is_now: Story, name: Str) -> Bool {
  every effect in public_effects(was.effects) {
    is_now.effects.has(effect) or is_now.groups.get(name)?.now == effect.ends
  }
}

// Unless an event has just happened, the action is unsettled, with the minute and the effects that
// the group began it with, and the other groups' actions are as they were.
spec fn has_kept(was: Story, is_now: Story, name: Str, action: Action) -> Bool {
  if is_now.events.size < was.events.size { return is_now.unsettled.size == 0 }
  stint = is_now.unsettled.get(name) else return false
  stint.action_name == action.name
    and stint.is_explore == action.is_explore
    and was.groups.get(name)?.now == stint.began
    and stint.effects == was.effects.filter(effect => was.characters.get(effect.carrier) == name)
    and every other: Text {
      other == name or is_now.unsettled.get(other) == was.unsettled.get(other)
    }
}

// Each timer that has left the story is in the list, once, and no other is. Two timers may be alike
// in every way, so this counts them.
spec fn lists_what_ended(endings: [Ending], was: Story, is_now: Story) -> Bool {
  (every event: Event {
    endings.count_of(:happened(event)) == was.events.count_of(event) - is_now.events.count_of(event)
  })
    and every effect: Effect {
      endings.count_of(:expired(effect))
        == was.effects.count_of(effect) - is_now.effects.count_of(effect)
    }
}

fn Story.advance(edit self, name: Str, action: Action) -> List<Ending> {
  claim if succeeds { lists_what_ended(result, old self, self) }
  claim if succeeds { has_passed_time(old self, self, name, action) }
  claim if succeeds { has_kept(old self, self, name, action) }
  claim if succeeds { result == (old self).endings_by(@groups) }
  claim if fails and @groups.has(name) { fails Refusal.past_the_last_minute }

  began = @group(name).now
  goal = after(began, action.left)
  stint = Stint {
    action_name: action.name,
    is_explore: action.is_explore,
    began,
    effects: @carried_in(name),
  }

  @groups = with_group(@groups, name, @outcome(name, action, goal))
  @unsettled[name] = stint
  take_expired(edit @effects, @characters, @groups)
    + take_reached(edit @events, edit @unsettled, @groups)
}

// Returns the group once it has gone as far toward the action's end as it can without stopping.
fn Story.outcome(self, name: Str, action: Action, goal: Minute) -> Group {
  stop = @first_stop(if action.is_explore { @first_expiry(name, goal) } else { goal })
  held: Action? = if stop < goal { Action { ..action, left: goal - stop } } else { none }
  Group { now: stop, held }
}

// A proof can't edit a Map, so `has_passed_time` calls this too.
fn with_group(
  take groups: Map<GroupName, Group>,
  name: Str,
  group: Group,
) -> Map<GroupName, Group> {
  groups[name] = group
  groups
}

// Returns the minute of the first event, or the goal if that's sooner.
fn Story.first_stop(self, goal: Minute) -> Minute {
  claim result <= goal and every event in @events { result <= event.at }
  claim result == goal or any event in @events { result == event.at }

  min(goal, @events.map(event => event.at).min() else goal)
}

// Returns the minute at which a group's first public effect runs out, or the goal if that's sooner.
// To stop for a secret one would show players that it's there.
fn Story.first_expiry(self, name: Str, goal: Minute) -> Minute {
  claim result <= goal
    and every effect in @effects { not @is_seen_in(effect, name) or result <= effect.ends }
  claim result == goal
    or any effect in @effects { @is_seen_in(effect, name) and result == effect.ends }

  public = @carried_in(name).filter(effect => not effect.label.is_secret)
  min(goal, public.map(effect => effect.ends).min() else goal)
}

// Removes the effects whose time has run out.
fn take_expired(
  edit effects: List<Effect>,
  characters: Map<CharacterName, GroupName>,
  groups: Map<GroupName, Group>,
) -> List<Ending> {
  claim effects == still_running(old effects, characters, groups)
  claim result == expiries(old effects, characters, groups)
  claim every effect: Effect {
    result.count_of(:expired(effect)) == (old effects).count_of(effect) - effects.count_of(effect)
  }

  expired = effects.filter(effect => not has_time_left(effect, characters, groups))
  effects.retain(effect => has_time_left(effect, characters, groups))
  soonest_first(expired).map(effect => Ending.expired(effect))
}

// Effects that end together stay in the order that they were started in.
fn soonest_first(effects: [Effect]) -> List<Effect> {
  claim result == insertion_sorted(effects, effect => effect.ends)
  claim is_permutation(result, effects)

  sorted = effects.sorted_by(effect => effect.ends)
  proof only_stable_order(sorted, effects, effect => effect.ends)
  sorted
}

// Removes the events that every group has reached. If there are any, every action is settled.
fn take_reached(
  edit events: List<Event>,
  edit unsettled: Map<GroupName, Stint>,
  groups: Map<GroupName, Group>,
) -> List<Ending> {
  claim every event: Event {
    result.count_of(:happened(event)) == (old events).count_of(event) - events.count_of(event)
  }

  claim every ending in result { ending is :happened(_) }
  claim events == still_coming(old events, groups) and result == happenings(old events, groups)
  claim if events.size < old events.size {
    unsettled.size == 0
  } else {
    identical(unsettled, old unsettled)
  }

  reached = events.filter(event => groups.all((_, group) => group.now >= event.at))
  events.retain(event => groups.any((_, group) => group.now < event.at))
  if not reached.is_empty() { unsettled.clear() }
  reached.map(event => :happened(event))
}

pub fn Story.schedule(edit self, event: Event) -> List<Ending> {
  claim succeeds == every _, group in old @groups { group.now <= event.at }
  claim if succeeds {
    @events.has(event) or every _, group in @groups { group.now == event.at }
  }

  claim if succeeds { @events.has(event) or @is_settled_up_to(event.at) }
  claim if succeeds {
    every other: Event {
      result.count_of(:happened(other))
        == (old @events).count_of(other) + Int(other == event) - @events.count_of(other)
    }
  }

  claim if succeeds {
    every ending in result { ending is :happened(_) }
  }

  leader = @groups.keys().max_by(name => @groups[name].now) else panic("a story always has a group")
  if @groups[leader].now > event.at { fail Refusal.already_passed(leader, @groups[leader].now) }
  @events.push(event)
  take_reached(edit @events, edit @unsettled, @groups)
}

// The event has this name, and none of the others that have it comes sooner.
spec fn is_soonest(event: Event, events: [Event], label: Label) -> Bool {
  event.label.matches(label)
    and every other in events { not other.label.matches(label) or event.at <= other.at }
}

// Of several events with this name, it cancels the soonest. Of those that tie, it's the one that
// was scheduled first.
pub fn Story.cancel(edit self, label: Label) -> Event {
  spec found = (old @events).find_where(event => is_soonest(event, old @events, label))
  claim succeeds == any event in old @events { event.label.matches(label) }
  claim if succeeds {
    found is some(at) and result == (old @events)[at] and @events == (old @events).without(at)
  }

  // No event of that name is left to come before the one that was called off.
  claim if succeeds {
    every event in @events { not event.label.matches(label) or result.at <= event.at }
  }

  claim @effects == old @effects

  times = @events.filter(event => event.label.matches(label)).map(event => event.at)
  soonest = times.min() else fail Refusal.no_such_event
  place = @events.find_where(event => event.at == soonest and event.label.matches(label))
  @events.remove(place else panic("an event of this name comes at that minute"))
}

pub fn Story.start_effect(edit self, carrier: Str, label: Label, span: Span) -> Effect {
  claim succeeds == ((old self).clock_of(carrier) is some(now) and now + span <= last_minute)
  claim if succeeds {
    @effects == old @effects + [result] and @minutes_left(result) == span
  }

  claim if succeeds { result.carrier == carrier and result.label == label }

  ends = after(@groups[@group_of(carrier)].now, span)
  @last_serial = @last_serial.next(label.is_secret)
  effect = Effect { serial: @last_serial, label, carrier, ends }
  @effects.push(effect)
  effect
}

pub fn Story.stop_effect(edit self, carrier: Str, label: Label) -> Effect {
  spec found = (old self).first_carried(carrier, label)
  claim succeeds == (found is not none)
  claim if succeeds and found is some(at) {
    result == (old @effects)[at] and @effects == (old @effects).without(at)
  }

  @effects.remove(@find_effect(carrier, label))
}

// Returns the effect as it is in the receiver's hands.
pub fn Story.give_effect(edit self, giver: Str, receiver: Str, label: Label) -> Effect {
  spec found = (old self).first_carried(giver, label)
  claim succeeds == (found is not none and @characters.get(giver) == @characters.get(receiver))
  claim if succeeds and found is some(place) {
    result == Effect { ..(old @effects)[place], carrier: receiver }
      and @effects == (old @effects).with_item_at(place, result)
  }

  claim @effects.size == old @effects.size
  claim every at, effect in @effects {
    @minutes_left(effect) == (old self).minutes_left((old @effects)[at])
  }

  at = @find_effect(giver, label)
  if @group_of(giver) != @group_of(receiver) { fail Refusal.not_together(giver, receiver) }
  @effects[at].carrier = receiver
  @effects[at]
}

// Of several with this name, it finds the one that was started first.
fn Story.find_effect(self, carrier: Str, label: Label) -> Size {
  if not @characters.has(carrier) { fail Refusal.no_such_character(carrier) }
  @effects.find_where(effect => effect.carrier == carrier and effect.label.matches(label))
    else fail Refusal.no_such_effect(carrier)
}

pub fn Story.add_reminder(edit self, ending: Ending) { @reminders.push(ending) }
pub fn Story.dismiss_reminders(edit self) { @reminders.clear() }
