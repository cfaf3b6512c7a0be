// The state of the story, and the rules for changing it. Nothing here reads, writes or words
// anything. This file has the types, the claims that hold whatever the change, and what the parts
// share. Each kind of change is in a part, with its own claims:
//
//   story/actions  whose turn it is, and do, explore, resume and drop
//   story/events   setting and canceling an event, and when one happens
//   story/effects  start, stop and give, and when an effect runs out
//   story/groups   add, remove, split and join
//   story/winding  winding back, for an interrupt
//
// The parts in proofs/ never run.
part story/actions, story/events, story/effects, story/groups, story/winding
part proofs/changes, proofs/secrets/story, proofs/sorting, proofs/turns, proofs/winding

import json { Json }
import ./label { Label }
import ./minutes { Minute, Span, last_minute }
import ./proofs/lists
import ./secrecy { have_same_minutes, public_effects, public_endings, public_events }
import ./serial { Serial }
import ./viewer { Viewer }

pub type GroupName = Text
pub type CharacterName = Text

// `left` is how long the action has yet to run. An explore also stops when an effect runs out.
pub data Action { name: Text, left: Span, is_explore: Bool = false }

// `held` is the rest of an action that was stopped short.
pub data Group { now: Minute, held: Action? = none }

// Something that's going to happen to everyone.
pub data Event { label: Label, at: Minute }

// A torch or a spell. It runs on its carrier's clock, and `ends` is never changed.
pub data Effect { serial: Serial = Serial {}, label: Label, carrier: CharacterName, ends: Minute }

// A group's latest `do`, `explore` or `resume`. `effects` is what its characters carried as that
// began.
pub data Stint { action_name: Text, is_explore: Bool = false, began: Minute, effects: List<Effect> }

// A timer that has just run out.
pub type Ending = happened(Event) | expired(Effect)

pub fn Ending.is_secret(self) -> Bool {
  match self {
    :happened(event) => event.label.is_secret
    :expired(effect) => effect.label.is_secret
  }
}

pub type Story {
  pub readonly groups: Map<GroupName, Group>,
  pub readonly characters: Map<CharacterName, GroupName> = Map(),
  pub readonly events: List<Event> = [],
  pub readonly effects: List<Effect> = [],  // oldest first
  pub readonly last_serial: Serial = Serial {},
  // Secret timers that have run out, perhaps while the game master had no terminal open.
  pub readonly reminders: List<Ending> = [],
  // The actions that can still be wound back. Taking one out of here settles it.
  pub readonly unsettled: Map<GroupName, Stint> = Map(),
}
  claim @groups.size > 0
  claim every _, group in @characters { @groups.has(group) }

  // There's always time to finish a held action.
  claim every _, group in @groups { group.now + (group.held?.left else 0) <= last_minute }

  // Only an action or a winding back moves a clock, whether it's a group's or a character's.
  claim every method except [act, resume, advance, wind_back] {
    every name, group in old @groups { not @groups.has(name) or @groups[name].now == group.now }
  }
  claim every method except [act, resume, advance, wind_back] {
    every character, _ in old @characters {
      not @characters.has(character) or @clock_of(character) == (old self).clock_of(character)
    }
  }

  // A held action stays whole until it's resumed, dropped or wound back, or its group ends.
  claim every method except [resume, advance, wind_back, drop_action, remove_character] {
    every name, group in old @groups { group.held is none or @groups.get(name) == group }
  }
  claim every method except [act, resume, advance, wind_back] {
    every name, group in @groups { group.held is none or (old @groups).get(name) == group }
  }

  // Each of these methods says for itself who ends up where.
  claim every method except [split, join, remove_character] {
    @groups.keys() == (old @groups).keys()
  }
  claim every method except [split, join, add_characters, remove_character] {
    identical(@characters, old @characters)
  }

  // No group is past an event that has yet to happen.
  // allow(slow-guard): a party has few groups, and only the daemon writes its file.
  claim every event in @events {
    every _, group in @groups { group.now <= event.at }
  }

  // An event happens as soon as every group has reached it, and no sooner.
  // allow(slow-guard): as above.
  claim every event in @events {
    any _, group in @groups { group.now < event.at }
  }
  claim every method except [cancel] {
    every event in old @events {
      @events.has(event) or every _, group in @groups { group.now == event.at }
    }
  }

  claim every method except [schedule] {
    every event in @events { (old @events).has(event) }
  }

  // No effect outlasts its time, and none runs out early.
  claim every effect in @effects { @clock_of(effect.carrier) is some(now) and now < effect.ends }
  claim every method except [stop_effect, give_effect, remove_character, wind_back] {
    every effect in old @effects {
      @effects.has(effect) or @clock_of(effect.carrier) is some(now) and now >= effect.ends
    }
  }
  claim every method except [start_effect, give_effect, wind_back] {
    every effect in @effects { (old @effects).has(effect) }
  }

  // An unsettled action is the one that its group holds, if any, and has the members it began with.
  claim every name, stint in @unsettled {
    @groups.get(name) is some(group)
      and stint.began <= group.now
      and (group.held?.name else stint.action_name) == stint.action_name
      and (group.held?.is_explore else stint.is_explore) == stint.is_explore
  }

  // allow(slow-guard): each effect in the file is looked at once.
  claim every name, stint in @unsettled {
    every effect in stint.effects { @characters.get(effect.carrier) == name }
  }

  // What's kept of an action stays as it was until the action is settled, or the next one begins.
  claim every method except [act, resume, advance] {
    every name, stint in @unsettled { (old @unsettled).get(name) == stint }
  }

  // An action is settled once its group gains or loses a member.
  claim every method {
    every name, _ in @unsettled {
      every character: Text {
        (@characters.get(character) == name) == ((old @characters).get(character) == name)
      }
    }
  }

  // Once an event has happened, no later change takes a group back before it.
  claim every method except [cancel] {
    every event in old @events { @events.has(event) or @is_settled_up_to(event.at) }
  }
  claim every method {
    every minute: Int {
      not (old self).is_settled_up_to(minute) or @is_settled_up_to(minute)
    }
  }

  // A change that's refused leaves the story as it was.
  claim every method {
    if fails { identical(self, old self) }
  }

pub Story is Json { is_saved = true }

pub type Refusal =
  | no_such_group(GroupName)
  | no_such_character(CharacterName)
  | name_is_taken(Text)
  | not_together(CharacterName, CharacterName)
  | nobody_stays(GroupName)
  | joins_itself
  | different_minutes(behind: GroupName, ahead: GroupName, gap: Span)
  | has_held_action(GroupName)
  | nothing_is_held(GroupName)
  | still_waiting(GroupName)
  | already_passed(leader: GroupName, now: Minute)
  | too_far_back(earliest: Minute)
  | no_such_event
  | no_such_effect(CharacterName)
  | past_the_last_minute

pub fn Story.new() -> Story {
  Story { groups: Map.of_pairs([("party", Group { now: 0 })]) }
}

pub fn Story.group(self, name: Str) -> Group {
  @groups.get(name) else fail Refusal.no_such_group(name)
}

pub fn Story.group_of(self, character: Str) -> GroupName {
  @characters.get(character) else fail Refusal.no_such_character(character)
}

pub fn Story.members(self, group: Str) -> List<CharacterName> {
  claim every character: Text {
    result.has(character) == (@characters.get(character) == group)
  }

  @characters.keys().filter(character => @characters[character] == group)
}

// The minute that a character has reached.
spec fn Story.clock_of(self, character: Str) -> Minute? {
  @groups.get(try @characters.get(character))?.now
}

// Returns the minute that comes `delay` after `start`.
pub fn after(start: Minute, delay: Minute) -> Minute {
  Minute.of(start + delay) else fail Refusal.past_the_last_minute
}

pub fn Story.public_timer_count(self) -> Int {
  claim result == public_events(@events).size + public_effects(@effects).size

  @events.count(event => not event.label.is_secret)
    + @effects.count(effect => not effect.label.is_secret)
}

// Returns the story without what's hidden from this viewer.
pub fn Story.known_to(self, viewer: Viewer) -> Story {
  if viewer.is_master { return self }
  Story {
    ..self,
    events: @events.filter(event => not event.label.is_secret),
    effects: @effects.filter(effect => not effect.label.is_secret),
    last_serial: Serial { public: @last_serial.public },
    reminders: @reminders.filter(ending => not ending.is_secret()),
    unsettled: Map(),
  }
}

pub fn Story.add_reminder(edit self, ending: Ending) { @reminders.push(ending) }
pub fn Story.dismiss_reminders(edit self) { @reminders.clear() }

// This is only for opening an earlier version's file, which has its effects oldest first, but with
// no serials.
pub fn Story.with_serials(self) -> Story {
  if @last_serial != Serial {} { return self }
  var effects = List<Effect>(), last_serial = Serial {}
  for effect in @effects {
    last_serial = last_serial.next(effect.label.is_secret)
    effects.push(Effect { ..effect, serial: last_serial })
  }

  Story { ..self, effects, last_serial }
}
