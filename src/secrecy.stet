// What players may know of a story. The proofs in proofs/ show that they're told nothing else, by
// comparing what they're told in any two stories that look alike.
import ./commands { Change }
import ./play { News }
import ./story { Effect, Ending, Event, GroupName, Stint, Story }

// The two may differ in every secret name, in all of their secret effects and reminders, and in how
// many secret events share a minute. A secret event holds groups, so its minute isn't hidden.
pub spec fn look_alike(one: Story, other: Story) -> Bool {
  identical(one.groups, other.groups)
    and identical(one.characters, other.characters)
    and public_effects(one.effects) == public_effects(other.effects)
    and one.last_serial.public == other.last_serial.public
    and public_events(one.events) == public_events(other.events)
    and public_endings(one.reminders) == public_endings(other.reminders)
    and have_same_minutes(one.events, other.events)
    and have_same_stints(one.unsettled, other.unsettled)
}

// The same actions are unsettled in both, and they began with the same public effects.
pub spec fn have_same_stints(these: Map<GroupName, Stint>, those: Map<GroupName, Stint>) -> Bool {
  every name: Text {
    match (these.get(name), those.get(name)) {
      (some(one), some(other)) => one.action_name == other.action_name
        and one.is_explore == other.is_explore
        and one.began == other.began
        and public_effects(one.effects) == public_effects(other.effects)
      (none, none) => true
      else => false
    }
  }
}

pub spec fn public_effects(effects: [Effect]) -> [Effect] {
  effects.filter(effect => not effect.label.is_secret)
}

pub spec fn public_events(events: [Event]) -> [Event] {
  events.filter(event => not event.label.is_secret)
}

pub spec fn public_endings(endings: [Ending]) -> [Ending] {
  endings.filter(ending => match ending {
    :happened(event) => not event.label.is_secret
    :expired(effect) => not effect.label.is_secret
  })
}

// Secret events come at the same minutes in both.
pub spec fn have_same_minutes(these: [Event], those: [Event]) -> Bool {
  has_secret_minutes_of(these, those) and has_secret_minutes_of(those, these)
}

spec fn has_secret_minutes_of(these: [Event], those: [Event]) -> Bool {
  every event in those {
    not event.label.is_secret or any twin in these { twin.label.is_secret and twin.at == event.at }
  }
}

pub spec fn is_secret(news: News) -> Bool {
  match news {
    :started(effect) | :stopped(effect) | :given(_, effect) | :ended(:expired(effect)) =>
      effect.label.is_secret
    :lost(effect) | :regained(effect) => effect.label.is_secret
    :scheduled(event) | :canceled(event) | :ended(:happened(event)) => event.label.is_secret
    :dismissed => true
    :acted(_, _, _) | :dropped(_, _) | :released(_, _) | :wound_back(_, _, _) => false
    :split(_, _, _) | :joined(_, _, _) | :added(_, _) | :removed(_) => false
  }
}

pub spec fn public_news(news: [News]) -> [News] { news.filter(item => not is_secret(item)) }

pub spec fn names_a_secret(change: Change) -> Bool {
  match change {
    :start(_, _, label) | :stop(_, label) | :give(_, _, label) => label.is_secret
    :schedule(_, label) | :interrupt(_, label) | :cancel(label) => label.is_secret
    :act(_, _) | :resume(_) | :drop(_) | :dismiss => false
    :split(_, _) | :join(_, _) | :add(_, _) | :remove(_) => false
  }
}
