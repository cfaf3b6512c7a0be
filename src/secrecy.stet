// What players may know of a story. The proofs in proofs/ show that they're told nothing else, by
// comparing what they're told in any two stories that look alike.
import ./story { Effect, Ending, Event, Story }

// The two may differ in every secret name, in all of their secret effects and reminders, and in how
// many secret events share a minute. A secret event holds groups, so its minute isn't hidden.
pub spec fn look_alike(one: Story, other: Story) -> Bool {
  identical(one.groups, other.groups)
    and identical(one.characters, other.characters)
    and public_effects(one.effects) == public_effects(other.effects)
    and public_events(one.events) == public_events(other.events)
    and public_endings(one.reminders) == public_endings(other.reminders)
    and has_secret_minutes_of(one.events, other.events)
    and has_secret_minutes_of(other.events, one.events)
}

pub spec fn public_effects(effects: [Effect]) -> [Effect] {
  effects.filter(effect => not effect.label.is_secret)
}

pub spec fn public_events(events: [Event]) -> [Event] {
  events.filter(event => not event.label.is_secret)
}

pub spec fn public_endings(endings: [Ending]) -> [Ending] {
  endings.filter(ending => match ending {
    :happened(event) => not event.label.is_secret
    :expired(effect) => not effect.label.is_secret
  })
}

pub spec fn has_secret_minutes_of(these: [Event], those: [Event]) -> Bool {
  every event in those {
    not event.label.is_secret or any twin in these { twin.label.is_secret and twin.at == event.at }
  }
}
