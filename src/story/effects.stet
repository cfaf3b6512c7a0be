// Torches and spells: starting one, stopping it, handing it over and running it out.
part of story

pub fn Story.carried_in(self, group: Str) -> List<Effect> {
  @effects.filter(effect => @characters.get(effect.carrier) == group)
}

pub fn Story.time_left(self, effect: Effect) -> Span {
  proved require @effects.has(effect)
  claim result == @minutes_left(effect)

  effect.ends - @groups[@characters[effect.carrier]].now
}

// The minutes that an effect has left, by its carrier's clock.
spec fn Story.minutes_left(self, effect: Effect) -> Int? {
  effect.ends - try @clock_of(effect.carrier)
}

pub fn Story.start_effect(edit self, carrier: Str, label: Label, span: Span) -> Effect {
  claim succeeds == ((old self).clock_of(carrier) is some(now) and now + span <= last_minute)
  claim if succeeds {
    @effects == old @effects + [result] and @minutes_left(result) == span
  }

  claim if succeeds { result.carrier == carrier and result.label == label }

  ends = after(@groups[@group_of(carrier)].now, span)
  @last_serial = @last_serial.next(label.is_secret)
  effect = Effect { serial: @last_serial, label, carrier, ends }
  @effects.push(effect)
  effect
}

pub fn Story.stop_effect(edit self, carrier: Str, label: Label) -> Effect {
  spec found = (old self).first_carried(carrier, label)
  claim succeeds == (found is not none)
  claim if succeeds and found is some(at) {
    result == (old @effects)[at] and @effects == (old @effects).without(at)
  }

  @effects.remove(@find_effect(carrier, label))
}

// Returns the effect as it is in the receiver's hands.
pub fn Story.give_effect(edit self, giver: Str, receiver: Str, label: Label) -> Effect {
  spec found = (old self).first_carried(giver, label)
  claim succeeds == (found is not none and @characters.get(giver) == @characters.get(receiver))
  claim if succeeds and found is some(place) {
    result == Effect { ..(old @effects)[place], carrier: receiver }
      and @effects == (old @effects).with_item_at(place, result)
  }

  claim @effects.size == old @effects.size
  claim every at, effect in @effects {
    @minutes_left(effect) == (old self).minutes_left((old @effects)[at])
  }

  at = @find_effect(giver, label)
  if @group_of(giver) != @group_of(receiver) { fail Refusal.not_together(giver, receiver) }
  @effects[at].carrier = receiver
  @effects[at]
}

// The place of the oldest effect by this name that the character carries.
spec fn Story.first_carried(self, carrier: Str, label: Label) -> Int? {
  @effects.find_where(effect => effect.carrier == carrier and effect.label.matches(label))
}

// Of several with this name, it finds the one that was started first.
fn Story.find_effect(self, carrier: Str, label: Label) -> Size {
  if not @characters.has(carrier) { fail Refusal.no_such_character(carrier) }
  @effects.find_where(effect => effect.carrier == carrier and effect.label.matches(label))
    else fail Refusal.no_such_effect(carrier)
}

// Removes the effects whose time has run out.
fn take_expired(
  edit effects: List<Effect>,
  characters: Map<CharacterName, GroupName>,
  groups: Map<GroupName, Group>,
) -> List<Ending> {
  claim effects == still_running(old effects, characters, groups)
  claim result == expiries(old effects, characters, groups)
  claim every effect: Effect {
    result.count_of(:expired(effect)) == (old effects).count_of(effect) - effects.count_of(effect)
  }

  expired = effects.filter(effect => not has_time_left(effect, characters, groups))
  effects.retain(effect => has_time_left(effect, characters, groups))
  soonest_first(expired).map(effect => Ending.expired(effect))
}

fn has_time_left(
  effect: Effect,
  characters: Map<CharacterName, GroupName>,
  groups: Map<GroupName, Group>,
) -> Bool {
  characters.get(effect.carrier) is some(name)
    and groups.get(name) is some(group)
    and group.now < effect.ends
}

// Effects that end together stay in the order that they were started in.
fn soonest_first(effects: [Effect]) -> List<Effect> {
  claim result == insertion_sorted(effects, effect => effect.ends)
  claim is_permutation(result, effects)

  sorted = effects.sorted_by(effect => effect.ends)
  proof only_stable_order(sorted, effects, effect => effect.ends)
  sorted
}
