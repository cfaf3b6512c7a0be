// Proves that winding back neither drops an effect nor doubles one, and is just like waiting.
part of story

proof fn carried_effects_are_counted(tale: Story, minute: Int, effect: Effect) {
  claim tale.all_carried_at(minute).count_of(effect) == tale.count_at(effect, minute)

  name = tale.characters.get(effect.carrier) else ""
  prove tale.groups.keys().count_of(name) == Int(tale.groups.has(name))
  prove if tale.groups.has(name) {
    tale.spec_carried_at(name, minute).count_of(effect) == tale.count_at(effect, minute)
  }

  lists.count_in_one_piece(
    tale.groups.keys(),
    other => tale.spec_carried_at(other, minute),
    name,
    effect,
  )
}

// A group that's wound back is as if the event had been waiting when its action began. `later` is
// any story in which it has the same clock, members and action, whatever became of its effects
// since. Nothing calls this. It's here to be proved.
pub fn winding_back_is_like_waiting(
  tale: Story,
  name: Str,
  action: Action,
  later: Story,
  event: Event,
) -> ProofOnly<Bool> fails nothing {
  claim result

  var acted = copy tale, wound = copy later, warned = copy tale
  _ = acted.act(name, action) catch _ { return proof_only(true) }
  _ = warned.schedule(event) catch _ { return proof_only(true) }
  wound.wind_back(event.at) catch _ { return proof_only(true) }
  is_comparable = warned.events.has(event)
    and acted.groups[name].now > event.at
    and later.groups.get(name) == acted.groups.get(name)
    and later.unsettled.get(name) == acted.unsettled.get(name)
    and later.characters == acted.characters
  if not is_comparable { return proof_only(true) }

  var waited = copy warned
  _ = waited.act(name, action) catch _ { return proof_only(false) }
  prove every other in tale.events { other.at > event.at }
  prove every other in warned.events { other.at >= event.at }
  prove warned.groups.get(name) == tale.groups.get(name)
  prove waited.groups[name].now == event.at
  prove later.unsettled.has(name)
  prove has_wound_back(later, name, wound.groups[name], event.at)
  prove wound.groups.get(name) == waited.groups.get(name)
  prove later.unsettled[name].effects == tale.spec_carried_in(name)
  prove waited.effects == still_running(tale.effects, tale.characters, waited.groups)
  prove every effect: Effect {
    if tale.characters.get(effect.carrier) == name {
      wound.effects.count_of(effect)
        == if effect.ends > event.at { tale.effects.count_of(effect) } else { 0 }
    }
  }

  prove every effect: Effect {
    if tale.characters.get(effect.carrier) == name {
      waited.effects.count_of(effect)
        == if effect.ends > event.at { tale.effects.count_of(effect) } else { 0 }
    }
  }

  proof_only(
    wound.groups.get(name) == waited.groups.get(name) and every effect: Effect {
      tale.characters.get(effect.carrier) != name
        or wound.effects.count_of(effect) == waited.effects.count_of(effect)
    }
  )
}
