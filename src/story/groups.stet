// Who is in which group: adding and removing characters, splitting and reuniting.
part of story

pub fn Story.add_characters(edit self, newcomers: [CharacterName], group: Str) {
  claim succeeds
    == old (@groups.has(group) and every newcomer in newcomers { not @characters.has(newcomer) })
  claim if succeeds { have_moved(old @characters, @characters, newcomers, group) }

  if not @groups.has(group) { fail Refusal.no_such_group(group) }
  if newcomers.first_where(newcomer => @characters.has(newcomer)) is some(taken) {
    fail Refusal.name_is_taken(taken)
  }

  regroup(edit @characters, newcomers, group)
  @unsettled.swap_remove(group)
}

// A group ends with its last member, unless it's the only one. It could never catch up otherwise.
pub fn Story.remove_character(edit self, character: Str) -> List<Ending> {
  claim succeeds == (old @characters).has(character)
  claim @effects == (old @effects).filter(effect => effect.carrier != character)
  claim every other: Text {
    @characters.get(other) == if other == character { none } else { (old @characters).get(other) }
  }

  // Only the character's own group can end, and the others are as they were.
  claim every name: Text {
    has_ended = (old @characters).get(character) == name
      and old @groups.size > 1
      and every _, other in @characters { other != name }
    @groups.get(name) == if has_ended { none } else { (old @groups).get(name) }
  }

  group = copy @group_of(character)
  @effects.retain(effect => effect.carrier != character)
  @characters.retain((other, _) => other != character)
  prove every effect in @effects { has_time_left(effect, @characters, @groups) }
  if @groups.size > 1 and @characters.all((_, other) => other != group) {
    prove every effect in @effects { @characters.get(effect.carrier) != group }
    @groups.retain((other, _) => other != group)
  }

  @unsettled.swap_remove(group)
  take_reached(edit @events, edit @unsettled, @groups)
}

// Starts a group with some of the members of another, at that one's minute.
pub fn Story.split(edit self, name: Str, leavers: [CharacterName]) {
  require leavers.size > 0
  spec origin = (old @characters).get(leavers[0])
  claim succeeds
    == old (not @groups.has(name)
      and (every leaver in leavers { @characters.get(leaver) == origin })
      and any stayer, group in @characters { origin == group and not leavers.has(stayer) })
  claim if succeeds { have_moved(old @characters, @characters, leavers, name) }
  claim if succeeds { @groups.has(name) }
  claim every other: Text {
    other == name or @groups.get(other) == (old @groups).get(other)
  }

  claim every character, _ in old @characters {
    @clock_of(character) == (old self).clock_of(character)
  }

  claim @effects == old @effects

  if @groups.has(name) { fail Refusal.name_is_taken(name) }
  parent = copy @group_of(leavers[0])
  if leavers.first_where(leaver => @characters.get(leaver) != parent) is some(stray) {
    if not @characters.has(stray) { fail Refusal.no_such_character(stray) }
    fail Refusal.not_together(leavers[0], stray)
  }

  if @members(parent).all(member => leavers.has(member)) { fail Refusal.nobody_stays(parent) }
  @groups[name] = Group { now: @groups[parent].now }
  regroup(edit @characters, leavers, name)
  @unsettled.swap_remove(parent)
}

// Moves everyone in `guests` into `hosts`, whose name the reunited group keeps.
pub fn Story.join(edit self, guests: Str, hosts: Str) {
  claim succeeds
    == old (guests != hosts
      and @groups.get(guests) is some(arriving)
      and @groups.get(hosts) is some(staying)
      and arriving.now == staying.now
      and arriving.held is none)
  claim if succeeds {
    have_moved(old @characters, @characters, (old self).members(guests), hosts)
  }

  claim if succeeds { not @groups.has(guests) }
  claim every other: Text {
    other == guests or @groups.get(other) == (old @groups).get(other)
  }

  claim every character, _ in old @characters {
    @clock_of(character) == (old self).clock_of(character)
  }

  claim @effects == old @effects

  lead = @group(guests).now - @group(hosts).now
  if guests == hosts { fail Refusal.joins_itself }
  if lead < 0 { fail Refusal.different_minutes(guests, hosts, -lead) }
  if lead > 0 { fail Refusal.different_minutes(hosts, guests, lead) }
  if @groups[guests].held is not none { fail Refusal.has_held_action(guests) }
  regroup(edit @characters, @members(guests), hosts)
  @groups.retain((other, _) => other != guests)
  @unsettled.retain((other, _) => other != guests and other != hosts)
}

// The movers are in this group, and everyone else is where they were.
spec fn have_moved(
  was: Map<CharacterName, GroupName>,
  is_now: Map<CharacterName, GroupName>,
  movers: [CharacterName],
  group: Str,
) -> Bool {
  every character: Text {
    if movers.has(character) {
      is_now.get(character) == group
    } else {
      is_now.get(character) == was.get(character)
    }
  }
}

fn regroup(edit characters: Map<CharacterName, GroupName>, movers: [CharacterName], group: Str) {
  claim have_moved(old characters, characters, movers, group)

  for mover in movers { characters[mover] = group }
}
