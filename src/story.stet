// The state of the story, and the rules for changing it. Nothing here reads, writes or words
// anything.
import json { Json }
import ./minutes { Minute, Span }

pub type GroupName = Text
pub type CharacterName = Text

pub data Group { now: Minute }

pub type Story {
  pub readonly groups: Map<GroupName, Group>,
  pub readonly characters: Map<CharacterName, GroupName> = Map(),
}
  claim @groups.size > 0
  claim every _, group in @characters { @groups.has(group) }

pub Story is Json { is_saved = true }

pub type Refusal =
  | no_such_group(GroupName)
  | no_such_character(CharacterName)
  | name_is_taken(Text)
  | not_together(CharacterName, CharacterName)
  | nobody_stays(GroupName)
  | joins_itself
  | different_minutes(behind: GroupName, ahead: GroupName, gap: Span)
  | past_the_last_minute

pub fn Story.new() -> Story {
  Story { groups: Map.of_pairs([("party", Group { now: 0 })]) }
}

pub fn Story.group(self, name: Str) -> Group {
  @groups.get(name) else fail Refusal.no_such_group(name)
}

pub fn Story.group_of(self, character: Str) -> GroupName {
  @characters.get(character) else fail Refusal.no_such_character(character)
}

pub fn Story.members(self, group: Str) -> List<CharacterName> {
  claim every character: Text {
    result.has(character) == (@characters.get(character) == group)
  }

  @characters.keys().filter(character => @characters[character] == group)
}

// The minute that a character has reached.
spec fn Story.clock_of(self, character: Str) -> Minute? {
  @groups.get(try @characters.get(character))?.now
}

// Returns the group that should play next. Of several that tie, it's the oldest.
pub fn Story.next_to_play(self) -> GroupName {
  claim @groups.has(result)
  claim every _, group in @groups { @groups[result].now <= group.now }

  @groups.keys().min_by(name => @groups[name].now) else panic("a story always has a group")
}

// Returns the minute that comes `span` after `start`.
pub fn after(start: Minute, span: Span) -> Minute {
  Minute.of(start + span) else fail Refusal.past_the_last_minute
}

pub fn Story.act(edit self, name: Str, span: Span) {
  @groups[name].now = after(@group(name).now, span)
}

pub fn Story.add_character(edit self, character: Str, group: Str) {
  if not @groups.has(group) { fail Refusal.no_such_group(group) }
  if @characters.has(character) { fail Refusal.name_is_taken(character) }
  @characters[character] = group
}

// A group ends with its last member, unless it's the only one. It could never catch up otherwise.
pub fn Story.remove_character(edit self, character: Str) {
  group = copy @group_of(character)
  @characters.retain((other, _) => other != character)
  if @groups.size > 1 and @characters.all((_, other) => other != group) {
    @groups.retain((other, _) => other != group)
  }
}

// Starts a group with some of the members of another, at that one's minute.
pub fn Story.split(edit self, name: Str, leavers: [CharacterName]) {
  require leavers.size > 0
  claim every character, _ in old @characters {
    @clock_of(character) == (old self).clock_of(character)
  }

  if @groups.has(name) { fail Refusal.name_is_taken(name) }
  parent = copy @group_of(leavers[0])
  for leaver in leavers {
    if @group_of(leaver) != parent { fail Refusal.not_together(leavers[0], leaver) }
  }

  if @members(parent).all(member => leavers.has(member)) { fail Refusal.nobody_stays(parent) }
  @groups[name] = Group { now: @groups[parent].now }
  regroup(edit @characters, leavers, name)
}

// Moves everyone in `guests` into `hosts`, whose name the reunited group keeps.
pub fn Story.join(edit self, guests: Str, hosts: Str) {
  claim if succeeds { (old @groups)[guests].now == (old @groups)[hosts].now }
  claim every character, _ in old @characters {
    @clock_of(character) == (old self).clock_of(character)
  }

  lead = @group(guests).now - @group(hosts).now
  if guests == hosts { fail Refusal.joins_itself }
  if lead < 0 { fail Refusal.different_minutes(guests, hosts, -lead) }
  if lead > 0 { fail Refusal.different_minutes(hosts, guests, lead) }
  regroup(edit @characters, @members(guests), hosts)
  @groups.retain((other, _) => other != guests)
}

fn regroup(edit characters: Map<CharacterName, GroupName>, movers: [CharacterName], group: Str) {
  claim every character: Text {
    if movers.has(character) {
      characters.get(character) == group
    } else {
      characters.get(character) == (old characters).get(character)
    }
  }

  for mover in movers { characters[mover] = group }
}
