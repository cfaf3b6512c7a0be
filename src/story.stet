// The state of the story, and the rules for changing it. Nothing here reads, writes or words
// anything.
import json { Json }
import ./minutes { Minute, Span }

pub type GroupName = Text

pub data Group { now: Minute }

pub type Story { pub readonly groups: Map<GroupName, Group> }
  claim @groups.size > 0

pub Story is Json { is_saved = true }

pub type Refusal = no_such_group(GroupName) | past_the_last_minute

pub fn Story.new() -> Story {
  Story { groups: Map.of_pairs([("party", Group { now: 0 })]) }
}

pub fn Story.group(self, name: Str) -> Group {
  @groups.get(name) else fail Refusal.no_such_group(name)
}

// Returns the minute that comes `span` after `start`.
pub fn after(start: Minute, span: Span) -> Minute {
  Minute.of(start + span) else fail Refusal.past_the_last_minute
}

pub fn Story.act(edit self, name: Str, span: Span) {
  @groups[name].now = after(@group(name).now, span)
}
