// Applies a command to the story, and lists what came of it.
import ./commands { Change }
import ./minutes { Minute, Span }
import ./story { CharacterName, GroupName, Story }

pub type News =
  | acted(group: GroupName, span: Span, action: Text, now: Minute)
  | split(group: GroupName, leavers: List<CharacterName>, now: Minute)
  | joined(guests: GroupName, hosts: GroupName, now: Minute)
  | added(group: GroupName, newcomers: List<CharacterName>)
  | removed(CharacterName)

pub fn apply(edit tale: Story, change: Change) -> List<News> {
  match change {
    :act(group, span, action) => {
      tale.act(group, span)
      [:acted(group, span, action, tale.groups[group].now)]
    }
    :split(group, leavers) => {
      tale.split(group, leavers)
      [:split(group, leavers, tale.groups[group].now)]
    }
    :join(guests, hosts) => {
      tale.join(guests, hosts)
      [:joined(guests, hosts, tale.groups[hosts].now)]
    }
    :add(group, newcomers) => {
      for newcomer in newcomers { tale.add_character(newcomer, group) }
      [:added(group, newcomers)]
    }
    :remove(character) => {
      tale.remove_character(character)
      [:removed(character)]
    }
  }
}
