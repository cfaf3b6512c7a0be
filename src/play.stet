// Applies a command to the story, and lists what came of it.
import ./commands { Change, When }
import ./minutes { Minute }
import ./story { Action, CharacterName, Effect, Ending, Event, Group, GroupName, Story }

pub type News =
  | acted(group: GroupName, action: Action, outcome: Group)
  | dropped(GroupName, Action)
  | released(GroupName, Action)
  | started(Effect)
  | stopped(Effect)
  | given(giver: CharacterName, effect: Effect)
  | scheduled(Event)
  | canceled(Event)
  | ended(Ending)
  | split(group: GroupName, leavers: List<CharacterName>, now: Minute)
  | joined(guests: GroupName, hosts: GroupName, now: Minute)
  | added(group: GroupName, newcomers: List<CharacterName>)
  | removed(CharacterName)
  | dismissed

pub fn apply(edit tale: Story, change: Change) -> List<News> {
  already_free = free_to_resume(tale)
  var news = make(edit tale, change)
  for item in news {
    if item is :ended(ending) and ending.is_secret() { tale.add_reminder(ending) }
  }

  for (name, group) in free_to_resume(tale) {
    if not already_free.has((name, group)) { news.push(:released(name, tale.held_action(name))) }
  }

  news
}

fn free_to_resume(tale: Story) -> List<(GroupName, Group)> {
  tale.groups
    .filter((_, group) => group.held is not none and not tale.is_waiting(group))
    .map((name, group) => (copy name, copy group))
}

fn make(edit tale: Story, change: Change) -> List<News> {
  match change {
    :act(group, action) => {
      endings = tale.act(group, action)
      followed_by(:acted(group, action, tale.groups[group]), endings)
    }
    :resume(group) => {
      action = tale.held_action(group)
      endings = tale.resume(group)
      followed_by(:acted(group, action, tale.groups[group]), endings)
    }
    :drop(group) => [:dropped(group, tale.drop_action(group))]
    :start(carrier, span, label) => [:started(tale.start_effect(carrier, label, span))]
    :stop(carrier, label) => [:stopped(tale.stop_effect(carrier, label))]
    :give(giver, receiver, label) => [:given(giver, tale.give_effect(giver, receiver, label))]
    :schedule(time, label) => {
      event = Event { label, at: minute_of(tale, time) }
      followed_by(:scheduled(event), tale.schedule(event))
    }
    :cancel(label) => [:canceled(tale.cancel(label))]
    :split(group, leavers) => {
      tale.split(group, leavers)
      [:split(group, leavers, tale.groups[group].now)]
    }
    :join(guests, hosts) => {
      tale.join(guests, hosts)
      [:joined(guests, hosts, tale.groups[hosts].now)]
    }
    :add(group, newcomers) => {
      for newcomer in newcomers { tale.add_character(newcomer, group) }
      [:added(group, newcomers)]
    }
    :remove(character) => followed_by(:removed(character), tale.remove_character(character))
    :dismiss => {
      tale.dismiss_reminders()
      [:dismissed]
    }
  }
}

fn followed_by(take cause: News, endings: [Ending]) -> List<News> {
  [cause] + endings.map(ending => News.ended(ending))
}

fn minute_of(tale: Story, time: When) -> Minute {
  match time {
    :at(minute) => minute
    :after(group, span) => story.after(tale.group(group).now, span)
  }
}
