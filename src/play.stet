// Applies a command to the story, and lists what came of it.
part proofs/play

import ./commands { Change, When }
import ./minutes { Minute }
import ./secrecy {
  look_alike, names_a_secret, public_effects, public_endings, public_events, public_news,
}
import ./story { Action, CharacterName, Effect, Ending, Event, Group, GroupName, Refusal, Story }

pub type News =
  | acted(group: GroupName, action: Action, outcome: Group)
  | dropped(GroupName, Action)
  | released(GroupName, Action)
  | started(Effect)
  | stopped(Effect)
  | given(giver: CharacterName, effect: Effect)
  | scheduled(Event)
  | wound_back(group: GroupName, now: Minute, rest: Action)
  | lost(Effect)
  | regained(Effect)
  | canceled(Event)
  | ended(Ending)
  | split(group: GroupName, leavers: List<CharacterName>, now: Minute)
  | joined(guests: GroupName, hosts: GroupName, now: Minute)
  | added(group: GroupName, newcomers: List<CharacterName>)
  | removed(CharacterName)
  | dismissed

pub fn apply(edit tale: Story, change: Change) -> List<News> {
  claim if succeeds { accounts_for_events(result, (old tale).events, tale.events) }
  claim if succeeds {
    accounts_for_effects(result, change, (old tale).effects, tale.effects)
  }

  // Each secret timer that runs out leaves one reminder, which stays until they're dismissed.
  claim if succeeds {
    kept: [Ending] = if change is :dismiss { [] } else { (old tale).reminders }
    tale.reminders == kept + secret_endings(result)
  }

  already_free = free_to_resume(tale)
  news = make(edit tale, change)
  leave_reminders(edit tale, news)
  news + releases(already_free, free_to_resume(tale))
}

fn leave_reminders(edit tale: Story, news: [News]) {
  claim tale.reminders == (old tale).reminders + secret_endings(news)
  claim look_alike(tale, old tale)

  for at, item in news {
    invariant tale.reminders == (old tale).reminders + secret_endings(news[..at])

    if item is :ended(ending) and ending.is_secret() { tale.add_reminder(ending) }
  }
}

// Lists the groups whose wait has just ended.
fn releases(already_free: [(GroupName, Group)], now_free: [(GroupName, Group)]) -> List<News> {
  claim every item in result { item is :released(_, _) }

  now_free
    .filter(free => not already_free.has(free))
    .filter_map(((name, group)) => News.released(name, try group.held))
}

// Each event that has come or gone is in the news exactly once.
spec fn accounts_for_events(news: [News], was: [Event], is_now: [Event]) -> Bool {
  every event: Event {
    is_now.count_of(event)
      == was.count_of(event)
        + news.count_of(:scheduled(event))
        - news.count_of(:canceled(event))
        - news.count_of(:ended(:happened(event)))
  }
}

// So is each effect. None runs out when one is handed over, or when a character is removed.
spec fn accounts_for_effects(
  news: [News],
  change: Change,
  was: [Effect],
  is_now: [Effect],
) -> Bool {
  if change is :give(_, _, _) | :remove(_) {
    return every item in news { item is not :ended(:expired(_)) }
  }

  every effect: Effect {
    is_now.count_of(effect)
      == was.count_of(effect)
        + news.count_of(:started(effect))
        - news.count_of(:stopped(effect))
        - news.count_of(:ended(:expired(effect)))
  }
}

spec fn secret_endings(news: [News]) -> [Ending] {
  news.filter_map(item => match item {
    :ended(:happened(event)) if event.label.is_secret => Ending.happened(event)
    :ended(:expired(effect)) if effect.label.is_secret => Ending.expired(effect)
    else => none
  })
}

fn free_to_resume(tale: Story) -> List<(GroupName, Group)> {
  held_groups(tale.groups, except: tale.waiting_groups())
}

fn held_groups(groups: Map<GroupName, Group>, except: [GroupName]) -> List<(GroupName, Group)> {
  groups
    .filter((name, group) => group.held is not none and not except.has(name))
    .map((name, group) => (copy name, copy group))
}

fn make(edit tale: Story, change: Change) -> List<News> {
  claim if succeeds { accounts_for_events(result, (old tale).events, tale.events) }
  claim if succeeds {
    accounts_for_effects(result, change, (old tale).effects, tale.effects)
  }

  claim if succeeds {
    tale.reminders == if change is :dismiss { [] } else { (old tale).reminders }
  }

  match change {
    :act(group, action) => {
      endings = tale.act(group, action)
      followed_by(:acted(group, action, tale.groups[group]), endings)
    }
    :resume(group) => {
      action = tale.held_action(group)
      endings = tale.resume(group)
      followed_by(:acted(group, action, tale.groups[group]), endings)
    }
    :drop(group) => [:dropped(group, tale.drop_action(group))]
    :start(carrier, span, label) => [:started(tale.start_effect(carrier, label, span))]
    :stop(carrier, label) => [:stopped(tale.stop_effect(carrier, label))]
    :give(giver, receiver, label) => [:given(giver, tale.give_effect(giver, receiver, label))]
    :schedule(time, label) => {
      event = Event { label, at: minute_of(tale, time) }
      followed_by(:scheduled(event), tale.schedule(event))
    }
    :interrupt(time, label) => interrupt(edit tale, Event { label, at: minute_of(tale, time) })
    :cancel(label) => [:canceled(tale.cancel(label))]
    :split(group, leavers) => {
      tale.split(group, leavers)
      [:split(group, leavers, tale.groups[group].now)]
    }
    :join(guests, hosts) => {
      tale.join(guests, hosts)
      [:joined(guests, hosts, tale.groups[hosts].now)]
    }
    :add(group, newcomers) => {
      tale.add_characters(newcomers, group)
      [:added(group, newcomers)]
    }
    :remove(character) => followed_by(:removed(character), tale.remove_character(character))
    :dismiss => {
      tale.dismiss_reminders()
      [:dismissed]
    }
  }
}

fn interrupt(edit tale: Story, event: Event) -> List<News> {
  was = copy tale
  tale.wind_back(event.at)
  windings = was.groups.keys().flat_map(name => winding_news(was, tale, name))
  endings = tale.schedule(event)
  [News.scheduled(event)] + windings + endings.map(ending => News.ended(ending))
}

// Says what winding back has done to one group, if anything.
fn winding_news(was: Story, is_now: Story, name: GroupName) -> List<News> {
  group = is_now.groups[name]
  if group.now == was.groups[name].now { return [] }
  rest = group.held else panic("a group that's wound back holds the minutes that it lost")
  (before, after) = (was.carried_in(name), is_now.carried_in(name))
  [News.wound_back(name, group.now, rest)]
    + before.filter(effect => not after.has(effect)).map(effect => News.lost(effect))
    + after.filter(effect => not before.has(effect)).map(effect => News.regained(effect))
}

fn followed_by(take cause: News, endings: [Ending]) -> List<News> {
  claim every ending: Ending {
    result.count_of(:ended(ending)) == endings.count_of(ending) + Int(cause == :ended(ending))
  }

  claim every item: News {
    item is :ended(_) or result.count_of(item) == Int(item == cause)
  }

  claim result == [cause] + endings.map(ending => News.ended(ending))

  [cause] + endings.map(ending => News.ended(ending))
}

fn minute_of(tale: Story, time: When) -> Minute {
  match time {
    :at(minute) => minute
    :after(group, delay) => story.after(tale.group(group).now, delay)
  }
}
