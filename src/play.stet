// Applies a command to the story, and lists what came of it.
part proofs/interrupt_news, proofs/secrets/play

import ./commands { Change, When }
import ./minutes { Minute }
import ./proofs/lists
import ./secrecy {
  look_alike, names_a_secret, public_effects, public_endings, public_events, public_news,
}
import ./story { Action, CharacterName, Effect, Ending, Event, Group, GroupName, Refusal, Story }

pub type News =
  | acted(group: GroupName, action: Action, outcome: Group)
  | dropped(GroupName, Action)
  | released(GroupName, Action)
  | started(Effect)
  | stopped(Effect)
  | given(giver: CharacterName, effect: Effect)
  | scheduled(Event)
  | wound_back(group: GroupName, now: Minute, rest: Action)
  | lost(Effect)
  | regained(Effect)
  | canceled(Event)
  | ended(Ending)
  | split(group: GroupName, leavers: List<CharacterName>, now: Minute)
  | joined(guests: GroupName, hosts: GroupName, now: Minute)
  | added(group: GroupName, newcomers: List<CharacterName>)
  | removed(CharacterName)
  | dismissed

pub fn apply(edit tale: Story, change: Change) -> List<News> {
  claim if succeeds { accounts_for_events(result, (old tale).events, tale.events) }
  claim if succeeds {
    accounts_for_effects(result, change, (old tale).effects, tale.effects)
  }

  // Each secret timer that runs out leaves one reminder.
  claim if succeeds {
    tale.reminders == kept_by(change, (old tale).reminders, tale.effects) + secret_endings(result)
  }

  already_free = free_to_resume(tale)
  news = make(edit tale, change)
  leave_reminders(edit tale, news)
  news + releases(already_free, free_to_resume(tale))
}

fn leave_reminders(edit tale: Story, news: [News]) {
  claim tale.reminders == (old tale).reminders + secret_endings(news)
  claim look_alike(tale, old tale) and tale.effects == (old tale).effects

  for at, item in news {
    invariant tale.reminders == (old tale).reminders + secret_endings(news[..at])

    if item is :ended(ending) and ending.is_secret() { tale.add_reminder(ending) }
  }
}

// Lists the groups whose wait has just ended.
fn releases(already_free: [(GroupName, Group)], now_free: [(GroupName, Group)]) -> List<News> {
  claim every item in result { item is :released(_, _) }

  now_free
    .filter(free => not already_free.has(free))
    .filter_map(((name, group)) => News.released(name, try group.held))
}

// Each event that has come or gone is in the news exactly once.
spec fn accounts_for_events(news: [News], was: [Event], is_now: [Event]) -> Bool {
  every event: Event {
    is_now.count_of(event)
      == was.count_of(event)
        + news.count_of(:scheduled(event))
        - news.count_of(:canceled(event))
        - news.count_of(:ended(:happened(event)))
  }
}

// So is each effect. None runs out when one is handed over, or when a character is removed.
spec fn accounts_for_effects(
  news: [News],
  change: Change,
  was: [Effect],
  is_now: [Effect],
) -> Bool {
  if change is :give(_, _, _) | :remove(_) {
    return every item in news { item is not :ended(:expired(_)) }
  }

  if change is :interrupt(_, _) { return accounts_for_winding(news, was, is_now) }
  every effect: Effect {
    is_now.count_of(effect)
      == was.count_of(effect)
        + news.count_of(:started(effect))
        - news.count_of(:stopped(effect))
        - news.count_of(:ended(:expired(effect)))
  }
}

// Each effect that's gone is said to be lost, each that's new to be regained, and none to run out.
spec fn accounts_for_winding(news: [News], was: [Effect], is_now: [Effect]) -> Bool {
  every effect: Effect {
    is_accounted_for(effect, news, was, is_now) and news.count_of(:ended(:expired(effect))) == 0
  }
}

spec fn is_accounted_for(effect: Effect, news: [News], was: [Effect], is_now: [Effect]) -> Bool {
  news.count_of(:lost(effect)) == (if is_now.has(effect) { 0 } else { was.count_of(effect) })
    and news.count_of(:regained(effect))
      == (if was.has(effect) { 0 } else { is_now.count_of(effect) })
}

// A reminder stays until they're dismissed, or an interrupt brings its effect back.
spec fn kept_by(change: Change, reminders: [Ending], effects: [Effect]) -> [Ending] {
  match change {
    :dismiss => []
    :interrupt(_, _) => story.still_over(reminders, effects)
    else => reminders
  }
}

spec fn secret_endings(news: [News]) -> [Ending] {
  news.filter_map(item => match item {
    :ended(:happened(event)) if event.label.is_secret => Ending.happened(event)
    :ended(:expired(effect)) if effect.label.is_secret => Ending.expired(effect)
    else => none
  })
}

fn free_to_resume(tale: Story) -> List<(GroupName, Group)> {
  held_groups(tale.groups, except: tale.waiting_groups())
}

fn held_groups(groups: Map<GroupName, Group>, except: [GroupName]) -> List<(GroupName, Group)> {
  groups
    .filter((name, group) => group.held is not none and not except.has(name))
    .map((name, group) => (copy name, copy group))
}

fn make(edit tale: Story, change: Change) -> List<News> {
  claim if succeeds { accounts_for_events(result, (old tale).events, tale.events) }
  claim if succeeds {
    accounts_for_effects(result, change, (old tale).effects, tale.effects)
  }

  claim if succeeds {
    tale.reminders == kept_by(change, (old tale).reminders, tale.effects)
  }

  match change {
    :act(group, action) => {
      endings = tale.act(group, action)
      followed_by(:acted(group, action, tale.groups[group]), endings)
    }
    :resume(group) => {
      action = tale.held_action(group)
      endings = tale.resume(group)
      followed_by(:acted(group, action, tale.groups[group]), endings)
    }
    :drop(group) => [:dropped(group, tale.drop_action(group))]
    :start(carrier, span, label) => [:started(tale.start_effect(carrier, label, span))]
    :stop(carrier, label) => [:stopped(tale.stop_effect(carrier, label))]
    :give(giver, receiver, label) => [:given(giver, tale.give_effect(giver, receiver, label))]
    :schedule(time, label) => {
      event = Event { label, at: minute_of(tale, time) }
      followed_by(:scheduled(event), tale.schedule(event))
    }
    :interrupt(time, label) => interrupt(edit tale, Event { label, at: minute_of(tale, time) })
    :cancel(label) => [:canceled(tale.cancel(label))]
    :split(group, leavers) => {
      tale.split(group, leavers)
      [:split(group, leavers, tale.groups[group].now)]
    }
    :join(guests, hosts) => {
      tale.join(guests, hosts)
      [:joined(guests, hosts, tale.groups[hosts].now)]
    }
    :add(group, newcomers) => {
      tale.add_characters(newcomers, group)
      [:added(group, newcomers)]
    }
    :remove(character) => followed_by(:removed(character), tale.remove_character(character))
    :dismiss => {
      tale.dismiss_reminders()
      [:dismissed]
    }
  }
}

fn interrupt(edit tale: Story, event: Event) -> List<News> {
  claim succeeds == (old tale).can_wind_back_to(event.at)
  claim if fails {
    fails Refusal.too_far_back(named) and named == (old tale).earliest_interrupt()
  }

  claim if succeeds { accounts_for_events(result, (old tale).events, tale.events) }
  claim if succeeds {
    accounts_for_winding(result, (old tale).effects, tale.effects)
  }

  claim if succeeds { story.has_gone_back(old tale, tale, event.at) }
  claim if succeeds { story.has_set(old tale, tale, event) }
  claim if succeeds { result == interrupt_news(old tale, tale, event) }

  was = copy tale
  tale.wind_back(event.at)
  windings = windings_between(was, tale, event.at)
  endings = tale.schedule(event)
  proof news_of_an_interrupt(event, windings, endings)
  [News.scheduled(event)] + windings + endings.map(ending => News.ended(ending))
}

fn windings_between(was: Story, is_now: Story, minute: Minute) -> List<News> {
  proved require story.have_wound_back(was, is_now.groups, minute)
    and story.carry_as_at(was, is_now.effects, minute)
    and identical(was.characters, is_now.characters)
  claim result == all_windings(was, is_now)
  claim every item in result { item is :wound_back(_, _, _) | :lost(_) | :regained(_) }
  claim accounts_for_winding(result, was.effects, is_now.effects)

  names = was.groups.keys()
  news = names.flat_map(name => winding_news(was, is_now, name))
  proof flat_map_same(
    names,
    name => winding_news(was, is_now, name),
    names,
    name => winding_of(was, is_now, name),
  )
  prove every effect: Effect { is_accounted_for(effect, news, was.effects, is_now.effects) } by {
    windings_are_counted(was, is_now, minute, effect)
  }

  news
}

// Says what winding back has done to one group, if anything.
fn winding_news(was: Story, is_now: Story, name: GroupName) -> List<News> {
  claim result == winding_of(was, is_now, name)

  group = is_now.groups[name]
  if group.now == was.groups[name].now { return [] }
  rest = group.held else panic("a group that's wound back holds the minutes that it lost")
  (before, after) = (was.carried_in(name), is_now.carried_in(name))
  [News.wound_back(name, group.now, rest)]
    + before.filter(effect => not after.has(effect)).map(effect => News.lost(effect))
    + after.filter(effect => not before.has(effect)).map(effect => News.regained(effect))
}

fn followed_by(take cause: News, endings: [Ending]) -> List<News> {
  claim every ending: Ending {
    result.count_of(:ended(ending)) == endings.count_of(ending) + Int(cause == :ended(ending))
  }

  claim every item: News {
    item is :ended(_) or result.count_of(item) == Int(item == cause)
  }

  claim result == [cause] + endings.map(ending => News.ended(ending))

  [cause] + endings.map(ending => News.ended(ending))
}

fn minute_of(tale: Story, time: When) -> Minute {
  match time {
    :at(minute) => minute
    :after(group, delay) => story.after(tale.group(group).now, delay)
  }
}
