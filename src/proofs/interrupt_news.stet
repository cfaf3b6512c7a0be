// Proves that an interrupt's news lists each effect that's lost or regained, and no other.
part of play

// These only name the news that the code works out for a winding back.
spec fn interrupt_news(was: Story, is_now: Story, event: Event) -> [News] {
  [News.scheduled(event)]
    + all_windings(was, is_now)
    + story.happenings(was.events + [event], is_now.groups).map(ending => News.ended(ending))
}

spec fn all_windings(was: Story, is_now: Story) -> [News] {
  was.groups.keys().flat_map(name => winding_of(was, is_now, name))
}

spec fn winding_of(was: Story, is_now: Story, name: GroupName) -> [News] {
  group = is_now.groups.get(name) else return []
  if was.groups.get(name)?.now == group.now { return [] }
  rest = group.held else return []
  [News.wound_back(name, group.now, rest)]
    + differences(was.spec_carried_in(name), is_now.spec_carried_in(name))
}

spec fn differences(before: [Effect], after: [Effect]) -> [News] {
  claim every item in result { item is :lost(_) | :regained(_) }

  before.filter(effect => not after.has(effect)).map(effect => News.lost(effect))
    + after.filter(effect => not before.has(effect)).map(effect => News.regained(effect))
}

proof fn differences_are_counted(before: [Effect], after: [Effect], effect: Effect) {
  claim is_accounted_for(effect, differences(before, after), before, after)
}

proof fn windings_are_counted(was: Story, is_now: Story, minute: Minute, effect: Effect) {
  require story.have_wound_back(was, is_now.groups, minute)
    and story.carry_as_at(was, is_now.effects, minute)
    and identical(was.characters, is_now.characters)
  claim is_accounted_for(effect, all_windings(was, is_now), was.effects, is_now.effects)

  (names, name) = (was.groups.keys(), was.characters.get(effect.carrier) else "")
  prove names.count_of(name) == Int(was.groups.has(name))
  prove every other in names {
    is_accounted_for(
      effect,
      differences(was.spec_carried_in(other), is_now.spec_carried_in(other)),
      was.spec_carried_in(other),
      is_now.spec_carried_in(other),
    )
  } by {
    differences_are_counted(was.spec_carried_in(other), is_now.spec_carried_in(other), effect)
  }

  prove if was.groups.has(name) {
    is_accounted_for(effect, winding_of(was, is_now, name), was.effects, is_now.effects)
  }

  lists.count_in_one_piece(names, other => winding_of(was, is_now, other), name, News.lost(effect))
  lists.count_in_one_piece(
    names,
    other => winding_of(was, is_now, other),
    name,
    News.regained(effect),
  )
}

proof fn news_of_an_interrupt(event: Event, windings: [News], endings: [Ending]) {
  spec news = [News.scheduled(event)] + windings + endings.map(ending => News.ended(ending))

  require every item in windings { item is :wound_back(_, _, _) | :lost(_) | :regained(_) }

  claim every ending: Ending { news.count_of(:ended(ending)) == endings.count_of(ending) }
  claim every other: Event {
    news.count_of(:scheduled(other)) == Int(other == event) and news.count_of(:canceled(other)) == 0
  }

  claim every effect: Effect {
    news.count_of(:lost(effect)) == windings.count_of(:lost(effect))
      and news.count_of(:regained(effect)) == windings.count_of(:regained(effect))
  }
}
