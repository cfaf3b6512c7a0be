// Proves that a change tells players the same in any two stories that look alike. Only other proofs
// call this code.
//
// The terms come first, and then the two results, `changes_keep_secrets` and
// `secret_effects_go_unnoticed`. Each lemma follows one that uses it. A new kind of command needs a
// lemma under `accepted_commands_agree` only if it reads or changes the timers.
part of play

// A claim can't call a function that edits its argument, so these make the change on a copy.
pub type Attempt = made(Story, List<News>) | refused(Refusal)

pub fn try_to_apply(tale: Story, change: Change) -> Attempt {
  claim try_to_make(tale, change) returns _
  claim follows_from(result, try_to_make(tale, change), tale)

  // The lemmas are about calls of `make` that return, so this really makes one.
  made = try_to_make(tale, change)
  var draft = copy tale
  news = apply(edit draft, change) catch refusal { return :refused(refusal) }
  prove made is :made(earlier, _) and look_alike(draft, earlier)
  :made(draft, news)
}

fn try_to_make(tale: Story, change: Change) -> Attempt {
  var draft = copy tale
  news = make(edit draft, change) catch refusal { return :refused(refusal) }
  :made(draft, news)
}

// What `apply` adds to the work of `make`.
spec fn follows_from(applied: Attempt, made: Attempt, was: Story) -> Bool {
  match (applied, made) {
    (:made(tale, news), :made(earlier, first_news)) => look_alike(tale, earlier)
      and news == first_news + releases(free_to_resume(was), free_to_resume(tale))
    (:refused(refusal), :refused(same)) => refusal == same
    else => false
  }
}

// Both are refused for the same reason, or they bring the same public news and still look alike.
pub spec fn agree(one: Attempt, other: Attempt) -> Bool {
  match (one, other) {
    (:made(tale, news), :made(twin, twin_news)) =>
      look_alike(tale, twin) and public_news(news) == public_news(twin_news)
    (:refused(refusal), :refused(twin)) => refusal == twin
    else => false
  }
}

// Players hear an interrupt's winding back even if its event is secret, so that's covered too.
pub spec fn is_covered(change: Change) -> Bool {
  not names_a_secret(change) or change is :interrupt(_, _)
}

// A change that was accepted.
spec data Run { before: Story, after: Story, news: [News] }

spec fn Run.makes(self, change: Change) -> Bool {
  try_to_make(@before, change) returns _
    and try_to_make(@before, change) is :made(after, news)
    and identical(after, @after)
    and news == @news
}

spec fn are_twins(one: Run, other: Run, change: Change) -> Bool {
  look_alike(one.before, other.before)
    and is_covered(change)
    and one.makes(change)
    and other.makes(change)
}

spec fn end_alike(one: Run, other: Run) -> Bool {
  look_alike(one.after, other.after) and public_news(one.news) == public_news(other.news)
}

pub fn changes_keep_secrets(one: Story, other: Story, change: Change) {
  proved require look_alike(one, other) and is_covered(change)
  claim if try_to_apply(one, change) returns first and try_to_apply(other, change) returns second {
    agree(first, second)
  }

  applied = try_to_apply(one, change)
  twin_applied = try_to_apply(other, change)
  proof making_agrees(one, other, change)
  proof same_groups_are_free(one, other)
  proof if applied is :made(tale, _) and twin_applied is :made(twin, _) {
    same_groups_are_free(tale, twin)
  }
}

// Players hear nothing when the game master starts, stops or hands over a secret effect, and the
// story looks as it did.
pub fn secret_effects_go_unnoticed(tale: Story, change: Change) -> ProofOnly<Bool> {
  proved require change is :start(_, _, _) | :stop(_, _) | :give(_, _, _) and names_a_secret(change)
  claim result

  :made(changed, news) = try_to_apply(tale, change) else return proof_only(true)
  proof if try_to_make(tale, change) is :made(after, first_news) {
    secret_runs_go_unnoticed(Run { before: tale, after, news: first_news }, change)
  }

  proof same_groups_are_free(tale, changed)
  proof_only(look_alike(tale, changed) and public_news(news).size == 0)
}

proof fn secret_runs_go_unnoticed(run: Run, change: Change) {
  require run.makes(change)
    and change is :start(_, _, _) | :stop(_, _) | :give(_, _, _)
    and names_a_secret(change)
  claim look_alike(run.before, run.after) and public_news(run.news).size == 0

  cases change
}

proof fn same_groups_are_free(one: Story, other: Story) {
  require look_alike(one, other)
  claim if free_to_resume(one) returns these and free_to_resume(other) returns those {
    these == those
  }

  story.same_groups_wait(one, other)
}

proof fn making_agrees(one: Story, other: Story, change: Change) {
  require look_alike(one, other) and is_covered(change)
  claim if try_to_make(one, change) returns first and try_to_make(other, change) returns second {
    agree(first, second)
  }

  if try_to_make(one, change) returns first and try_to_make(other, change) returns second {
    if first is :refused(refusal) { refused_commands_agree(one, other, change, refusal) }
    if second is :refused(refusal) { refused_commands_agree(other, one, change, refusal) }
    if first is :made(tale, news) and second is :made(twin, twin_news) {
      accepted_commands_agree(
        Run { before: one, after: tale, news },
        Run { before: other, after: twin, news: twin_news },
        change,
      )
    }
  }
}

proof fn refused_commands_agree(one: Story, other: Story, change: Change, refusal: Refusal) {
  require look_alike(one, other) and is_covered(change)
  require try_to_make(one, change) returns _
    and try_to_make(one, change) is :refused(first)
    and first == refusal
  claim if try_to_make(other, change) returns second {
    second is :refused(twin) and twin == refusal
  }

  story.same_groups_wait(one, other)
  story.same_minutes_are_open(one, other)

  cases change
}

proof fn accepted_commands_agree(one: Run, other: Run, change: Change) {
  require are_twins(one, other, change)
  claim end_alike(one, other)

  cases change
  if change is :act(_, _) | :resume(_) { action_commands_agree(one, other, change) }
  if change is :schedule(_, _) { event_commands_agree(one, other, change) }
  if change is :interrupt(_, _) { interrupt_commands_agree(one, other, change) }
  if change is :split(_, _) | :join(_, _) | :add(_, _) {
    regrouping_commands_agree(one, other, change)
  }

  if change is :remove(_) { remove_commands_agree(one, other, change) }
  if change is :stop(_, _) { stop_commands_agree(one, other, change) }
  if change is :give(_, _, _) { give_commands_agree(one, other, change) }
  if change is :cancel(_) { cancel_commands_agree(one, other, change) }
}

// A `do`, an `explore` or a `resume` comes to the same action in both stories.
proof fn action_commands_agree(one: Run, other: Run, change: Change) {
  require are_twins(one, other, change) and change is :act(_, _) | :resume(_)
  claim end_alike(one, other)

  action_commands_spend(one, change)
  action_commands_spend(other, change)
  if change is :act(name, action) { runs_of_one_action_agree(one, other, name, action) }

  // Resuming spends the held action in the same way.
  if change is :resume(name) and one.before.groups.get(name)?.held is some(action) {
    runs_of_one_action_agree(one, other, name, action)
  }
}

spec fn Run.spends(self, name: Str, action: Action) -> Bool {
  opaque
  story.has_passed_time(@before, @after, name, action)
    and @after.groups.get(name) is some(group)
    and @news == [News.acted(name, action, group)] + @endings().map(ending => News.ended(ending))
}

spec fn Run.endings(self) -> [Ending] { @before.endings_by(@after.groups) }

proof fn action_commands_spend(run: Run, change: Change) {
  require run.makes(change)
  claim if change is :act(name, action) { run.spends(name, action) }
  claim if change is :resume(name) {
    run.before.groups.get(name)?.held is some(action) and run.spends(name, action)
  }
}

// This adds the news to what `passing_time_keeps_secrets` says of the stories.
proof fn runs_of_one_action_agree(one: Run, other: Run, name: Str, action: Action) {
  require look_alike(one.before, other.before)
    and one.spends(name, action)
    and other.spends(name, action)
  claim end_alike(one, other)

  story.passing_time_keeps_secrets(one.before, other.before, one.after, other.after, name, action)
  news_of_endings(one.news[0], one.endings())
  news_of_endings(other.news[0], other.endings())
}

proof fn news_of_endings(cause: News, endings: [Ending]) {
  claim public_news([cause] + endings.map(ending => News.ended(ending)))
    == public_news([cause]) + public_endings(endings).map(ending => News.ended(ending))

  prove public_news(endings.map(ending => News.ended(ending)))
    == public_endings(endings).map(ending => News.ended(ending))
}

proof fn event_commands_agree(one: Run, other: Run, change: Change) {
  require are_twins(one, other, change) and change is :schedule(_, _)
  claim end_alike(one, other)

  prove one.news.size > 0 and other.news.size > 0 and one.news[0] == other.news[0]
  prove one.news[0] is :scheduled(_)

  if one.news[0] is :scheduled(event) {
    (these, those, groups) =
      (one.before.events + [event], other.before.events + [event], one.before.groups)
    story.happenings_ignore_secrets(these, those, groups)
    news_of_endings(one.news[0], story.happenings(these, groups))
    news_of_endings(one.news[0], story.happenings(those, groups))
  }
}

// An `interrupt` comes to the same event in both stories, however its WHEN is written.
proof fn interrupt_commands_agree(one: Run, other: Run, change: Change) {
  require are_twins(one, other, change) and change is :interrupt(_, _)
  claim end_alike(one, other)

  if one.news[0] is :scheduled(event) { runs_back_to_one_event_agree(one, other, event) }
}

spec fn Run.interrupts(self, event: Event) -> Bool {
  opaque
  story.has_gone_back(@before, @after, event.at)
    and story.has_set(@before, @after, event)
    and @news == interrupt_news(@before, @after, event)
}

// This adds the event and the news to what `going_back_keeps_secrets` says of the stories.
proof fn runs_back_to_one_event_agree(one: Run, other: Run, event: Event) {
  require look_alike(one.before, other.before) and one.interrupts(event) and other.interrupts(event)
  claim end_alike(one, other)

  story.going_back_keeps_secrets(one.before, other.before, one.after, other.after, event.at)
  (these, those, groups) =
    (one.before.events + [event], other.before.events + [event], one.after.groups)
  story.happenings_ignore_secrets(these, those, groups)
  prove look_alike(one.after, other.after)

  names = one.before.groups.keys()
  prove every name in names {
    public_news(winding_of(one.before, one.after, name))
      == public_news(winding_of(other.before, other.after, name))
  } by {
    winding_news_agrees(one, other, name)
  }

  lists.pieces_agree(
    names,
    name => winding_of(one.before, one.after, name),
    name => winding_of(other.before, other.after, name),
    item => not secrecy.is_secret(item),
  )
  prove public_news(all_windings(one.before, one.after))
    == public_news(all_windings(other.before, other.after))
  public_interrupt_news(event, all_windings(one.before, one.after), story.happenings(these, groups))
  public_interrupt_news(
    event,
    all_windings(other.before, other.after),
    story.happenings(those, groups),
  )
}

proof fn public_interrupt_news(event: Event, windings: [News], endings: [Ending]) {
  claim public_news([News.scheduled(event)] + windings + endings.map(ending => News.ended(ending)))
    == public_news([News.scheduled(event)])
      + public_news(windings)
      + public_endings(endings).map(ending => News.ended(ending))

  prove public_news(endings.map(ending => News.ended(ending)))
    == public_endings(endings).map(ending => News.ended(ending))
}

proof fn winding_news_agrees(one: Run, other: Run, name: GroupName) {
  require look_alike(one.before, other.before) and look_alike(one.after, other.after)
  claim public_news(winding_of(one.before, one.after, name))
    == public_news(winding_of(other.before, other.after, name))

  story.same_public_effects_are_carried(one.before, other.before, name)
  story.same_public_effects_are_carried(one.after, other.after, name)
  differences_ignore_secrets(one.before.spec_carried_in(name), one.after.spec_carried_in(name))
  differences_ignore_secrets(other.before.spec_carried_in(name), other.after.spec_carried_in(name))
}

proof fn differences_ignore_secrets(before: [Effect], after: [Effect]) {
  claim public_news(differences(before, after))
    == differences(public_effects(before), public_effects(after))

  lacking_ignores_secrets(before, after)
  lacking_ignores_secrets(after, before)  // These are the ones that are regained.
  public_differences(before.filter(effect => not after.has(effect)))
  public_differences(after.filter(effect => not before.has(effect)))
}

proof fn lacking_ignores_secrets(these: [Effect], those: [Effect]) {
  claim public_effects(these.filter(effect => not those.has(effect)))
    == public_effects(these).filter(effect => not public_effects(those).has(effect))

  lists.filters_commute(
    these,
    effect => not those.has(effect),
    effect => not effect.label.is_secret,
  )
}

proof fn public_differences(effects: [Effect]) {
  claim public_news(effects.map(effect => News.lost(effect)))
    == public_effects(effects).map(effect => News.lost(effect))
  claim public_news(effects.map(effect => News.regained(effect)))
    == public_effects(effects).map(effect => News.regained(effect))
}

proof fn regrouping_commands_agree(one: Run, other: Run, change: Change) {
  require are_twins(one, other, change) and change is :split(_, _) | :join(_, _) | :add(_, _)
  claim end_alike(one, other)

  cases change
  prove identical(one.after.groups, other.after.groups)
  prove one.news == other.news
  prove secrecy.have_same_stints(one.after.unsettled, other.after.unsettled)
}

proof fn remove_commands_agree(one: Run, other: Run, change: Change) {
  require are_twins(one, other, change) and change is :remove(_)
  claim end_alike(one, other)

  if change is :remove(character) {
    groups = one.after.groups
    same_groups_remain(one, other, change)
    story.happenings_ignore_secrets(one.before.events, other.before.events, groups)
    news_of_endings(:removed(character), story.happenings(one.before.events, groups))
    news_of_endings(:removed(character), story.happenings(other.before.events, groups))
    lists.filters_commute(
      one.before.effects,
      effect => effect.carrier != character,
      effect => not effect.label.is_secret,
    )
    lists.filters_commute(
      other.before.effects,
      effect => effect.carrier != character,
      effect => not effect.label.is_secret,
    )
  }
}

// This knows nothing of the timers, which keeps its proof quick.
proof fn same_groups_remain(one: Run, other: Run, change: Change) {
  require change is :remove(_) and one.makes(change) and other.makes(change)
  require identical(one.before.groups, other.before.groups)
  require identical(one.before.characters, other.before.characters)
  claim identical(one.after.groups, other.after.groups)
}

proof fn stop_commands_agree(one: Run, other: Run, change: Change) {
  require are_twins(one, other, change) and change is :stop(_, _)
  claim end_alike(one, other)

  if change is :stop(carrier, label) {
    story.finds_public_effect(one.before.effects, carrier, label, carrier)
    story.finds_public_effect(other.before.effects, carrier, label, carrier)
  }
}

proof fn give_commands_agree(one: Run, other: Run, change: Change) {
  require are_twins(one, other, change) and change is :give(_, _, _)
  claim end_alike(one, other)

  if change is :give(carrier, receiver, label) {
    story.finds_public_effect(one.before.effects, carrier, label, receiver)
    story.finds_public_effect(other.before.effects, carrier, label, receiver)
  }
}

proof fn cancel_commands_agree(one: Run, other: Run, change: Change) {
  require are_twins(one, other, change) and change is :cancel(_)
  claim end_alike(one, other)

  if change is :cancel(label) {
    story.finds_public_event(one.before.events, label)
    story.finds_public_event(other.before.events, label)
    prove one.news == other.news
  }
}
