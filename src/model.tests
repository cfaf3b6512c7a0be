// Compares the story and its news with a slow model, which passes one minute at a time and counts
// effects down.
import system { FakeDisk }
import ./label { Label }
import ./play { News }
import ./steps { Hero, Length, Step, Team, Time, Timer }
import ./story { Action, Effect, Ending, Event, Group, Story }
import ./transcripts/helpers { new_session, open_session }
import ./viewer { Viewer }

with Fs, Disk, FileInfo, FileControl = FakeDisk.new()

data Countdown { birth: Int, hero: Hero, timer: Timer, left: Int }
data Progress { clock: Int = 0, to_go: Int = 0, was_released: Bool = false }

data Model {
  teams: Map<Team, Progress> = Map.of_pairs([(Team.party, Progress {})]),  // oldest first
  heroes: Map<Hero, Team> = Map(),
  is_exploring: Map<Team, Bool> = Map(),  // whether `explore` began each team's latest action
  countdowns: List<Countdown> = [],
  births: Int = 0,
  events: List<(Int, Timer)> = [],
  reminders: List<(Text, Int?)> = [],  // with the birth of each that was a countdown
  // What each team carried at each minute of its latest action, until that's settled.
  trails: Map<Team, Map<Int, List<Countdown>>> = Map(),
  news: List<Text> = [],  // of the step that led here
}

// Returns none if the step should be refused.
fn Model.after(take self, step: Step) -> Model? {
  @news.clear()
  lineup = copy @heroes
  cause = try @take_step(step)
  @news.insert(0, cause)
  for hero in Hero.all.filter(hero => lineup.get(hero) != @heroes.get(hero)) {
    @trails.retain((team, _) => lineup.get(hero) != team and @heroes.get(hero) != team)
  }

  for (minute, timer) in copy @events {
    if @are_all_at(minute) {
      @announce_end(timer, "{timer} at {minute}", none)
      @trails.clear()
    }
  }

  @events.retain(event => not @teams.values().all(team => team.clock == event.0))
  for team in @teams.keys() {
    is_free = @teams[team].to_go > 0 and not @is_at_event(team)
    if is_free and not @teams[team].was_released {
      @news.push("released {team} {@teams[team].to_go}")
    }

    @teams[team].was_released = is_free
  }

  self
}

// Returns the news of the step itself, or none if it should be refused.
fn Model.take_step(edit self, step: Step) -> Text? {
  match step {
    :act(team, length) | :explore(team, length) => {
      if (try @teams.get(team)).to_go > 0 { return none }
      @is_exploring[team] = step is :explore(_, _)
      @teams[team].to_go = length
      @run(team)
    }
    :resume(team) => {
      if (try @teams.get(team)).to_go == 0 or @is_at_event(team) { return none }
      @run(team)
    }
    :drop(team) => {
      if (try @teams.get(team)).to_go == 0 { return none }
      "dropped {team} {replace(edit @teams[team].to_go, 0)}"
    }
    :split(team, hero) => {
      parent = try @heroes.get(hero)
      if @teams.has(team) or @heroes.values().count(other => other == parent) == 1 { return none }
      @teams[team] = Progress { clock: @teams[parent].clock }
      @heroes[hero] = team
      "split {team} {hero} at {@teams[team].clock}"
    }
    :join(guests, hosts) => {
      caught_up = Progress { clock: (try @teams.get(hosts)).clock }
      if guests == hosts or @teams.get(guests) != caught_up { return none }
      for hero in Hero.all {
        if @heroes.get(hero) == guests { @heroes[hero] = hosts }
      }

      @teams.retain((team, _) => team != guests)
      "joined {guests} {hosts} at {caught_up.clock}"
    }
    :add(team, hero) => {
      if not @teams.has(team) or @heroes.has(hero) { return none }
      @heroes[hero] = team
      "added {team} {hero}"
    }
    :remove(hero) => {
      team = try @heroes.swap_remove(hero)
      @countdowns.retain(countdown => countdown.hero != hero)
      if @teams.size > 1 and not @heroes.values().has(team) {
        @teams.retain((other, _) => other != team)
      }

      "removed {hero}"
    }
    :start(hero, left, timer) => {
      if not @heroes.has(hero) { return none }
      @births += 1
      countdown = Countdown { birth: @births, hero, timer, left }
      @countdowns.push(countdown)
      "started {@describe(countdown)}"
    }
    :stop(hero, timer) => {
      countdown = @countdowns.remove(try @find(hero, timer))
      "stopped {@describe(countdown)}"
    }
    :give(giver, receiver, timer) => {
      at = try @find(giver, timer)
      if @heroes.get(giver) != @heroes.get(receiver) { return none }
      @countdowns[at].hero = receiver
      "{giver} gave {@describe(@countdowns[at])}"
    }
    :event(team, delay, timer) => @schedule((try @teams.get(team)).clock + delay, timer)
    :event_at(minute, timer) => @schedule(minute, timer)
    :interrupt(team, delay, timer) => @interrupt((try @teams.get(team)).clock + delay, timer)
    :interrupt_at(minute, timer) => @interrupt(minute, timer)
    :cancel(timer) => {
      (minute, _) =
        copy try @events.sorted_by(event => event.0).first_where(event => event.1 == timer)
      @events.remove(try @events.find((minute, timer)))
      "canceled {timer} at {minute}"
    }
    :dismiss => {
      @reminders.clear()
      "dismissed"
    }
    :undo => panic("an undo goes back to an earlier model")
  }
}

fn Model.schedule(edit self, minute: Int, timer: Timer) -> Text? {
  if @teams.values().any(team => team.clock > minute) { return none }
  @events.push((minute, timer))
  "scheduled {timer} at {minute}"
}

fn Model.interrupt(edit self, minute: Int, timer: Timer) -> Text? {
  if not @can_all_get_to(minute) { return none }
  for team in @teams.keys() {
    if @teams[team].clock > minute { @wind_back(team, minute) }
  }

  @schedule(minute, timer)
}

fn Model.wind_back(edit self, team: Team, minute: Int) {
  (had, has) = (@carried_by(team), copy @trails[team][minute])
  losses = lacking(had, from: has).map(countdown => "lost {@describe(countdown)}")
  to_go = @teams[team].to_go + @teams[team].clock - minute
  @teams[team] = Progress { clock: minute, to_go }
  @countdowns = (lacking(@countdowns, from: had) + has).sorted_by(countdown => countdown.birth)
  @reminders.retain(reminder => not has.any(countdown => countdown.birth == reminder.1))
  gains = lacking(has, from: had).map(countdown => "regained {@describe(countdown)}")
  @news += ["wound {team} back to {minute} with {to_go} to go"] + losses + gains
}

// Returns those countdowns that aren't in the same hands in the other list.
fn lacking(countdowns: [Countdown], from: [Countdown]) -> List<Countdown> {
  countdowns.filter(
    one => not from.any(other => (other.birth, other.hero) == (one.birth, one.hero))
  )
}

fn Model.run(edit self, team: Team) -> Text {
  length = @teams[team].to_go
  @teams[team].was_released = false
  @trails[team] = Map.of_pairs([(@teams[team].clock, @carried_by(team))])
  while @teams[team].to_go > 0 and not @is_at_event(team) {
    @teams[team].to_go -= 1
    @teams[team].clock += 1
    for edit countdown in @countdowns {
      if @heroes[countdown.hero] == team { countdown.left -= 1 }
    }

    run_out = @countdowns.filter(countdown => countdown.left == 0)
    for countdown in run_out {
      @announce_end(countdown.timer, @describe(countdown), countdown.birth)
    }

    @countdowns.retain(countdown => countdown.left > 0)
    @trails[team][@teams[team].clock] = @carried_by(team)
    if @is_exploring[team] and run_out.any(countdown => countdown.timer is not :secret_poison) {
      break
    }
  }

  "{team} tried {length}, and is at {@teams[team].clock} with {@teams[team].to_go} to go"
}

fn Model.carried_by(self, team: Team) -> List<Countdown> {
  @countdowns.filter(countdown => @heroes[countdown.hero] == team)
}

fn Model.can_all_get_to(self, minute: Int) -> Bool {
  @teams.all(
    (name, team) => team.clock <= minute or @trails.get(name) is some(trail) and trail.has(minute)
  )
}

fn Model.announce_end(edit self, timer: Timer, description: Text, birth: Int?) {
  @news.push("ended {description}")
  if timer is :secret_poison { @reminders.push((description, birth)) }
}

fn Model.has_public_news(self) -> Bool {
  @news.any(item => item != "dismissed" and not item.contains("secret_poison"))
}

fn Model.is_at_event(self, team: Team) -> Bool {
  @events.any(event => event.0 == @teams[team].clock)
}

fn Model.are_all_at(self, minute: Int) -> Bool { @teams.values().all(team => team.clock == minute) }

fn Model.find(self, hero: Hero, timer: Timer) -> Int? {
  @countdowns.find_where(countdown => countdown.hero == hero and countdown.timer == timer)
}

fn Model.describe(self, countdown: Countdown) -> Text {
  ends = @teams[@heroes[countdown.hero]].clock + countdown.left
  "{countdown.hero}'s {countdown.timer} until {ends}"
}

// These put the program's values in the model's words.

fn timer_of(label: Label) -> Text {
  name = label.shown_to(Viewer.master()) else panic("the master sees every name")
  if name == "poison [secret]" { "secret_poison" } else { name }
}

fn describe_effect(effect: Effect) -> Text {
  "{effect.carrier}'s {timer_of(effect.label)} until {effect.ends}"
}

fn describe_event(event: Event) -> Text { "{timer_of(event.label)} at {event.at}" }

fn describe_ending(ending: Ending) -> Text {
  match ending {
    :expired(effect) => describe_effect(effect)
    :happened(event) => describe_event(event)
  }
}

fn describe_news(news: [News]) -> List<Text> {
  news.map(item => match item {
    :acted(group, action, outcome) =>
      "{group} tried {action.left}, and is at {outcome.now} with {outcome.held?.left else 0} to go"
    :dropped(group, action) => "dropped {group} {action.left}"
    :released(group, action) => "released {group} {action.left}"
    :started(effect) => "started {describe_effect(effect)}"
    :stopped(effect) => "stopped {describe_effect(effect)}"
    :given(giver, effect) => "{giver} gave {describe_effect(effect)}"
    :scheduled(event) => "scheduled {describe_event(event)}"
    :wound_back(group, now, rest) => "wound {group} back to {now} with {rest.left} to go"
    :lost(effect) => "lost {describe_effect(effect)}"
    :regained(effect) => "regained {describe_effect(effect)}"
    :canceled(event) => "canceled {describe_event(event)}"
    :ended(ending) => "ended {describe_ending(ending)}"
    :split(group, leavers, now) => "split {group} {leavers.join(" ")} at {now}"
    :joined(guests, hosts, now) => "joined {guests} {hosts} at {now}"
    :added(group, newcomers) => "added {group} {newcomers.join(" ")}"
    :removed(character) => "removed {character}"
    :dismissed => "dismissed"
  })
}

fn compare(tale: Story, model: Model) {
  expect tale.groups.map((name, group) => "{name} {group.now} {group.held?.left else 0}")
    == model.teams.map((name, team) => "{name} {team.clock} {team.to_go}")
  expect tale.groups.filter_map((name, group) => "{name} {(try group.held).is_explore}")
    == model.teams
      .filter((_, team) => team.to_go > 0)
      .map((name, _) => "{name} {model.is_exploring[name]}")
  expect tale.characters.map((hero, team) => "{hero} {team}").sorted()
    == model.heroes.map((hero, team) => "{hero} {team}").sorted()
  expect tale.effects.map(effect => "{describe_effect(effect)}, {tale.time_left(effect)} left")
    == model.countdowns.map(countdown => "{model.describe(countdown)}, {countdown.left} left")
  serials = tale.effects.map(effect => effect.serial)
  expect serials == Set.of(serials).keys().sorted()
  expect tale.events.map(event => describe_event(event))
    == model.events.map(event => "{event.1} at {event.0}")
  expect tale.reminders.map(ending => describe_ending(ending))
    == model.reminders.map(reminder => reminder.0)

  expect tale.unsettled.map((name, stint) => "{name} {stint.began}").sorted()
    == model.trails.map((team, trail) => "{team} {trail.key_at(0)}").sorted()
  earliest = tale.earliest_interrupt()
  expect model.can_all_get_to(earliest) and not model.can_all_get_to(earliest - 1)

  oldest_first = model.teams.keys()
  expect tale.next_to_play() == oldest_first.sorted_by(team => model.teams[team].clock)[0].name
}

fn expect_to_agree(session: [Step]) {
  var evening = new_session(), model = Model {}, past = List<Model>()
  for step in session {
    outcome = evening.carry_out(Viewer.master(), step.line())
    if step is :undo {
      if past.pop() is some(earlier) {
        expect outcome is :undone(news) and describe_news(news) == model.news
        model = earlier
      } else {
        expect outcome is :refused(_)
      }
    } else if model.after(step) is some(next) {
      expect outcome is :changed(news) and describe_news(news) == next.news
      past.push(replace(edit model, next))
      while (past[1..] + [model]).count(reached => reached.has_public_news()) > 100 {
        past.remove(0)
      }
    } else {
      expect outcome is :refused(_)
    }

    compare(evening.story, model)
    compare(open_session().story, model)
    expect open_session().story == evening.story
  }
}

test "the story and its news agree with the model, and so does its file" (later: List<Step>) {
  expect_to_agree(steps.opening + later)
}

test "the story agrees with the model when actions under way are interrupted" (
  before: List<Step>,
  minute: Time,
  timer: Timer,
  later: List<Step>,
) {
  expect_to_agree(steps.under_way + before + [Step.interrupt_at(minute, timer)] + later)
}

test "the story agrees with the model when explores are stopped, resumed and interrupted" (
  before: List<Step>,
  minute: Time,
  timer: Timer,
  later: List<Step>,
) {
  resumes: List<Step> = [:resume(:party), :resume(:scouts)]
  expect_to_agree(steps.exploring + before + [Step.interrupt_at(minute, timer)] + resumes + later)
}

// Returns the story that the game master's steps lead to. Any that's refused changes nothing.
fn story_after(session: [Step]) -> Story {
  var evening = new_session()
  for step in session { _ = evening.carry_out(Viewer.master(), step.line()) }
  evening.story
}

type Handling = start(Hero, Length, Timer) | stop(Hero, Timer) | give(Hero, Hero, Timer)

fn Handling.step(self) -> Step {
  match self {
    :start(hero, length, timer) => :start(hero, length, timer)
    :stop(hero, timer) => :stop(hero, timer)
    :give(giver, receiver, timer) => :give(giver, receiver, timer)
  }
}

// This needs no model. It plays the same action both ways round.
test "a group that's wound back is as if the event had been set before its action" (
  before: List<Handling>,
  since: List<Handling>,
) {
  var setup: List<Step> = [:add(:party, :ann), :add(:party, :bo), :add(:party, :cy)]
  has_straggler = each(false, true)
  if has_straggler { setup.push(:split(:scouts, :cy)) }
  setup += before.map(handling => handling.step()) + [Step.act(:party, 1)]
  action = Step.act(:party, 4)
  minute: Time = each(1, 2, 3, 4)

  // Scouts isn't wound back, so what cy does there would stand.
  meddling = since
    .map(handling => handling.step())
    .filter(step => not (has_straggler and step.line().contains(" cy ")))
  wound = story_after(setup + [action] + meddling + [Step.interrupt_at(minute, :lamp)])

  // If every group is there already, the event would have come and gone before the action began.
  // The action is held whole all the same.
  holds_nothing = minute == 1 and not has_straggler
  setup.push(:event_at(minute, :lamp))
  if not holds_nothing { setup.push(action) }
  foreseen = story_after(setup)
  expect wound.groups["party"]
    == Group { now: minute, held: Action { name: "dig", left: 5 - minute } }
  expect holds_nothing or wound.groups == foreseen.groups
  expect wound.effects == foreseen.effects
  expect wound.events == foreseen.events and wound.reminders == foreseen.reminders
}

// This needs no model. Each stop takes a minute at least, so three resumes finish any explore.
test "an explore that's resumed to its end comes to the same as a do" (
  before: List<Handling>,
  length: Length,
) {
  setup = steps.opening + [Step.cancel(:secret_poison)] + before.map(handling => handling.step())
  done = story_after(setup + [Step.act(:party, length)])
  explored =
    story_after(setup + [Step.explore(:party, length)] + List.filled(3, Step.resume(:party)))
  expect explored.groups["party"] == Group { now: length }
  expect explored.groups == done.groups
  expect explored.effects == done.effects and explored.reminders == done.reminders
}
