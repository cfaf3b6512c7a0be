// Compares the story with a slow model, which passes one minute at a time and counts effects down.
import system { FakeDisk }
import ./session { Session }
import ./steps { Hero, Step, Team, Timer }
import ./viewer { Viewer }

with Fs, Disk, FileInfo, FileControl = FakeDisk.new()

data Countdown { hero: Hero, timer: Timer, left: Int }
data Progress { clock: Int = 0, to_go: Int = 0 }

data Model {
  teams: Map<Team, Progress> = Map.of_pairs([(Team.party, Progress {})]),
  heroes: Map<Hero, Team> = Map(),
  countdowns: List<Countdown> = [],
  events: List<(Int, Timer)> = [],
}

// Returns none if the step should be refused.
fn Model.after(take self, step: Step) -> Model? {
  match step {
    :act(team, length) => {
      if (try @teams.get(team)).to_go > 0 { return none }
      @teams[team].to_go = length
      @run(team)
    }
    :resume(team) => {
      if (try @teams.get(team)).to_go == 0 or @is_at_event(team) { return none }
      @run(team)
    }
    :drop(team) => {
      if (try @teams.get(team)).to_go == 0 { return none }
      @teams[team].to_go = 0
    }
    :split(team, hero) => {
      parent = try @heroes.get(hero)
      if @teams.has(team) or @heroes.values().count(other => other == parent) == 1 { return none }
      @teams[team] = Progress { clock: @teams[parent].clock }
      @heroes[hero] = team
    }
    :join(guests, hosts) => {
      caught_up = Progress { clock: (try @teams.get(hosts)).clock }
      if guests == hosts or @teams.get(guests) != caught_up { return none }
      for hero in Hero.all {
        if @heroes.get(hero) == guests { @heroes[hero] = hosts }
      }

      _ = @teams.swap_remove(guests)
    }
    :add(team, hero) => {
      if not @teams.has(team) or @heroes.has(hero) { return none }
      @heroes[hero] = team
    }
    :remove(hero) => {
      team = try @heroes.swap_remove(hero)
      @countdowns.retain(countdown => countdown.hero != hero)
      if @teams.size > 1 and not @heroes.values().has(team) { _ = @teams.swap_remove(team) }
    }
    :start(hero, left, timer) => {
      if not @heroes.has(hero) { return none }
      @countdowns.push(Countdown { hero, timer, left })
    }
    :stop(hero, timer) => _ = @countdowns.remove(try @find(hero, timer))
    :give(giver, receiver, timer) => {
      at = try @find(giver, timer)
      if @heroes.get(giver) != @heroes.get(receiver) { return none }
      @countdowns[at].hero = receiver
    }
    :event(team, length, timer) => {
      minute = (try @teams.get(team)).clock + length
      if @teams.values().any(other => other.clock > minute) { return none }
      @events.push((minute, timer))
    }
    :cancel(timer) => _ = @events.remove(try @events.find_where(event => event.1 == timer))
  }

  @events.retain(event => not @teams.values().all(team => team.clock == event.0))
  self
}

fn Model.is_at_event(self, team: Team) -> Bool {
  @events.any(event => event.0 == @teams[team].clock)
}

fn Model.find(self, hero: Hero, timer: Timer) -> Int? {
  @countdowns.find_where(countdown => countdown.hero == hero and countdown.timer == timer)
}

fn Model.run(edit self, team: Team) {
  while @teams[team].to_go > 0 and not @is_at_event(team) {
    @teams[team].to_go -= 1
    @teams[team].clock += 1
    for edit countdown in @countdowns {
      if @heroes[countdown.hero] == team { countdown.left -= 1 }
    }

    @countdowns.retain(countdown => countdown.left > 0)
  }
}

fn open_session() -> Session {
  Session.open("story.json") catch e { panic("{e}") }
}

test "the story agrees with the model, and so does its file" (later: List<Step>) {
  var evening = open_session(), model = Model {}
  for step in steps.opening + later {
    expected = model.after(step)
    expect (evening.carry_out(Viewer.master(), step.line()) is :changed(_))
      == (expected is not none)
    model = expected else model

    tale = evening.story
    expect tale.groups.map((name, group) => "{name} {group.now} {group.held?.left else 0}").sorted()
      == model.teams.map((name, team) => "{name} {team.clock} {team.to_go}").sorted()
    expect tale.characters.map((hero, team) => "{hero} {team}").sorted()
      == model.heroes.map((hero, team) => "{hero} {team}").sorted()
    expect tale.effects.map(effect => "{effect.carrier} {tale.time_left(effect)}")
      == model.countdowns.map(countdown => "{countdown.hero} {countdown.left}")
    expect tale.events.map(event => Int(event.at)) == model.events.map(event => event.0)
    expect open_session().story == tale
  }
}
