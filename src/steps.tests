// Commands for generated sessions. There are few names and short times, so that they often collide.

pub type Team = party | scouts | rear
pub type Hero = ann | bo | cy
pub type Timer = torch | lamp | secret_poison
pub type Length = Int where 1 <= it <= 4
pub type Delay = Int where 0 <= it <= 4
pub type Time = Int where 0 <= it <= 6

pub type Step =
  | act(Team, Length)
  | explore(Team, Length)
  | resume(Team)
  | drop(Team)
  | split(Team, Hero)
  | join(Team, Team)
  | add(Team, Hero)
  | remove(Hero)
  | start(Hero, Length, Timer)
  | stop(Hero, Timer)
  | give(Hero, Hero, Timer)
  | event(Team, Delay, Timer)
  | event_at(Time, Timer)
  | interrupt(Team, Delay, Timer)
  | interrupt_at(Time, Timer)
  | cancel(Timer)
  | dismiss
  | undo

// Most steps would be refused in an empty story, so a session begins with these.
pub const opening: [Step] = [
  :add(:party, :ann),
  :add(:party, :bo),
  :add(:party, :cy),
  :start(:ann, 4, :torch),
  :start(:bo, 3, :secret_poison),
  :split(:scouts, :ann),
  :event(:party, 3, :secret_poison),
]

// Drawn steps seldom give an interrupt much to wind back. After these, party is at 0:03 and scouts
// at 0:02, both can go back to 0:00, and effects have run out, stopped, started and changed hands.
pub const under_way: [Step] = [
  :add(:party, :ann),
  :add(:party, :bo),
  :add(:party, :cy),
  :split(:scouts, :ann),
  :start(:bo, 3, :torch),
  :start(:ann, 4, :torch),
  :start(:cy, 2, :secret_poison),
  :start(:ann, 2, :lamp),
  :start(:cy, 4, :torch),
  :start(:bo, 4, :secret_poison),
  :start(:bo, 4, :lamp),
  :act(:party, 3),
  :act(:scouts, 2),
  :give(:cy, :bo, :torch),
  :stop(:bo, :lamp),
  :start(:bo, 1, :lamp),
  :start(:cy, 3, :secret_poison),
]

// Nor do they often stop an explore. After these, a lamp has stopped party at 0:02, past a secret
// effect's end, and another has stopped scouts at 0:01. Both have more effects to run out.
pub const exploring: [Step] = [
  :add(:party, :ann),
  :add(:party, :bo),
  :add(:party, :cy),
  :split(:scouts, :ann),
  :start(:bo, 1, :secret_poison),
  :start(:cy, 2, :lamp),
  :start(:bo, 3, :torch),
  :start(:ann, 1, :lamp),
  :start(:ann, 2, :secret_poison),
  :start(:ann, 3, :torch),
  :explore(:party, 4),
  :explore(:scouts, 4),
]

pub fn Step.line(self, secret_name: Str = "poison") -> Text {
  match self {
    :act(team, length) => "do {team} {length}m dig"
    :explore(team, length) => "explore {team} {length}m dig"
    :resume(team) => "resume {team}"
    :drop(team) => "drop {team}"
    :split(team, hero) => "split {team} {hero}"
    :join(guests, hosts) => "join {guests} {hosts}"
    :add(team, hero) => "add {team} {hero}"
    :remove(hero) => "remove {hero}"
    :start(hero, length, timer) => timer.line("start {hero} {length}m", secret_name)
    :stop(hero, timer) => timer.line("stop {hero}", secret_name)
    :give(giver, receiver, timer) => timer.line("give {giver} {receiver}", secret_name)
    :event(team, delay, timer) => timer.line("event {team}+{delay}m", secret_name)
    :event_at(minute, timer) => timer.line("event 0:0{minute}", secret_name)
    :interrupt(team, delay, timer) => timer.line("interrupt {team}+{delay}m", secret_name)
    :interrupt_at(minute, timer) => timer.line("interrupt 0:0{minute}", secret_name)
    :cancel(timer) => timer.line("cancel", secret_name)
    :dismiss => "dismiss"
    :undo => "undo"
  }
}

pub fn Step.is_about_a_secret_effect(self) -> Bool {
  self is :start(_, _, :secret_poison) | :stop(_, :secret_poison) | :give(_, _, :secret_poison)
}

pub fn Step.is_the_masters(self) -> Bool {
  self is :add(_, _) | :remove(_) | :cancel(_) | :dismiss | :undo
    or self is :interrupt(_, _, _) | :interrupt_at(_, _)
    or self is :event(_, _, :secret_poison) | :event_at(_, :secret_poison)
    or @is_about_a_secret_effect()
}

fn Timer.line(self, command: Str, secret_name: Str) -> Text {
  if self is :secret_poison { "secret {command} {secret_name}" } else { "{command} {self}" }
}
