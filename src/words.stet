// Everything that the daemon says about the story. Each line is worded for one viewer, and a line
// about a timer that they may not see is left out whole.
part proofs/secrets/words

import ./commands { Mistake, Verb }
import ./label { secret_mark }
import ./minutes { minute_text, span_text }
import ./play { News }
import ./secrecy { is_secret }
import ./story { Action, Effect, Ending, Event, Group, GroupName, Refusal, Story }
import ./viewer { Viewer }

pub fn help(viewer: Viewer) -> List<Text> {
  verbs = Verb.all.filter(verb => verb.is_open_to(viewer))
  verbs.map(verb => "{verb.usage().pad_end(40)} {verb.purpose}")
    + ["A TIME is written as 10m, 1h30m or 2d, and WHEN as 1:30, 2d01:30 or GROUP+TIME."]
}

// It's worded from what the viewer may know, so not even its layout can give a secret away.
pub fn status(tale: Story, viewer: Viewer) -> List<Text> {
  describe(tale.known_to(viewer), tale.waiting_groups(), viewer)
}

fn describe(tale: Story, waiting: [GroupName], viewer: Viewer) -> List<Text> {
  var lines = List<Text>()
  for name, group in tale.groups {
    lines.push("{name} is at {minute_text(group.now)}{held_note(group, waiting.has(name))}")
    for member in tale.members(name) { lines.push(character_line(tale, member, viewer)) }
  }

  lines += tale.events.sorted_by(event => event.at).filter_map(event => coming_line(event, viewer))
  lines += tale.reminders.filter_map(ending => "Reminder: {try ending_line(ending, viewer)}")
  lines + [whose_turn(tale)]
}

fn character_line(tale: Story, character: Str, viewer: Viewer) -> Text {
  var carried = List<Text>()
  for effect in tale.effects {
    if effect.carrier != character { continue }
    name = effect.label.shown_to(viewer) else continue
    carried.push("{name} ({span_text(tale.time_left(effect))} left)")
  }

  if carried.is_empty() { "  {character}" } else { "  {character}: {carried.join(", ")}" }
}

fn held_note(group: Group, is_waiting: Bool) -> Text {
  action = group.held else return ""
  state = if is_waiting { "waiting for the others" } else { "free to resume" }
  ", {state}, with {rest_of(action)} to go"
}

fn rest_of(action: Action) -> Text { "{span_text(action.left)} of \"{action.name}\"" }

pub fn whose_turn(tale: Story) -> Text {
  name = tale.next_to_play()
  "Next to play is {name}, at {minute_text(tale.groups[name].now)}."
}

// `tale` is the story after the news. If all of it is secret, a player isn't told a thing.
pub fn tell(news: [News], tale: Story, viewer: Viewer) -> List<Text> {
  // Each item that the viewer may see gets one line, and then one says whose turn it is.
  spec told = news.count(item => viewer.is_master or not is_secret(item))
  claim result.size == if told == 0 { 0 } else { told + 1 }

  with_turn(news.filter_map(item => news_line(item, viewer)), tale)
}

pub fn take_back(news: [News], tale: Story, viewer: Viewer) -> List<Text> {
  with_turn(news.filter_map(item => "Taken back: {try news_line(item, viewer)}"), tale)
}

fn with_turn(take lines: List<Text>, tale: Story) -> List<Text> {
  if lines.is_empty() { [] } else { lines + [whose_turn(tale)] }
}

fn news_line(news: News, viewer: Viewer) -> Text? {
  claim if is_secret(news) and not viewer.is_master { result is none }
  claim if viewer.is_master or not is_secret(news) { result is not none }

  match news {
    :acted(group, action, outcome) => action_line(group, action, outcome)
    :dropped(group, action) => "{group} drops the last {rest_of(action)}."
    :released(group, action) => "{group} may now resume or drop the last {rest_of(action)}."
    :started(effect) => "{try effect_name(effect, viewer)} lasts until {minute_text(effect.ends)}."
    :stopped(effect) => "{try effect_name(effect, viewer)} ends early."
    :given(giver, effect) =>
      "{giver}'s {try effect.label.shown_to(viewer)} passes to {effect.carrier}."
    :scheduled(event) => coming_line(event, viewer)
    :wound_back(group, now, rest) =>
      "{group} is wound back to {minute_text(now)}, with {rest_of(rest)} to go."
    :lost(effect) => "{try effect_name(effect, viewer)} is taken back."
    :regained(effect) =>
      "{try effect_name(effect, viewer)} is back, and lasts until {minute_text(effect.ends)}."
    :canceled(event) => "Called off for {minute_text(event.at)}: {try event.label.shown_to(viewer)}"
    :ended(ending) => ending_line(ending, viewer)
    :split(group, leavers, now) => "{group} splits off at {minute_text(now)}: {leavers.join(", ")}."
    :joined(guests, hosts, now) => "{guests} joins {hosts} at {minute_text(now)}."
    :added(group, newcomers) => "{group} gains {newcomers.join(", ")}."
    :removed(character) => "{character} leaves the story."
    :dismissed => if viewer.is_master { "The reminders are cleared." } else { none }
  }
}

fn effect_name(effect: Effect, viewer: Viewer) -> Text? {
  "{effect.carrier}'s {try effect.label.shown_to(viewer)}"
}

fn coming_line(event: Event, viewer: Viewer) -> Text? {
  "Coming at {minute_text(event.at)}: {try event.label.shown_to(viewer)}"
}

fn ending_line(ending: Ending, viewer: Viewer) -> Text? {
  match ending {
    :expired(effect) => "{try effect_name(effect, viewer)} runs out at {minute_text(effect.ends)}."
    :happened(event) =>
      "Every group has reached {minute_text(event.at)}: {try event.label.shown_to(viewer)}"
  }
}

fn action_line(group: Str, action: Action, outcome: Group) -> Text {
  now = minute_text(outcome.now)
  rest = outcome.held
    else return "{group} spends {span_text(action.left)} on \"{action.name}\", and is at {now}."

  "{group} is held at {now}, with {rest_of(rest)} to go."
}

pub fn explain_mistake(mistake: Mistake) -> Text {
  match mistake {
    :unprintable => "a command has to be UTF-8 text, with no control characters"
    :unknown_verb => "there's no such command. Try help"
    :masters_only => "only the game master can do that"
    :misplaced_secret => "to keep a timer secret, begin the command with secret"
    :false_secret_mark => "only a command that begins with secret can mark a timer {secret_mark}"
    :wrong_operands(verb) => "write it as: {verb.usage()}"
    :bad_name => "a name is one word of letters, digits, hyphens, underscores and apostrophes"
    :invisible_in_name => "a new name has an invisible character in it, so type it afresh"
    :name_too_long => "that line would be too long with its new names as they're shown"
    :bad_span => "write a length of time as 10m, 1h30m or 2d"
    :spaced_span =>
      "write a time without spaces, as 1h30m, or else begin the name with another word"
    :bad_time => "write a time as 1:30, 2d01:30 or party+20m"
  }
}

pub fn explain_refusal(refusal: Refusal) -> Text {
  match refusal {
    :no_such_group(name) => "there's no group called {name}"
    :no_such_character(name) => "there's no character called {name}"
    :name_is_taken(name) => "the name {name} is taken"
    :not_together(one, other) => "{one} and {other} are in different groups"
    :nobody_stays(group) => "someone has to stay in {group}"
    :joins_itself => "a group can't join itself"
    :different_minutes(behind, ahead, gap) =>
      "{behind} is {span_text(gap)} behind {ahead}, and groups reunite only at the same minute"
    :has_held_action(group) => "{group} has to resume or drop its held action first"
    :nothing_is_held(group) => "{group} has no held action"
    :still_waiting(group) => "{group} has to wait for the other groups to catch up"
    :already_passed(leader, now) =>
      "{leader} has already reached {minute_text(now)}, so an event can't come before that"
    :too_far_back(earliest) => "a group can't be wound back that far, so an interrupt can't come before {minute_text(earliest)}"
    :no_such_event => "no such event is coming"
    :no_such_effect(carrier) => "{carrier} carries nothing by that name"
    :past_the_last_minute => "the story can't run for more than a million days"
  }
}
