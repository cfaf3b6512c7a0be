// Reads a line from a terminal as a command.
import unicode
import ./label { Label, secret_mark }
import ./minutes { Minute, Span }
import ./names
import ./protocol
import ./secrecy { names_a_secret }
import ./story { Action, CharacterName, GroupName }
import ./viewer { Viewer }

pub type Users = anyone | master

pub table Verb | users: Users | operands: Str            | purpose: Str {
  status       | :anyone      | ""                       | "show where everyone is in time"
  next         | :anyone      | ""                       | "say which group should play next"
  do           | :anyone      | "GROUP TIME ACTION"      | "spend time: do party 10m search the crypt"
  explore      | :anyone      | "GROUP TIME ACTION"      | "the same, but stop when a torch or a spell runs out"
  resume       | :anyone      | "GROUP"                  | "go on with an action that was held"
  drop         | :anyone      | "GROUP"                  | "give up the rest of that action"
  split        | :anyone      | "NEW-GROUP CHARACTER..." | "leave the others: split scouts ann bo"
  join         | :anyone      | "GROUP OTHER-GROUP"      | "reunite, at the same minute: join scouts party"
  start        | :anyone      | "CHARACTER TIME EFFECT"  | "start a torch or a spell: start ann 1h torch"
  stop         | :anyone      | "CHARACTER EFFECT"       | "end one early"
  give         | :anyone      | "GIVER RECEIVER EFFECT"  | "hand one over: give ann bo torch"
  event        | :anyone      | "WHEN EVENT"             | "set a shared event: event scouts+5m the keg explodes"
  help         | :anyone      | ""                       | "show this list"
  add          | :master      | "GROUP CHARACTER..."     | "bring characters in: add party ann bo cy"
  remove       | :master      | "CHARACTER"              | "take a character out of the story"
  interrupt    | :master      | "WHEN EVENT"             | "set one, and wind back the groups that are past it"
  cancel       | :master      | "EVENT"                  | "call off a shared event"
  secret       | :master      | "start|stop|give|event|interrupt|cancel ..." | "the same, for a secret timer"
  dismiss      | :master      | ""                       | "clear the secret timers that have run out"
  undo         | :master      | ""                       | "take back this session's latest change"
  close        | :master      | ""                       | "save, and end this week's session"
}

pub type Command = nothing | help | status | next | undo | close | change(Change)

pub type Change =
  | act(group: GroupName, action: Action)
  | resume(GroupName)
  | drop(GroupName)
  | start(carrier: CharacterName, span: Span, effect: Label)
  | stop(carrier: CharacterName, effect: Label)
  | give(giver: CharacterName, receiver: CharacterName, effect: Label)
  | schedule(time: When, event: Label)
  | interrupt(time: When, event: Label)
  | cancel(event: Label)
  | split(group: GroupName, leavers: List<CharacterName>)
  | join(guests: GroupName, hosts: GroupName)
  | add(group: GroupName, newcomers: List<CharacterName>)
  | remove(CharacterName)
  | dismiss

pub type When = at(Minute) | after(GroupName, delay: Minute)

pub type Mistake =
  | unprintable
  | unknown_verb
  | masters_only
  | misplaced_secret
  | false_secret_mark
  | wrong_operands(Verb)
  | bad_name
  | invisible_in_name
  | name_too_long
  | bad_span
  | spaced_span
  | bad_time

pub fn Verb.usage(self) -> Text { "{@name} {@operands}".trim_end() }

pub fn Verb.is_open_to(self, viewer: Viewer) -> Bool { @users is :anyone or viewer.is_master }

pub fn begins_with_secret(line: Str) -> Bool {
  line.words().first() is some(first) and parse_verb(first) == :secret
}

pub fn parse(viewer: Viewer, line: [u8]) -> Command {
  // A player can't give one of the game master's commands, or name a secret timer.
  claim if succeeds and not viewer.is_master {
    result is not :undo
      | :close
      | :change(:add(_, _) | :remove(_) | :interrupt(_, _) | :cancel(_) | :dismiss)
  }

  claim if succeeds and not viewer.is_master and result is :change(change) {
    not names_a_secret(change)
  }

  words = (line.utf8() else fail Mistake.unprintable).words().list()

  // A control code outranks every other mistake but one. A left-to-right mark in a new name is
  // better called invisible.
  command = parse_command(viewer, words) catch mistake {
    if mistake is not :invisible_in_name { refuse_control_codes(words) }
    fail mistake
  }

  refuse_control_codes(words)
  command
}

// What one person types is shown on everyone's terminal, where a control code could do harm.
fn refuse_control_codes(words: [Str]) {
  if words.any(word => word.char_list().any(char => char.is_unsafe_to_print())) {
    fail Mistake.unprintable
  }
}

fn parse_command(viewer: Viewer, words: [Str]) -> Command {
  first = words.first() else return :nothing
  verb = parse_verb(first) else fail Mistake.unknown_verb
  if not verb.is_open_to(viewer) { fail Mistake.masters_only }
  operands = words[1..]
  match (verb, operands) {
    (:status, []) => :status
    (:next, []) => :next
    (:help, []) => :help
    (:undo, []) => :undo
    (:close, []) => :close
    (:secret, [inner, ..]) =>
      :change(parse_change(viewer, parse_timer_verb(inner), operands[1..], is_secret: true))
    else => :change(parse_change(viewer, verb, operands, is_secret: false))
  }
}

fn parse_verb(word: Str) -> Verb? { Verb.from_name(word.lower_ascii()) }

// Reads the word after `secret`.
fn parse_timer_verb(word: Str) -> Verb {
  match parse_verb(word) {
    some(verb) if verb is :start | :stop | :give | :event | :interrupt | :cancel => verb
    else => fail Mistake.wrong_operands(:secret)
  }
}

// A mistake in a new name comes first, and so does a slip. The rest are found from left to right.
fn parse_change(viewer: Viewer, verb: Verb, operands: [Str], is_secret: Bool) -> Change {
  match (verb, operands) {
    (:do | :explore, [group, span, next, ..]) => :act(names.parse(group), Action {
      name: operands[2..].join(" "),
      left: parse_span(span, next),
      is_explore: verb is :explore,
    })
    (:resume, [group]) => :resume(names.parse(group))
    (:drop, [group]) => :drop(names.parse(group))
    (:start, [carrier, span, next, ..]) => {
      effect = operands[2..]
      refuse_slip(viewer, effect, is_secret)
      :start(names.parse(carrier), parse_span(span, next), new_label(effect, is_secret))
    }
    (:stop, [carrier, _, ..]) => :stop(names.parse(carrier), label_of(operands[1..], is_secret))
    (:give, [giver, receiver, _, ..]) =>
      :give(names.parse(giver), names.parse(receiver), label_of(operands[2..], is_secret))
    (:event | :interrupt, [time, next, ..]) => {
      event = operands[1..]
      refuse_slip(viewer, event, is_secret)
      (due, label) = (parse_when(time, next), new_label(event, is_secret))
      if verb is :event { :schedule(due, label) } else { :interrupt(due, label) }
    }
    (:cancel, [_, ..]) => :cancel(label_of(operands, is_secret))
    (:split, [group, _, ..]) => {
      names.check_new([group], spare_bytes(verb, operands))
      :split(names.parse(group), names.parse_all(operands[1..]))
    }
    (:join, [guests, hosts]) => :join(names.parse(guests), names.parse(hosts))
    (:add, [group, _, ..]) => {
      newcomers = operands[1..]
      names.check_new(newcomers, spare_bytes(verb, operands))
      :add(names.parse(group), names.parse_all(newcomers))
    }
    (:remove, [character]) => :remove(names.parse(character))
    (:dismiss, []) => :dismiss
    else => fail Mistake.wrong_operands(verb)
  }
}

// Returns the room that's left on a command's line. Each word has a space or the ending after it.
fn spare_bytes(verb: Verb, operands: [Str]) -> Int {
  protocol.max_line_bytes - (verb.name.size + 1) - operands.sum(word => word.size + 1)
}

fn label_of(words: [Str], is_secret: Bool) -> Label { Label.new(words.join(" "), is_secret) }

// Two rules keep "secret" out of a new public timer's name: `refuse_slip` and `new_label`.

// With that word at either end, the game master probably meant the timer to be secret. Announcing
// "secret ambush" to the table couldn't be taken back.
fn refuse_slip(viewer: Viewer, words: [Str], is_secret: Bool) {
  require words.size > 0

  if is_secret or not viewer.is_master { return }
  if says_secret(words[0]) or says_secret(words[words.size - 1]) { fail Mistake.misplaced_secret }
}

// With the mark in its name, a public timer would pass for a secret one on the master's terminal.
fn new_label(words: [Str], is_secret: Bool) -> Label {
  if not is_secret and words.any(word => word.lower_ascii().contains(secret_mark)) {
    fail Mistake.false_secret_mark
  }

  label_of(words, is_secret)
}

const punctuation = ascii_set_where(c => c is '!'..='/' | ':'..='@' | '['..='`' | '{'..='~')

fn says_secret(word: Str) -> Bool {
  unicode.equals_no_case(word.trim_chars(punctuation), "secret")
}

fn parse_span(word: Str, next_word: Str) -> Span {
  span = minutes.parse_span(word.lower_ascii()) else fail Mistake.bad_span
  refuse_second_time(next_word)
  span
}

// If the word after a time is a time too, it may be the rest of that one, as in "1h 30m torch", or
// begin a name, as in "1h 10m radius light". There's no telling which.
fn refuse_second_time(word: Str) {
  if minutes.parse_span(word.lower_ascii()) is not none { fail Mistake.spaced_span }
}

fn parse_when(word: Str, next_word: Str) -> When {
  if word.cut('+') is (group, some(time)) and not group.is_empty() {
    name = names.parse(group)
    delay = minutes.parse_delay(time.lower_ascii()) else fail Mistake.bad_span
    refuse_second_time(next_word)
    return :after(name, delay)
  }

  :at(minutes.parse_minute(word.lower_ascii()) else fail Mistake.bad_time)
}
