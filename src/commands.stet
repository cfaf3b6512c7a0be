// Reads a line from a terminal as a command.
import unicode
import ./label { Label, secret_mark }
import ./minutes { Minute, Span }
import ./protocol
import ./secrecy { names_a_secret }
import ./story { Action, CharacterName, GroupName }
import ./viewer { Viewer }

pub type Users = anyone | master

pub table Verb | users: Users | operands: Str            | purpose: Str {
  status       | :anyone      | ""                       | "show where everyone is in time"
  next         | :anyone      | ""                       | "say which group should play next"
  do           | :anyone      | "GROUP TIME ACTION"      | "spend time: do party 10m search the crypt"
  explore      | :anyone      | "GROUP TIME ACTION"      | "the same, but stop when a torch or a spell runs out"
  resume       | :anyone      | "GROUP"                  | "go on with an action that was held"
  drop         | :anyone      | "GROUP"                  | "give up the rest of that action"
  split        | :anyone      | "NEW-GROUP CHARACTER..." | "leave the others: split scouts ann bo"
  join         | :anyone      | "GROUP OTHER-GROUP"      | "reunite, at the same minute: join scouts party"
  start        | :anyone      | "CHARACTER TIME EFFECT"  | "start a torch or a spell: start ann 1h torch"
  stop         | :anyone      | "CHARACTER EFFECT"       | "end one early"
  give         | :anyone      | "GIVER RECEIVER EFFECT"  | "hand one over: give ann bo torch"
  event        | :anyone      | "WHEN EVENT"             | "set a shared event: event scouts+5m the keg explodes"
  help         | :anyone      | ""                       | "show this list"
  add          | :master      | "GROUP CHARACTER..."     | "bring characters in: add party ann bo cy"
  remove       | :master      | "CHARACTER"              | "take a character out of the story"
  interrupt    | :master      | "WHEN EVENT"             | "set one, and wind back the groups that are past it"
  cancel       | :master      | "EVENT"                  | "call off a shared event"
  secret       | :master      | "start|stop|give|event|interrupt|cancel ..." | "the same, for a secret timer"
  dismiss      | :master      | ""                       | "clear the secret timers that have run out"
  undo         | :master      | ""                       | "take back this session's latest change"
  close        | :master      | ""                       | "save, and end this week's session"
}

pub type Command = nothing | help | status | next | undo | close | change(Change)

pub type Change =
  | act(group: GroupName, action: Action)
  | resume(GroupName)
  | drop(GroupName)
  | start(carrier: CharacterName, span: Span, effect: Label)
  | stop(carrier: CharacterName, effect: Label)
  | give(giver: CharacterName, receiver: CharacterName, effect: Label)
  | schedule(time: When, event: Label)
  | interrupt(time: When, event: Label)
  | cancel(event: Label)
  | split(group: GroupName, leavers: List<CharacterName>)
  | join(guests: GroupName, hosts: GroupName)
  | add(group: GroupName, newcomers: List<CharacterName>)
  | remove(CharacterName)
  | dismiss

pub type When = at(Minute) | after(GroupName, delay: Minute)

pub type Mistake =
  | unprintable
  | unknown_verb
  | masters_only
  | misplaced_secret
  | false_secret_mark
  | wrong_operands(Verb)
  | bad_name
  | invisible_in_name
  | name_too_long
  | bad_span
  | spaced_span
  | bad_time

pub fn Verb.usage(self) -> Text { "{@name} {@operands}".trim_end() }

pub fn Verb.is_open_to(self, viewer: Viewer) -> Bool { @users is :anyone or viewer.is_master }

pub fn begins_with_secret(line: Str) -> Bool {
  line.words().first() is some(first) and Verb.from_name(first.lower_ascii()) == :secret
}

pub fn parse(viewer: Viewer, line: [u8]) -> Command {
  // A player can't give one of the game master's commands, or name a secret timer.
  claim if succeeds and not viewer.is_master {
    result is not :undo
      | :close
      | :change(:add(_, _) | :remove(_) | :interrupt(_, _) | :cancel(_) | :dismiss)
  }

  claim if succeeds and not viewer.is_master and result is :change(change) {
    not names_a_secret(change)
  }

  words = (line.utf8() else fail Mistake.unprintable).words().list()

  // This comes before the next check, which would call a left-to-right mark a control code.
  for name in new_names(viewer, words) {
    if name.char_list().any(char => unicode.is_default_ignorable(char)) {
      fail Mistake.invisible_in_name
    }
  }

  // What one person types is shown on everyone's terminal, where a control code could do harm.
  if words.any(word => word.char_list().any(char => char.is_unsafe_to_print())) {
    fail Mistake.unprintable
  }

  check_as_shown(new_names(viewer, words), words)
  first = words.first() else return :nothing
  verb = Verb.from_name(first.lower_ascii()) else fail Mistake.unknown_verb
  if not verb.is_open_to(viewer) { fail Mistake.masters_only }
  operands = words[1..]
  match (verb, operands) {
    (:status, []) => :status
    (:next, []) => :next
    (:help, []) => :help
    (:undo, []) => :undo
    (:close, []) => :close
    (:secret, [inner, ..]) => {
      timer_verb = Verb.from_name(inner.lower_ascii()) else fail Mistake.wrong_operands(:secret)
      if timer_verb is not :start | :stop | :give | :event | :interrupt | :cancel {
        fail Mistake.wrong_operands(:secret)
      }

      :change(parse_change(timer_verb, operands[1..], is_secret: true))
    }

    // Announcing "secret ambush" to the table couldn't be taken back.
    (:event | :interrupt, [_, name, ..]) | (:start, [_, _, name, ..])
      if viewer.is_master and (says_secret(name) or says_secret(words[words.size - 1])) =>
        fail Mistake.misplaced_secret
    else => :change(parse_change(verb, operands, is_secret: false))
  }
}

const punctuation = ascii_set_where(c => c is '!'..='/' | ':'..='@' | '['..='`' | '{'..='~')

fn says_secret(word: Str) -> Bool {
  unicode.equals_no_case(word.trim_chars(punctuation), "secret")
}

// The words that name a new character or group. Any other name may be a saved campaign's, which
// earlier versions were less strict about.
fn new_names(viewer: Viewer, words: [Str]) -> [Str] {
  [first, _, _, ..] = words else return []
  match Verb.from_name(first.lower_ascii()) {
    some(:add) if Verb.add.is_open_to(viewer) => words[2..]
    some(:split) => words[1..2]
    else => []
  }
}

// People will type a new name as it's shown, so its command has to be acceptable in that form too.
fn check_as_shown(names: [Str], words: [Str]) {
  shown = names.map(name => unicode.name_key(name))
  if shown.any(name => name.find_in(saved_marks) is not none) { fail Mistake.bad_name }
  growth = shown.sum(name => name.size) - names.sum(name => name.size)
  if growth > 0 and words.join(" ").size + growth >= protocol.max_line_bytes {
    fail Mistake.name_too_long
  }
}

fn parse_change(verb: Verb, operands: [Str], is_secret: Bool) -> Change {
  match (verb, operands) {
    (:do | :explore, [group, span, next, ..]) => :act(parse_name(group), Action {
      name: operands[2..].join(" "),
      left: parse_span(span, next),
      is_explore: verb is :explore,
    })
    (:resume, [group]) => :resume(parse_name(group))
    (:drop, [group]) => :drop(parse_name(group))
    (:start, [carrier, span, next, ..]) =>
      :start(parse_name(carrier), parse_span(span, next), new_label(operands[2..], is_secret))
    (:stop, [carrier, _, ..]) => :stop(parse_name(carrier), label_of(operands[1..], is_secret))
    (:give, [giver, receiver, _, ..]) =>
      :give(parse_name(giver), parse_name(receiver), label_of(operands[2..], is_secret))
    (:event, [time, next, ..]) =>
      :schedule(parse_when(time, next), new_label(operands[1..], is_secret))
    (:interrupt, [time, next, ..]) =>
      :interrupt(parse_when(time, next), new_label(operands[1..], is_secret))
    (:cancel, [_, ..]) => :cancel(label_of(operands, is_secret))
    (:split, [group, _, ..]) => :split(parse_name(group), parse_names(operands[1..]))
    (:join, [guests, hosts]) => :join(parse_name(guests), parse_name(hosts))
    (:add, [group, _, ..]) => :add(parse_name(group), parse_names(operands[1..]))
    (:remove, [character]) => :remove(parse_name(character))
    (:dismiss, []) => :dismiss
    else => fail Mistake.wrong_operands(verb)
  }
}

fn label_of(words: [Str], is_secret: Bool) -> Label { Label.new(words.join(" "), is_secret) }

// With the mark in its name, a public timer would pass for a secret one on the master's terminal.
fn new_label(words: [Str], is_secret: Bool) -> Label {
  if not is_secret and words.any(word => word.lower_ascii().contains(secret_mark)) {
    fail Mistake.false_secret_mark
  }

  label_of(words, is_secret)
}

fn parse_names(words: [Str]) -> List<Text> { Set.of(words.map(word => parse_name(word))).keys() }

// Only a saved campaign's names have these. They're how U+037E and U+1FEF are shown.
const saved_marks = ascii_set(";`")

// Names are kept in lower case, so that nobody has to remember how one was typed. They have no
// punctuation that could make a line pass for the end of a reply.
fn parse_name(word: Str) -> Text {
  is_valid = word.bytes.all(
    byte => byte > 127
      or byte is 'a'..='z' | 'A'..='Z' | '0'..='9' | '-' | '_' | '\''
      or saved_marks.has(byte)
  )
  if not is_valid or unicode.trim(word) != word { fail Mistake.bad_name }
  unicode.name_key(word)
}

fn parse_span(word: Str, next_word: Str) -> Span {
  span = minutes.parse_span(word.lower_ascii()) else fail Mistake.bad_span
  refuse_second_time(next_word)
  span
}

// If the word after a time is a time too, it may be the rest of that one, as in "1h 30m torch", or
// begin a name, as in "1h 10m radius light". There's no telling which.
fn refuse_second_time(word: Str) {
  if minutes.parse_span(word.lower_ascii()) is not none { fail Mistake.spaced_span }
}

fn parse_when(word: Str, next_word: Str) -> When {
  if word.cut('+') is (group, some(time)) and not group.is_empty() {
    name = parse_name(group)
    delay = minutes.parse_delay(time.lower_ascii()) else fail Mistake.bad_span
    refuse_second_time(next_word)
    return :after(name, delay)
  }

  :at(minutes.parse_minute(word.lower_ascii()) else fail Mistake.bad_time)
}
