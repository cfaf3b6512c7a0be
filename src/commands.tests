const player = Viewer.player()

table Stem | text: Str    | says_secret: Bool {
  lower    | "secret"     | true
  capital  | "Secret"     | true
  mixed    | "sECReT"     | true
  long_s   | "ſecret"     | true
  other    | "ambush"     | false
  longer   | "secretary"  | false
  joined   | "top-secret" | false
  broken   | "sec.ret"    | false
  numbered | "secret2"    | false
  quoted   | "“secret”"   | false
  missing  | ""           | false
}

const marks = "!\"#$%&'()*+,-./:;<=>?@[\\]^_`\{|}~"

type Mark = Int where 0 <= it < 32

// A word of a timer's name, with ASCII punctuation at either end.
data Word { before: List<Mark>, stem: Stem, after: List<Mark> }

fn Word.text(self) -> Text {
  concat([@before.map(at => marks[at]), @stem.text, @after.map(at => marks[at])]).utf8_lossy()
}

fn is_refused_as_a_slip(viewer: Viewer, line: Str) -> Bool {
  _ = parse(viewer, line) catch mistake { return mistake is :misplaced_secret }
  false
}

// Each command that takes a TIME, as far as that TIME.
const timed_commands: [Str] = [
  "do party ",
  "explore party ",
  "start ann ",
  "event party+",
  "interrupt party+",
  "secret start ann ",
  "secret event party+",
  "secret interrupt party+",
]

fn time_in(change: Change) -> Int? {
  match change {
    :act(_, Action { left: span, .. }) | :start(_, span, _) => span
    :schedule(:after(_, delay), _) | :interrupt(:after(_, delay), _) => delay
    else => none
  }
}

type Count = Int where 1 <= it <= 999

expect parse(player, "  ") == :nothing

expect parse(player, "Do  Éclaireurs 1H5m\tpick the  Lock")
  == :change(:act("éclaireurs", Action { name: "pick the Lock", left: 65 }))

expect parse(player, "do party 10m") fails Mistake.wrong_operands(:do)
expect parse(player, "do party 10 search") fails Mistake.bad_span
expect parse(player, "do refused: 10m search") fails Mistake.bad_name

expect parse(player, "Explore party 1h the crypt")
  == :change(:act("party", Action { name: "the crypt", left: 60, is_explore: true }))

expect parse(player, "explore party 10m") fails Mistake.wrong_operands(:explore)

test "a line that could take over a terminal is refused" {
  ending: [u8] = each("\u{1b}[2J".bytes, "\u{9b}2J".bytes, "\u{202e}".bytes, [0xff])
  expect parse(player, concat(["do party 1m wave ", ending])) fails Mistake.unprintable
}

test "a tab, a form feed or a CR counts as a space" {
  expect parse(player, "drop{each("\t", "\u{c}", "\r")}party") == :change(:drop("party"))
}

test "the name of an action or a timer may have an invisible character" {
  expect parse(Viewer.master(), "{each(timed_commands)}1h tor\u{200b}ch") succeeds
}

expect parse(player, "close") fails Mistake.masters_only
expect parse(Viewer.master(), "close") == :close
expect parse(player, "event +5m boom") fails Mistake.bad_time
expect parse(player, "event party+ boom") fails Mistake.bad_span
expect parse(player, "secret stop ann poison") fails Mistake.masters_only

test "each command is open to those that the README says" {
  for_anyone = [
    "status", "next", "help", "do a 1m b", "explore a 1m b", "resume a", "drop a", "split a b",
    "join a b", "start a 1m b", "stop a b", "give a b c", "event 0:01 a",
  ]
  for_the_master = [
    "add a b", "remove a", "interrupt 0:01 a", "cancel a", "secret cancel a", "dismiss", "undo",
    "close",
  ]
  expect for_anyone.size + for_the_master.size == Verb.all.size
  for line in for_anyone { expect parse(player, line) == parse(Viewer.master(), line) }
  for line in for_the_master {
    expect parse(Viewer.master(), line) succeeds
    expect parse(player, line) fails Mistake.masters_only
  }
}

test "of two mistakes in a line, the one that ranks first is named" {
  too_long = "\u{1d160}".repeat(85)
  master = Viewer.master()
  expect parse(master, "add party\u{1b} a\u{200b}") fails Mistake.invisible_in_name
  expect parse(master, "dance \u{1b}") fails Mistake.unprintable
  expect parse(player, "add party a\u{200e}") fails Mistake.unprintable
  expect parse(master, "split a\u{200e}") fails Mistake.unprintable
  expect parse(master, "secret add party a\u{200b}") fails Mistake.wrong_operands(:secret)
  expect parse(master, "add party {too_long} a;") fails Mistake.bad_name
  expect parse(master, "add who? a? {too_long}") fails Mistake.name_too_long
  expect parse(master, "event noon [secret]") fails Mistake.misplaced_secret
  expect parse(master, "start who? 1h [secret]") fails Mistake.misplaced_secret
  expect parse(player, "event noon [secret]") fails Mistake.bad_time
  expect parse(player, "start who? soon [secret]") fails Mistake.bad_name
  expect parse(player, "start ann soon [secret]") fails Mistake.bad_span
}

test "a slip of the game master's doesn't make a secret public" {
  master = Viewer.master()
  expect parse(master, "secret do party 5m plot") fails Mistake.wrong_operands(:secret)
  expect parse(master, "secret explore party 5m plot") fails Mistake.wrong_operands(:secret)
  expect parse(master, "event 0:30 secret ambush") fails Mistake.misplaced_secret
  expect parse(master, "interrupt 0:30 secret ambush") fails Mistake.misplaced_secret
  expect parse(master, "start ann 5m Secret poison") fails Mistake.misplaced_secret
}

test "a slip is the master's new public timer with secret at either end of its name" (
  drawn: List<Word>,
) {
  words = drawn.filter(word => not word.text().is_empty())
  if words.is_empty() { return }
  name = words.map(word => word.text()).join(" ")
  is_slip = words[0].stem.says_secret or words[words.size - 1].stem.says_secret
  master = Viewer.master()
  for command in ["start ann 1h", "event 1:00", "event party+1h", "interrupt 1:00"] {
    expect is_refused_as_a_slip(master, "{command} {name}") == is_slip
    expect not is_refused_as_a_slip(player, "{command} {name}")
    expect parse(master, "secret {command} {name}") succeeds
  }

  for command in ["stop ann", "give ann bo", "cancel", "do party 1h", "explore party 1h"] {
    expect parse(master, "{command} {name}") succeeds
  }
}

test "each mark of ASCII punctuation is ignored in a slip, and no letter or digit is" {
  for code in 0x21..0x7f {
    char = Char(u8(code))
    for name in ["{char}secret ambush", "secret{char} ambush", "ambush {char}secret{char}"] {
      expect is_refused_as_a_slip(Viewer.master(), "event 1:00 {name}") == marks.bytes.has(u8(code))
    }
  }
}

test "a command gets all of the time that was typed, or is refused if that has a space in it" (
  days: Count?,
  hours: Count?,
  rest: Count?,
) {
  parts =
    [(days, "d"), (hours, "H"), (rest, "m")].filter_map(((count, unit)) => "{try count}{unit}")
  var typed = copy parts.first() else return
  for part in parts[1..] { typed += "{each("", " ", " \t")}{part}" }
  unbroken = parts.join("")
  for command in timed_commands {
    line = "{command}{typed} torch"
    if typed == unbroken {
      expect parse(Viewer.master(), line) is :change(change)
        and time_in(change) == (days else 0) * 1440 + (hours else 0) * 60 + (rest else 0)
    } else {
      expect parse(Viewer.master(), line) fails _
    }
  }
}

test "a name may begin with a word that's only nearly a time" {
  name = "{each("30", "0m", "2d6", "30min", "30m,", "30m1h", "2:00", "-5m", "1000001d")} min"
  expect parse(player, "do party 1h {name}") == :change(:act("party", Action { name, left: 60 }))
  expect parse(Viewer.master(), "{each(timed_commands)}1h {name}") succeeds
}
