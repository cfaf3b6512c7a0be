// Each name is tried in whole commands, since it's the command that says whether a name is new.
import ./viewer { Viewer }

const naming_commands: [Str] = ["add party NAME", "split NAME bo"]

// Each place in which a command takes a name that's in the story already.
const name_uses: [Str] = [
  "do NAME 1m a",
  "explore NAME 1m a",
  "resume NAME",
  "drop NAME",
  "split a NAME",
  "join NAME a",
  "join a NAME",
  "start NAME 1m a",
  "stop NAME a",
  "give NAME a b",
  "give a NAME b",
  "event NAME+1m a",
  "interrupt NAME+1m a",
  "add NAME a",
  "remove NAME",
  "secret start NAME 1m a",
]

// Returns the name that `add` or `split` would keep and show, or none if it refuses this one.
fn kept_name(command: Str, typed: Str) -> Text? {
  line = command.replace("NAME", typed)
  if line.size > 1023 { return none }  // The daemon refuses such a line.
  parsed = commands.parse(Viewer.master(), line) catch _ { return none }
  match parsed {
    :change(:add(_, [name]) | :split(name, _)) => name
    else => none
  }
}

// Every character that a name could be typed with, and isn't shown with.
fn respelled_chars() -> List<Char> {
  List
    .filled_by(0x110000, code => u32(code))
    .filter_map(code => Char.of(code))
    .filter(char => not char.is_space() and unicode.name_key("{char}") != "{char}")
}

fn expect_to_be_refused_just_if_its_shown_form_is(typed: Str) {
  for command in naming_commands {
    expect kept_name(command, typed) == kept_name(command, unicode.name_key(typed))
  }
}

expect commands.parse(Viewer.player(), "split \u{a0} ann") fails Mistake.bad_name

expect commands.parse(Viewer.player(), "add party cy\u{200b}") fails Mistake.masters_only

test "every invisible character is refused as one, wherever it is in a new name" {
  invisibles = List
    .filled_by(0x110000, code => u32(code))
    .filter_map(code => Char.of(code))
    .filter(char => unicode.is_default_ignorable(char))
  expect invisibles.has('\u{ad}') and invisibles.has('\u{200e}') and invisibles.has('\u{e0001}')
  for char in invisibles {
    for line in ["add party {char}", "add party cy di{char} ed", "split re{char}ar bo"] {
      expect commands.parse(Viewer.master(), line) fails Mistake.invisible_in_name
    }
  }
}

test "a new name may have any visible character beyond ASCII that isn't shown as ; or a backtick" (
  char: Char,
) {
  if Int(char) > 127
      and not char.is_space()
      and not char.is_unsafe_to_print()
      and not unicode.is_default_ignorable(char)
      and char is not '\u{37e}' | '\u{1fef}' {
    expect commands.parse(Viewer.master(), each("add party a{char}", "split a{char} bo")) succeeds
  }
}

test "a new name is accepted just if it would be as it's shown, whatever is in it" {
  for char in respelled_chars() {
    for typed in ["{char}", "a{char}\u{301}"] {
      expect_to_be_refused_just_if_its_shown_form_is(typed)
    }
  }
}

// Each of these notes is typed in 4 bytes, and shown in 12.
test "a new name is accepted just if it would be as it's shown, however long that is" {
  for padding in 0..=12 {
    expect_to_be_refused_just_if_its_shown_form_is("\u{1d160}".repeat(84) + "a".repeat(padding))
  }
}

test "every command takes a name that an earlier version kept, as typed and as shown" {
  for char in respelled_chars() {
    typed = "a{char}"
    shown = unicode.name_key(typed)
    for command in name_uses {
      expect commands.parse(Viewer.master(), command.replace("NAME", shown))
        == commands.parse(Viewer.master(), command.replace("NAME", typed))
    }
  }
}
