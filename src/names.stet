// What a group or a character may be called. Every name in a command goes through `parse`, which
// takes any that a saved campaign may have. A new one has to pass `check_new` as well.
import unicode
import ./commands { Mistake }

// A name has no punctuation that could make a line pass for the end of a reply.
const name_ascii = ascii_set_where(c => c is 'a'..='z' | 'A'..='Z' | '0'..='9' | '-' | '_' | '\'')

// U+037E and U+1FEF are shown as these. Earlier versions let those two into a name, so a saved name
// may have these marks, but a new one may not.
const saved_marks = ascii_set(";`")

// Names are kept and shown in lower case, so that nobody has to remember how one was typed.
fn as_shown(word: Str) -> Text { unicode.name_key(word) }

pub fn parse(word: Str) -> Text {
  is_valid = word.bytes.all(byte => byte > 127 or name_ascii.has(byte) or saved_marks.has(byte))
  if not is_valid or unicode.trim(word) != word { fail Mistake.bad_name }
  as_shown(word)
}

// A name that's given twice counts once.
pub fn parse_all(words: [Str]) -> List<Text> { Set.of(words.map(word => parse(word))).keys() }

// People will type a new name as it's shown, so they have to see all of it, and its command has to
// be acceptable in that form too. `spare_bytes` is the room that's left on that command's line.
pub fn check_new(words: [Str], spare_bytes: Int) {
  if words.any(word => word.char_list().any(char => unicode.is_default_ignorable(char))) {
    fail Mistake.invisible_in_name
  }

  shown = words.map(word => as_shown(word))
  if shown.any(name => name.find_in(saved_marks) is not none) { fail Mistake.bad_name }
  growth = shown.sum(name => name.size) - words.sum(word => word.size)
  if growth > spare_bytes { fail Mistake.name_too_long }
}
