// A timer's name. Its text is private to this module, which hands it out only for a viewer who may
// see it. The one other way to the text is its JSON, and package.stet keeps that to the save file.
import json { Json }
import unicode
import ./viewer { Viewer }

// The game master sees this after the name of a secret timer.
pub const secret_mark = "[secret]"

// The text is shared, since each unsettled action and each step of undo has a copy of a timer.
pub type Label { text: Frozen<Text>, pub readonly is_secret: Bool }

pub Label is Json

pub fn Label.new(text: Str, is_secret: Bool) -> Label { Label { text: Frozen.of(text), is_secret } }

pub fn Label.shown_to(self, viewer: Viewer) -> Text? {
  claim (result is none) == (@is_secret and not viewer.is_master)

  if not @is_secret { return @text.value }
  if viewer.is_master { "{@text.value} {secret_mark}" } else { none }
}

// A public name never matches a secret one, so a player can't find a secret by guessing.
pub fn Label.matches(self, other: Label) -> Bool {
  claim if result { @is_secret == other.is_secret }
  claim if self == other { result }

  @is_secret == other.is_secret
    and unicode.name_key(@text.value) == unicode.name_key(other.text.value)
}
