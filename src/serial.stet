// An effect's place in the order that effects were started in. It tells two that look the same
// apart, and lasts while an effect is out of the story.
import json { Json }

// `public` counts the public effects so far, and `secret` the secret ones since the last of those.
// So a public effect's serial doesn't depend on any secret one. No effect gets the default.
pub data Serial { public: Size = 0, secret: Size = 0 }

pub Serial is Json
pub Serial is Ordered

pub fn Serial.next(self, is_secret: Bool) -> Serial {
  claim self < result

  if is_secret { Serial { ..self, secret: @secret + 1 } } else { Serial { public: @public + 1 } }
}
