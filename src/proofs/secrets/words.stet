// Proves that what a player is told is worded from what players may know.
part of words

// A player's answers to `status` and `next` are the same in two stories that look alike.
pub proof fn answers_keep_secrets(one: Story, other: Story, player: Viewer) {
  require secrecy.look_alike(one, other) and not player.is_master
  claim status(one, player) == status(other, player)
  claim whose_turn(one) == whose_turn(other)

  prove one.known_to(player).reminders == secrecy.public_endings(one.reminders)
  prove other.known_to(player).reminders == secrecy.public_endings(other.reminders)

  story.same_groups_wait(one, other)
}

// So is what they're told of a change, or of its being taken back.
pub proof fn news_keeps_secrets(
  these: [News],
  those: [News],
  one: Story,
  other: Story,
  player: Viewer,
) {
  require secrecy.look_alike(one, other) and not player.is_master
  require secrecy.public_news(these) == secrecy.public_news(those)
  claim if tell(these, one, player) returns a and tell(those, other, player) returns b { a == b }
  claim if take_back(these, one, player) returns a and take_back(those, other, player) returns b {
    a == b
  }
}
