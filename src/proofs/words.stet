part of words

// A player's answers to `status` and `next` are the same in two stories that look alike.
pub proof fn answers_keep_secrets(one: Story, other: Story, player: Viewer) {
  require secrecy.look_alike(one, other) and not player.is_master
  claim status(one, player) == status(other, player)
  claim whose_turn(one) == whose_turn(other)

  prove one.known_to(player).reminders == secrecy.public_endings(one.reminders)
  prove other.known_to(player).reminders == secrecy.public_endings(other.reminders)
  prove identical(one.known_to(player), other.known_to(player))

  story.same_groups_wait(one, other)
}
