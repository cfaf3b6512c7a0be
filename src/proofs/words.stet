part of words

// A player's answers to `status` and `next` are the same in two stories that look alike.
pub proof fn answers_keep_secrets(one: Story, other: Story, player: Viewer) {
  require secrecy.look_alike(one, other) and not player.is_master
  claim status(one, player) == status(other, player)
  claim whose_turn(one) == whose_turn(other)

  prove one.known_to(player).reminders == secrecy.public_endings(one.reminders)
  prove other.known_to(player).reminders == secrecy.public_endings(other.reminders)
  prove identical(one.known_to(player), other.known_to(player))

  filter_same(
    one.groups.keys(),
    name => one.is_waiting(one.groups[name]),
    name => other.is_waiting(other.groups[name]),
  )
  prove one.waiting_groups() == one.groups.keys().filter(name => one.is_waiting(one.groups[name]))
  prove other.waiting_groups()
    == other.groups.keys().filter(name => other.is_waiting(other.groups[name]))
  prove identical(one.waiting_groups(), other.waiting_groups())
}
