// Proves that the table is never stuck.
part of story

// The group that's named to play next can resume its held action, or else start any that fits in
// the story, and its clock then moves on. Nothing calls this. It's here to be proved.
pub fn named_group_can_move(edit tale: Story, action: Action) -> Bool fails nothing {
  claim result

  name = tale.next_to_play()
  start = copy tale.groups[name]
  if start.held is none and start.now + action.left > last_minute { return true }
  _ = (if start.held is none { tale.act(name, action) } else { tale.resume(name) }) catch _ {
    return false
  }

  tale.groups[name].now > start.now
}
