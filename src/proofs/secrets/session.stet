// Proves that a player's whole reply depends only on what players may know. Nothing calls this
// code.
part of session

// Whatever a player sends, two sessions that look alike give the same reply, and go on looking
// alike. That leaves out a save that fails, as one might in just one of the two.
pub fn replies_keep_secrets(edit one: Session, edit other: Session, line: [u8]) -> ProofOnly<Bool>
    fails nothing {
  proved require secrecy.look_alike(one.story, other.story)
  claim if save.write never failed { result }

  player = Viewer.player()
  plans_keep_secrets(one.story, other.story, player, line)
  first = one.carry_out(player, line)
  second = other.carry_out(player, line)
  proof if first is :changed(these)
      and second is :changed(those)
      and secrecy.look_alike(one.story, other.story)
      and secrecy.public_news(these) == secrecy.public_news(those) {
    words.news_keeps_secrets(these, those, one.story, other.story, player)
  }

  is_the_same = match (first, second) {
    (:changed(these), :changed(those)) =>
      words.tell(these, one.story, player) == words.tell(those, other.story, player)
    (:refused(_) | :answered(_), _) => first == second
    else => false
  }

  proof_only(is_the_same and secrecy.look_alike(one.story, other.story))
}

spec fn plans_agree(one: Plan, other: Plan) -> Bool {
  match (one, other) {
    (:refuse(this), :refuse(that)) => this == that
    (:answer(these), :answer(those)) => these == those
    (:change(tale, these), :change(twin, those)) =>
      secrecy.look_alike(tale, twin) and secrecy.public_news(these) == secrecy.public_news(those)
    else => false
  }
}

fn plans_keep_secrets(one: Story, other: Story, player: Viewer, line: [u8]) {
  proved require secrecy.look_alike(one, other) and not player.is_master
  claim if plan(one, player, line) returns first and plan(other, player, line) returns second {
    plans_agree(first, second)
  }

  proof words.answers_keep_secrets(one, other, player)
  if (commands.parse(player, line) catch _ { return }) is :change(change) {
    planned_changes_agree(one, other, change)
  }
}

fn planned_changes_agree(one: Story, other: Story, change: Change) {
  proved require secrecy.look_alike(one, other) and not secrecy.names_a_secret(change)
  claim if plan_change(one, change) returns first and plan_change(other, change) returns second {
    plans_agree(first, second)
  }

  play.changes_keep_secrets(one, other, change)

  // That's about calls that return, so they're really made.
  _ = (play.try_to_apply(one, change), play.try_to_apply(other, change))
}
