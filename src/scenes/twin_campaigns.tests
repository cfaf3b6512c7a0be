// Plays whole sessions in two campaigns that differ only in their secrets, and compares all that
// the players of each are sent.
import net
import server/scenarios
import /src/folder
import /src/main { with_machine }
import /src/steps { Step, Time, Timer }
import ./helpers { connect, exchange, read_to_end, start_daemon }

// A daemon in a folder of its own, and all that its players have been sent.
type Campaign { home: Path, secret_name: Text, listener: net.Conn, heard: Text = "" }

fn Campaign.start(home: Path, secret_name: Str = "poison") -> Campaign {
  _ = start_daemon(home)
  Campaign { home, secret_name, listener: connect(folder.players_socket(home)) }
}

// A player sends the step if players may. Returns true if it was accepted.
fn Campaign.send(edit self, step: Step) -> Bool {
  line = "{step.line(@secret_name)}\n"
  socket = if step.is_the_masters() {
    folder.master_socket(@home)
  } else {
    folder.players_socket(@home)
  }

  reply = exchange(line, socket)
  if not step.is_the_masters() { @heard += reply }
  reply.ends_with("ok\n")
}

// A player asks for the status, and guesses that there's a secret timer called poison.
fn Campaign.snoop(edit self) {
  guesses = "status\nstop bo poison\ngive bo cy poison\nsecret stop bo poison\n"
  @heard += exchange(guesses, folder.players_socket(@home))
}

// Takes everything back, which tells the news again. Returns all that the players were sent.
fn Campaign.finish(self, step_count: Size) -> Text {
  _ = exchange("undo\n".repeat(step_count) + "close\n", folder.master_socket(@home))
  @heard + read_to_end(@listener)
}

// Returns all that players are sent in a session, where every secret timer has this name.
fn overheard(home: Path, session: [Step], secret_name: Str) -> Text {
  var campaign = Campaign.start(home, secret_name)
  for step in session {
    _ = campaign.send(step)
    campaign.snoop()
  }

  campaign.finish(session.size)
}

// One campaign never gets the steps that are about a secret effect, or the undo of one.
fn expect_secret_effects_to_go_unnoticed(session: [Step]) {
  with_machine(() => {
    var cursed = Campaign.start("one"), plain = Campaign.start("two"), accepted = List<Step>()
    for step in session {
      was_accepted = cursed.send(step)
      subject = if step is :undo and was_accepted { accepted.pop() else step } else { step }
      if was_accepted and step is not :undo { accepted.push(step) }
      if not subject.is_about_a_secret_effect() { expect plain.send(step) == was_accepted }
      cursed.snoop()
      plain.snoop()
    }

    heard = cursed.finish(session.size)
    expect heard == plain.finish(session.size)
    expect heard.contains("torch")
  })
}

test "players are sent the same, whatever the secret timers are called" (later: List<Step>)
    with scenarios {
  set_time_limit(120s)
  with_machine(() => {
    interrupted = steps.under_way + [Step.interrupt_at(1, :secret_poison)]
    session = each(steps.opening + later, interrupted + later)
    heard = overheard("one", session, "poison")
    expect heard == overheard("two", session, "the lich's curse")
    expect heard.contains("torch")
      and not heard.contains("poison")
      and not heard.contains("[secret]")
  })
}

test "players are sent the same, whether or not there are secret effects" (later: List<Step>)
    with scenarios {
  set_time_limit(120s)
  expect_secret_effects_to_go_unnoticed(steps.opening + later)
}

test "an interrupt doesn't show players whether there are secret effects" (
  minute: Time,
  timer: Timer,
  later: List<Step>,
) with scenarios {
  set_time_limit(120s)
  expect_secret_effects_to_go_unnoticed(
    steps.under_way + [Step.interrupt_at(minute, timer)] + later
  )
}

test "an explore doesn't show players whether there are secret effects" (later: List<Step>)
    with scenarios {
  set_time_limit(120s)
  expect_secret_effects_to_go_unnoticed(steps.exploring + [Step.resume(:scouts)] + later)
}

test "players can't tell a secret effect from how far undo goes back" with scenarios {
  filler = each(Step.dismiss, Step.start(:cy, 1, :lamp))
  expect_secret_effects_to_go_unnoticed(steps.opening + List.filled(each(94, 97), filler))
}
