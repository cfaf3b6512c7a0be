// These tests run the real main on a simulated machine.
import io
import net
import tasks
import server/scenarios { CommandResult, becomes_true, main_host, run_command, start_command }
import ./folder
import ./steps { Step, Time, Timer }
import ./scenes/helpers {
  as_master, connect, exchange, expect_nothing_to_have_happened, first_line_of, master_socket,
  opening_status, read_to_end, seat_the_party, split_party, start_daemon, start_player, with_daemon,
}

// Runs the scene on a simulated machine, where each command that it starts is the real main.
pub fn with_machine(scene: fn()) { scenarios.run(main, autostart: false, scene) }

test "each line is answered in turn, and one that was cut short is ignored" with scenarios {
  with_daemon(_ => {
    expect exchange("dance\r\n{"x".repeat(5000)}\ndance\nstatus") == """
      refused: there's no such command. Try help
      refused: that line is too long
      refused: there's no such command. Try help

      """
  })
}

test "a line may have 1,024 bytes, counting its ending" with scenarios {
  with_daemon(_ => {
    ending = each("\n", "\r\n")
    longest = "do party 1m é".pad_end(1023 - ending.size, 'e') + ending
    expect longest.size == 1024
    expect exchange(longest).ends_with("at 0:01.\nok\n")
    expect exchange(" {longest}next\n")
      == "refused: that line is too long\nNext to play is party, at 0:01.\nok\n"
  })
}

test "a line with no ending is ignored, however long it is" with scenarios {
  with_daemon(_ => {
    expect exchange("do party 1m dig".pad_end(each(1023, 1024, 1025, 5000))) == ""
    expect exchange("next\n") == "Next to play is party, at 0:00.\nok\n"
  })
}

test "a second daemon refuses to start, and leaves the first one's socket alone" with scenarios {
  with_daemon(_ => {
    expect run_command("serve camp") == CommandResult {
      exit_code: 1,
      stderr: "timekeeper: another daemon is keeping this campaign's time\n",
    }

    expect exchange("status\n").ends_with("ok\n")
  })
}

test "a signal ends the session, and the terminals are told" with scenarios {
  with_daemon(process => {
    listener = connect()
    scenarios.wait(1s)
    process.signal(each(:term, :int, :hup))
    expect read_to_end(listener) == "* The session is over.\n"
    expect process.wait_for_exit(5s) == 0
  })
}

test "a socket that a killed daemon left behind is replaced" with scenarios {
  with_daemon(process => {
    process.signal(:kill)
    _ = process.wait_for_exit(5s)
    _ = start_daemon()
    expect exchange("status\n").ends_with("ok\n")
  })
}

test "the client's exit code says whether its commands were accepted" with scenarios {
  with_daemon(_ => {
    expect run_command("play camp status").exit_code == 0
    expect run_command("play camp dance")
      == CommandResult { exit_code: 1, stdout: "refused: there's no such command. Try help\n" }
    expect run_command("play camp", input: "status\nstatus").exit_code == 0
    expect run_command("play camp", input: "dance\nstatus\n").exit_code == 1
    expect run_command("play elsewhere status").exit_code == 3
  })
}

test "the client carries out a last line that has no ending" with scenarios {
  with_daemon(_ => {
    expect run_command("{each("play", "master")} camp", input: "do party 1m dig").exit_code == 0
    expect first_line_of("play camp status") == "party is at 0:01"
  })
}

test "an open client ends quietly with the session, and says so if the daemon dies" with scenarios {
  with_daemon(process => {
    player = start_player()
    is_killed = each(false, true)
    process.signal(if is_killed { :kill } else { :term })
    expect player.wait_for_exit(5s) == if is_killed { 3 } else { 0 }
    expect player.stderr() == if is_killed { "timekeeper: the daemon hung up\n" } else { "" }
  })
}

test "one terminal too many is told so, until another leaves" with scenarios {
  with_daemon(_ => {
    var crowd = List.filled_by(64, _ => connect())
    expect run_command("play camp status").stdout == "refused: too many terminals are connected\n"
    expect run_command("master camp status").exit_code == 0
    _ = crowd.pop()
    scenarios.wait(1s)
    expect run_command("play camp status").exit_code == 0
  })
}

test "an action moves the clock, and the other terminals hear of it" with scenarios {
  with_daemon(_ => {
    listener = start_player()
    line = "party spends 1h30m on \"search the crypt\", and is at 1:30.\n"
    expect run_command("play camp do party 90m search the crypt").stdout.starts_with(line)
    expect becomes_true(1s, () => listener.stdout().starts_with("* {line}"))
  })
}

test "terminals that act at the same time lose no minutes" with scenarios {
  with_daemon(_ => {
    _ = simulate(only: [], () => tasks.map_index(3, _ => exchange("do party 1m dig\n".repeat(4))))
    expect run_command("play camp status").stdout.starts_with("party is at 0:12")
  })
}

test "another user is turned away from the master's socket" with scenarios {
  with_daemon(_ => {
    stranger = sockets.Credentials { process: 7, user: 4321, group: 4321 }
    Sockets.peer_credentials.answer_next(each(:known(stranger), :unknown))
    expect exchange("status\n", master_socket) == "refused: this socket is the game master's\n"
  })
}

test "a secret reaches the master's terminals, and neither a player's nor the log" with scenarios {
  with_daemon(process => {
    (player, master) = (start_command("play camp"), start_command("master camp"))
    scenarios.wait(1s)
    setup = "add party ann\nsecret start ann 5m poison\nsecret event 1:00 ambush\ndismiss\n"
    expect run_command("master camp", input: setup).exit_code == 0
    player.type_text("do party 10m walk\n")
    scenarios.wait(1s)
    expect player.stdout() == """
      * party gains ann.
      * Next to play is party, at 0:00.
      party spends 10m on "walk", and is at 0:10.
      Next to play is party, at 0:10.

      """
    expect master.stdout().contains("* ann's poison [secret] runs out at 0:05.\n")
    expect process.stderr() == "ready\n"
  })
}

test "a secret isn't taken from the command line, which other users can read" with scenarios {
  with_daemon(_ => {
    answer = run_command("master camp secret event 1:00 ambush")
    expect answer.exit_code == 2 and answer.stderr.contains("other users can read")
    expect not run_command("master camp status").stdout.contains("ambush")
  })
}

test "a command line can give every command but one that names a secret" (step: Step)
    with scenarios {
  with_daemon(_ => {
    setup = steps.opening.map(earlier => "{earlier.line()}\n").join("")
    expect run_command("master camp", input: setup).exit_code == 0
    line = step.line("poison")
    arguments = each(line, line.upper_ascii(), "' \t{line}'", "'' {line}")
    answer = run_command("master camp {arguments}")
    was_sent = answer.exit_code is 0 | 1
    expect was_sent == not line.contains("poison")
  })
}

// A daemon in a folder of its own, and all that its players have been sent.
type Campaign { home: Path, secret_name: Text, listener: net.Conn, heard: Text = "" }

fn Campaign.start(home: Path, secret_name: Str = "poison") -> Campaign {
  _ = start_daemon(home)
  Campaign { home, secret_name, listener: connect(folder.players_socket(home)) }
}

// A player sends the step if players may. Returns true if it was accepted.
fn Campaign.send(edit self, step: Step) -> Bool {
  line = "{step.line(@secret_name)}\n"
  socket = if step.is_the_masters() {
    folder.master_socket(@home)
  } else {
    folder.players_socket(@home)
  }

  reply = exchange(line, socket)
  if not step.is_the_masters() { @heard += reply }
  reply.ends_with("ok\n")
}

// A player asks for the status, and guesses that there's a secret timer called poison.
fn Campaign.snoop(edit self) {
  guesses = "status\nstop bo poison\ngive bo cy poison\nsecret stop bo poison\n"
  @heard += exchange(guesses, folder.players_socket(@home))
}

// Takes everything back, which tells the news again. Returns all that the players were sent.
fn Campaign.finish(self, step_count: Size) -> Text {
  _ = exchange("undo\n".repeat(step_count) + "close\n", folder.master_socket(@home))
  @heard + read_to_end(@listener)
}

// Returns all that players are sent in a session, where every secret timer has this name.
fn overheard(home: Path, session: [Step], secret_name: Str) -> Text {
  var campaign = Campaign.start(home, secret_name)
  for step in session {
    _ = campaign.send(step)
    campaign.snoop()
  }

  campaign.finish(session.size)
}

test "players are sent the same, whatever the secret timers are called" (later: List<Step>)
    with scenarios {
  set_time_limit(120s)
  with_machine(() => {
    interrupted = steps.under_way + [Step.interrupt_at(1, :secret_poison)]
    session = each(steps.opening + later, interrupted + later)
    heard = overheard("one", session, "poison")
    expect heard == overheard("two", session, "the lich's curse")
    expect heard.contains("torch")
      and not heard.contains("poison")
      and not heard.contains("[secret]")
  })
}

// One campaign never gets the steps that are about a secret effect, or the undo of one.
fn expect_secret_effects_to_go_unnoticed(session: [Step]) {
  with_machine(() => {
    var cursed = Campaign.start("one"), plain = Campaign.start("two"), accepted = List<Step>()
    for step in session {
      was_accepted = cursed.send(step)
      subject = if step is :undo and was_accepted { accepted.pop() else step } else { step }
      if was_accepted and step is not :undo { accepted.push(step) }
      if not subject.is_about_a_secret_effect() { expect plain.send(step) == was_accepted }
      cursed.snoop()
      plain.snoop()
    }

    heard = cursed.finish(session.size)
    expect heard == plain.finish(session.size)
    expect heard.contains("torch")
  })
}

test "players are sent the same, whether or not there are secret effects" (later: List<Step>)
    with scenarios {
  set_time_limit(120s)
  expect_secret_effects_to_go_unnoticed(steps.opening + later)
}

test "an interrupt doesn't show players whether there are secret effects" (
  minute: Time,
  timer: Timer,
  later: List<Step>,
) with scenarios {
  set_time_limit(120s)
  expect_secret_effects_to_go_unnoticed(
    steps.under_way + [Step.interrupt_at(minute, timer)] + later
  )
}

test "an explore doesn't show players whether there are secret effects" (later: List<Step>)
    with scenarios {
  set_time_limit(120s)
  expect_secret_effects_to_go_unnoticed(steps.exploring + [Step.resume(:scouts)] + later)
}

test "players can't tell a secret effect from how far undo goes back" with scenarios {
  filler = each(Step.dismiss, Step.start(:cy, 1, :lamp))
  expect_secret_effects_to_go_unnoticed(steps.opening + List.filled(each(94, 97), filler))
}

test "a terminal that stops reading is cut off, and holds nobody up" with scenarios {
  with_daemon(_ => {
    timers = "start ann 1h {"x".repeat(1000)}\n".repeat(50)
    expect run_command("master camp", input: "add party ann\n{timers}").exit_code == 0
    stalled = connect()
    stalled.add("status\n".repeat(200)) catch e { panic("{e}") }  // The replies come to 10 MB.
    expect run_command("play camp do party 1m dig").exit_code == 0
    scenarios.wait(1s)
    expect stalled.add("status\n") fails error.Error { cause: :gone, .. }
  })
}

test "the master's client sends nothing to another user's socket" with scenarios {
  with_daemon(_ => {
    stranger = sockets.Credentials { process: 7, user: 4321, group: 4321 }
    Sockets.peer_credentials.answer_next(:known(stranger))  // The client is the first to ask.
    answer = run_command("master camp", input: "secret event 1:00 ambush\n")
    expect answer.exit_code == 3 and answer.stderr.ends_with("another user is listening there\n")
  })
}

test "a time that's written with a space is refused, and nobody else hears of it" with scenarios {
  with_daemon(_ => {
    listener = seat_the_party()
    for (sender, line) in [
      ("play", "start ann 1h 30m torch"),
      ("play", "do party 1h 30m search"),
      ("play", "do party 1d 2H march"),
      ("play", "do party 1h 30m"),
      ("play", "event party+1h 30m ambush"),
      ("master", "secret start bo 1h 30m poison"),
      ("master", "secret event party+1h 30m ambush"),
    ] {
      expect run_command("{sender} camp", input: "{line}\n") == CommandResult {
        exit_code: 1,
        stdout: "refused: write a time without spaces, as 1h30m, or else begin the name with another word\n",
      }
    }

    expect_nothing_to_have_happened(listener)
  })
}

test "of the actions that race with close, just the accepted ones are kept" with scenarios {
  with_daemon(process => {
    terminals = [connect(master_socket), connect(), connect()]
    scenarios.wait(1s)
    dig = "do party 1m dig\n"
    replies = simulate(only: [], () => tasks.map_index(3, at => {
      terminals[at].add(
        if at == 0 { "{dig}close\n{dig}" } else { dig.repeat(4) }
      ) catch error.Error { cause: :gone, .. } {
        return ""
      }

      read_to_end(terminals[at])
    })) catch e {
      panic("{e}")
    }

    expect replies[0].count("ok\n") == 2 and process.wait_for_exit(5s) == 0
    _ = start_daemon()
    expect first_line_of("play camp status")
      == "party is at 0:0{replies.join("").count("ok\n") - 1}"
  })
}

test "a command's word may begin with a dash" with scenarios {
  with_daemon(_ => {
    _ = seat_the_party()
    expect first_line_of("play camp do party 10m say -h")
      == `party spends 10m on "say -h", and is at 0:10.`
    expect first_line_of("play camp start ann 10m curse -- -str")
      == "ann's curse -- -str lasts until 0:20."
  })
}

test "options work before the command's first word" with scenarios {
  with_daemon(_ => {
    listener = seat_the_party()
    mode = each("play", "master")
    for arguments in ["-h", "camp -h", "camp --help", "-h camp next", "camp -h do party 1m dig"] {
      expect first_line_of("{mode} {arguments}") == "usage: timekeeper {mode} FOLDER [COMMAND...]"
    }

    expect run_command("{mode} camp -x do party 1m dig")
      == CommandResult { exit_code: 2, stderr: "timekeeper: unknown option -x (see --help)\n" }
    for arguments in ["camp -- -h", "-- camp -h", "camp -- -- next", "-- camp -- next"] {
      expect run_command("{mode} {arguments}").stdout
        == "refused: there's no such command. Try help\n"
    }

    expect run_command("{mode} camp --", input: "status\n").stdout == opening_status
    expect_nothing_to_have_happened(listener)
  })
}

test "dashes don't get a secret command off the command line" with scenarios {
  with_daemon(_ => {
    listener = seat_the_party()
    answer = run_command(
      "master camp {each("secret start bo 10m poison -h", "-- secret start bo 10m poison")}"
    )
    expect answer.exit_code == 2 and answer.stderr.contains("other users can read")
    expect_nothing_to_have_happened(listener)
  })
}

table Argument | text: Str {
  word         | "say"
  short_help   | "-h"
  long_help    | "--help"
  dash         | "-"
  dashes       | "--"
  letters      | "-str"
  setting      | "--dc=15"
  number       | "-2"
}

test "a command line does just what the same words do when they're typed in" (
  last_words: List<Argument>,
) with scenarios {
  with_daemon(_ => {
    mode = each("play", "master")
    command = "{each("do party 1m", "-")} {last_words.map(word => word.text).join(" ")}"
    typed = run_command("{mode} camp", input: "{command}\n")
    for place in ["camp", "camp --", "-- camp"] {
      _ = run_command("master camp undo")
      expect run_command("{mode} {place} {command}") == typed
    }
  })
}

test "a new name can't have an invisible character" with scenarios {
  with_daemon(_ => {
    listener = seat_the_party()
    for line in ["add party \u{200b}", "add party cy di\u{200b}", "split re\u{200b}ar bo"] {
      expect run_command("master camp {line}") == CommandResult {
        exit_code: 1,
        stdout: "refused: a new name has an invisible character in it, so type it afresh\n",
      }
    }

    expect_nothing_to_have_happened(listener)
    expect first_line_of("master camp add party zoë 李") == "party gains zoë, 李."
  })
}

test "players hear a secret interrupt's winding back, and nothing of its secrets" with scenarios {
  with_daemon(_ => {
    _ = as_master(split_party)
    listener = start_player()
    is_cursed = each(true, false)
    if is_cursed {
      _ = as_master("secret start ann 5m charm\nsecret start bo 20m poison")
    }

    _ = as_master("do party 30m search")
    if is_cursed {
      _ = as_master("secret start ann 1h curse")
      expect as_master("status").count("Reminder") == 2
    }

    answer = as_master("secret interrupt 0:10 ambush")
    if is_cursed {
      expect answer == """
        Coming at 0:10: ambush [secret]
        party is wound back to 0:10, with 20m of "search" to go.
        ann's curse [secret] is taken back.
        bo's poison [secret] is back, and lasts until 0:20.
        Next to play is scouts, at 0:00.

        """
      expect as_master("status").lines().filter(line => line.starts_with("Reminder"))
        == ["Reminder: ann's charm [secret] runs out at 0:05."]
    }

    scenarios.wait(1s)
    expect listener.stdout() == """
      * party spends 30m on "search", and is at 0:30.
      * Next to play is scouts, at 0:00.
      * party is wound back to 0:10, with 20m of "search" to go.
      * Next to play is scouts, at 0:00.

      """
  })
}

test "an interrupt that races with an action leaves it held, whichever is first" with scenarios {
  with_daemon(_ => {
    _ = as_master("{split_party}\nstart ann 15m torch")
    _ = simulate(only: [], () => tasks.map_index(2, at => if at == 0 {
      exchange("do party 30m search\n")
    } else {
      exchange("interrupt 0:05 roar\n", master_socket)
    }))

    expect as_master("status").starts_with("""
      party is at 0:05, waiting for the others, with 25m of "search" to go
        ann: torch (10m left)
      """)
  })
}

test "terminals that resume an explore at the same time each take it one stop on" with scenarios {
  with_daemon(_ => {
    _ = as_master("add party ann\nstart ann 10m candle\nstart ann 20m torch\nstart ann 30m lamp")
    expect run_command("play camp explore party 1h search").exit_code == 0
    replies = simulate(only: [], () => tasks.map_index(4, _ => exchange("resume party\n")))
    answers = replies.filter_map(
      reply => "{try reply.lines().first_where(line => not line.starts_with("* "))}"
    )
    expect answers.sorted() == [
      `party is held at 0:20, with 40m of "search" to go.`,
      `party is held at 0:30, with 30m of "search" to go.`,
      `party spends 30m on "search", and is at 1:00.`,
      "refused: party has no held action",
    ]
  })
}

test "players hear nothing of a slip that has secret in the wrong place" with scenarios {
  with_daemon(_ => {
    _ = as_master("{split_party}\ndo party 30m search")
    before = as_master("status")
    listener = start_player()
    for slip in [
      "event 9:00 secret: ambush",
      "event 9:00 ambush secret",
      "event scouts+1h Secret, ambush",
      "start bo 10m (secret) poison",
      "start bo 10m poison --SECRET",
      "interrupt 0:05 the roof falls (secret).",
    ] {
      expect as_master(slip) == "refused: to keep a timer secret, begin the command with secret\n"
    }

    expect as_master("status") == before and before.starts_with("party is at 0:30\n")
    expect as_master("secret event 2:00 secret: ambush")
      .starts_with("Coming at 2:00: secret: ambush [secret]\n")
    scenarios.wait(1s)
    expect listener.stdout() == ""
  })
}

test "cancel and secret cancel each take the soonest event of their own kind" with scenarios {
  with_daemon(_ => {
    _ = as_master(split_party)
    _ = as_master("secret event 3:00 patrol\nsecret event 0:30 patrol\nevent 1:00 patrol")
    expect first_line_of("master camp cancel patrol") == "Called off for 1:00: patrol"
    expect as_master("cancel patrol") == "refused: no such event is coming\n"
    listener = start_player()
    expect as_master("secret cancel patrol")
      == "Called off for 0:30: patrol [secret]\nNext to play is party, at 0:00.\n"
    scenarios.wait(1s)
    expect listener.stdout() == ""
  })
}

test "a new name is refused if it would be in the form in which it's shown" with scenarios {
  with_daemon(_ => {
    listener = seat_the_party()
    for (sender, line) in [
      ("play", "split who\u{37e} bo"),
      ("master", "split who; bo"),
      ("master", "add party x\u{1fef}"),
      ("master", "add party cy x`"),
    ] {
      expect run_command("{sender} camp", input: "{line}\n").stdout
        == "refused: a name is one word of letters, digits, hyphens, underscores and apostrophes\n"
    }

    expect_nothing_to_have_happened(listener)
    expect first_line_of("master camp add party Ζωή") == "party gains ζωή."
    expect first_line_of("master camp remove ζωή") == "ζωή leaves the story."
  })
}

test "a path that begins with @ is refused, and works with ./ before it" with scenarios {
  with_machine(() => {
    answer = run_command(each("serve @z", "master @z add party bo", "play @z status"))
    expect answer.exit_code == 2 and answer.stderr.ends_with("so write ./@z\n")
    expect not main_host().run_function(() => io.exists("./@z") catch e { panic("{e}") })
    _ = start_daemon("./@z")
    expect run_command("master ./@z add party ann bo").exit_code == 0
    expect run_command("play ./@z status").stdout == opening_status
  })
}

test "players hear nothing when a secret effect is handed over, stopped and brought back"
    with scenarios {
  with_daemon(_ => {
    _ = as_master(split_party)
    listener = start_player()
    _ = as_master("secret start ann 1h curse")
    turn = "Next to play is party, at 0:00.\n"
    expect as_master("secret give ann bo curse") == "ann's curse [secret] passes to bo.\n{turn}"
    expect as_master("stop bo curse") == "refused: bo carries nothing by that name\n"
    expect as_master("secret stop bo curse") == "bo's curse [secret] ends early.\n{turn}"
    expect as_master("undo") == "Taken back: bo's curse [secret] ends early.\n{turn}"
    scenarios.wait(1s)
    expect listener.stdout() == ""
  })
}

test "players hear neither a dismiss nor its undo, and the reminder is there next week"
    with scenarios {
  with_daemon(process => {
    _ = as_master("{split_party}\nsecret start bo 10m poison\ndo party 30m walk")
    listener = start_player()
    _ = as_master("dismiss")
    expect as_master("undo")
      == "Taken back: The reminders are cleared.\nNext to play is scouts, at 0:00.\n"
    scenarios.wait(1s)
    expect listener.stdout() == ""
    _ = as_master("close")
    expect process.wait_for_exit(5s) == 0
    _ = start_daemon()
    expect as_master("status").lines().has("Reminder: bo's poison [secret] runs out at 0:10.")
    expect as_master("undo") == "refused: there's nothing to undo\n"
  })
}
