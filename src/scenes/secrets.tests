// Who can reach a secret, and what players hear of each command that's about one.
import sockets
import server/scenarios { run_command, start_command }
import /src/steps { Step }
import ./helpers {
  as_master, exchange, expect_nothing_to_have_happened, first_line_of, master_socket,
  seat_the_party, split_party, start_daemon, start_player, with_daemon,
}

test "another user is turned away from the master's socket" with scenarios {
  with_daemon(_ => {
    stranger = sockets.Credentials { process: 7, user: 4321, group: 4321 }
    Sockets.peer_credentials.answer_next(each(:known(stranger), :unknown))
    expect exchange("status\n", master_socket) == "refused: this socket is the game master's\n"
  })
}

test "the master's client sends nothing to another user's socket" with scenarios {
  with_daemon(_ => {
    stranger = sockets.Credentials { process: 7, user: 4321, group: 4321 }
    Sockets.peer_credentials.answer_next(:known(stranger))  // The client is the first to ask.
    answer = run_command("master camp", input: "secret event 1:00 ambush\n")
    expect answer.exit_code == 3 and answer.stderr.ends_with("another user is listening there\n")
  })
}

test "a secret isn't taken from the command line, which other users can read" with scenarios {
  with_daemon(_ => {
    answer = run_command("master camp secret event 1:00 ambush")
    expect answer.exit_code == 2 and answer.stderr.contains("other users can read")
    expect not run_command("master camp status").stdout.contains("ambush")
  })
}

test "dashes don't get a secret command off the command line" with scenarios {
  with_daemon(_ => {
    listener = seat_the_party()
    answer = run_command(
      "master camp {each("secret start bo 10m poison -h", "-- secret start bo 10m poison")}"
    )
    expect answer.exit_code == 2 and answer.stderr.contains("other users can read")
    expect_nothing_to_have_happened(listener)
  })
}

test "a command line can give every command but one that names a secret" (step: Step)
    with scenarios {
  with_daemon(_ => {
    setup = steps.opening.map(earlier => "{earlier.line()}\n").join("")
    expect run_command("master camp", input: setup).exit_code == 0
    line = step.line("poison")
    arguments = each(line, line.upper_ascii(), "' \t{line}'", "'' {line}")
    answer = run_command("master camp {arguments}")
    was_sent = answer.exit_code is 0 | 1
    expect was_sent == not line.contains("poison")
  })
}

test "a secret reaches the master's terminals, and neither a player's nor the log" with scenarios {
  with_daemon(process => {
    (player, master) = (start_command("play camp"), start_command("master camp"))
    scenarios.wait(1s)
    setup = "add party ann\nsecret start ann 5m poison\nsecret event 1:00 ambush\ndismiss\n"
    expect run_command("master camp", input: setup).exit_code == 0
    player.type_text("do party 10m walk\n")
    scenarios.wait(1s)
    expect player.stdout() == """
      * party gains ann.
      * Next to play is party, at 0:00.
      party spends 10m on "walk", and is at 0:10.
      Next to play is party, at 0:10.

      """
    expect master.stdout().contains("* ann's poison [secret] runs out at 0:05.\n")
    expect process.stderr() == "ready\n"
  })
}

test "players hear nothing of a slip that has secret in the wrong place" with scenarios {
  with_daemon(_ => {
    _ = as_master("{split_party}\ndo party 30m search")
    before = as_master("status")
    listener = start_player()
    for slip in [
      "event 9:00 secret: ambush",
      "event 9:00 ambush secret",
      "event scouts+1h Secret, ambush",
      "start bo 10m (secret) poison",
      "start bo 10m poison --SECRET",
      "interrupt 0:05 the roof falls (secret).",
    ] {
      expect as_master(slip) == "refused: to keep a timer secret, begin the command with secret\n"
    }

    expect as_master("status") == before and before.starts_with("party is at 0:30\n")
    expect as_master("secret event 2:00 secret: ambush")
      .starts_with("Coming at 2:00: secret: ambush [secret]\n")
    scenarios.wait(1s)
    expect listener.stdout() == ""
  })
}

test "players hear nothing when a secret effect is handed over, stopped and brought back"
    with scenarios {
  with_daemon(_ => {
    _ = as_master(split_party)
    listener = start_player()
    _ = as_master("secret start ann 1h curse")
    turn = "Next to play is party, at 0:00.\n"
    expect as_master("secret give ann bo curse") == "ann's curse [secret] passes to bo.\n{turn}"
    expect as_master("stop bo curse") == "refused: bo carries nothing by that name\n"
    expect as_master("secret stop bo curse") == "bo's curse [secret] ends early.\n{turn}"
    expect as_master("undo") == "Taken back: bo's curse [secret] ends early.\n{turn}"
    scenarios.wait(1s)
    expect listener.stdout() == ""
  })
}

test "players hear neither a dismiss nor its undo, and the reminder is there next week"
    with scenarios {
  with_daemon(process => {
    _ = as_master("{split_party}\nsecret start bo 10m poison\ndo party 30m walk")
    listener = start_player()
    _ = as_master("dismiss")
    expect as_master("undo")
      == "Taken back: The reminders are cleared.\nNext to play is scouts, at 0:00.\n"
    scenarios.wait(1s)
    expect listener.stdout() == ""
    _ = as_master("close")
    expect process.wait_for_exit(5s) == 0
    _ = start_daemon()
    expect as_master("status").lines().has("Reminder: bo's poison [secret] runs out at 0:10.")
    expect as_master("undo") == "refused: there's nothing to undo\n"
  })
}

test "cancel and secret cancel each take the soonest event of their own kind" with scenarios {
  with_daemon(_ => {
    _ = as_master(split_party)
    _ = as_master("secret event 3:00 patrol\nsecret event 0:30 patrol\nevent 1:00 patrol")
    expect first_line_of("master camp cancel patrol") == "Called off for 1:00: patrol"
    expect as_master("cancel patrol") == "refused: no such event is coming\n"
    listener = start_player()
    expect as_master("secret cancel patrol")
      == "Called off for 0:30: patrol [secret]\nNext to play is party, at 0:00.\n"
    scenarios.wait(1s)
    expect listener.stdout() == ""
  })
}

test "players hear a secret interrupt's winding back, and nothing of its secrets" with scenarios {
  with_daemon(_ => {
    _ = as_master(split_party)
    listener = start_player()
    is_cursed = each(true, false)
    if is_cursed {
      _ = as_master("secret start ann 5m charm\nsecret start bo 20m poison")
    }

    _ = as_master("do party 30m search")
    if is_cursed {
      _ = as_master("secret start ann 1h curse")
      expect as_master("status").count("Reminder") == 2
    }

    answer = as_master("secret interrupt 0:10 ambush")
    if is_cursed {
      expect answer == """
        Coming at 0:10: ambush [secret]
        party is wound back to 0:10, with 20m of "search" to go.
        ann's curse [secret] is taken back.
        bo's poison [secret] is back, and lasts until 0:20.
        Next to play is scouts, at 0:00.

        """
      expect as_master("status").lines().filter(line => line.starts_with("Reminder"))
        == ["Reminder: ann's charm [secret] runs out at 0:05."]
    }

    scenarios.wait(1s)
    expect listener.stdout() == """
      * party spends 30m on "search", and is at 0:30.
      * Next to play is scouts, at 0:00.
      * party is wound back to 0:10, with 20m of "search" to go.
      * Next to play is scouts, at 0:00.

      """
  })
}
