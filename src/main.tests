// These tests run the real main on a simulated machine.
import io
import tasks
import server/scenarios { CommandResult, becomes_true, main_host, run_command }
import ./scenes/helpers {
  as_master, connect, exchange, expect_nothing_to_have_happened, first_line_of, master_socket,
  opening_status, read_to_end, seat_the_party, split_party, start_daemon, start_player, with_daemon,
}

// Runs the scene on a simulated machine, where each command that it starts is the real main.
pub fn with_machine(scene: fn()) { scenarios.run(main, autostart: false, scene) }

test "each line is answered in turn, and one that was cut short is ignored" with scenarios {
  with_daemon(_ => {
    expect exchange("dance\r\n{"x".repeat(5000)}\ndance\nstatus") == """
      refused: there's no such command. Try help
      refused: that line is too long
      refused: there's no such command. Try help

      """
  })
}

test "a line may have 1,024 bytes, counting its ending" with scenarios {
  with_daemon(_ => {
    ending = each("\n", "\r\n")
    longest = "do party 1m é".pad_end(1023 - ending.size, 'e') + ending
    expect longest.size == 1024
    expect exchange(longest).ends_with("at 0:01.\nok\n")
    expect exchange(" {longest}next\n")
      == "refused: that line is too long\nNext to play is party, at 0:01.\nok\n"
  })
}

test "a line with no ending is ignored, however long it is" with scenarios {
  with_daemon(_ => {
    expect exchange("do party 1m dig".pad_end(each(1023, 1024, 1025, 5000))) == ""
    expect exchange("next\n") == "Next to play is party, at 0:00.\nok\n"
  })
}

test "a second daemon refuses to start, and leaves the first one's socket alone" with scenarios {
  with_daemon(_ => {
    expect run_command("serve camp") == CommandResult {
      exit_code: 1,
      stderr: "timekeeper: another daemon is keeping this campaign's time\n",
    }

    expect exchange("status\n").ends_with("ok\n")
  })
}

test "a signal ends the session, and the terminals are told" with scenarios {
  with_daemon(process => {
    listener = connect()
    scenarios.wait(1s)
    process.signal(each(:term, :int, :hup))
    expect read_to_end(listener) == "* The session is over.\n"
    expect process.wait_for_exit(5s) == 0
  })
}

test "a socket that a killed daemon left behind is replaced" with scenarios {
  with_daemon(process => {
    process.signal(:kill)
    _ = process.wait_for_exit(5s)
    _ = start_daemon()
    expect exchange("status\n").ends_with("ok\n")
  })
}

test "the client's exit code says whether its commands were accepted" with scenarios {
  with_daemon(_ => {
    expect run_command("play camp status").exit_code == 0
    expect run_command("play camp dance")
      == CommandResult { exit_code: 1, stdout: "refused: there's no such command. Try help\n" }
    expect run_command("play camp", input: "status\nstatus").exit_code == 0
    expect run_command("play camp", input: "dance\nstatus\n").exit_code == 1
    expect run_command("play elsewhere status").exit_code == 3
  })
}

test "the client carries out a last line that has no ending" with scenarios {
  with_daemon(_ => {
    expect run_command("{each("play", "master")} camp", input: "do party 1m dig").exit_code == 0
    expect first_line_of("play camp status") == "party is at 0:01"
  })
}

test "an open client ends quietly with the session, and says so if the daemon dies" with scenarios {
  with_daemon(process => {
    player = start_player()
    is_killed = each(false, true)
    process.signal(if is_killed { :kill } else { :term })
    expect player.wait_for_exit(5s) == if is_killed { 3 } else { 0 }
    expect player.stderr() == if is_killed { "timekeeper: the daemon hung up\n" } else { "" }
  })
}

test "one terminal too many is told so, until another leaves" with scenarios {
  with_daemon(_ => {
    var crowd = List.filled_by(64, _ => connect())
    expect run_command("play camp status").stdout == "refused: too many terminals are connected\n"
    expect run_command("master camp status").exit_code == 0
    _ = crowd.pop()
    scenarios.wait(1s)
    expect run_command("play camp status").exit_code == 0
  })
}

test "an action moves the clock, and the other terminals hear of it" with scenarios {
  with_daemon(_ => {
    listener = start_player()
    line = "party spends 1h30m on \"search the crypt\", and is at 1:30.\n"
    expect run_command("play camp do party 90m search the crypt").stdout.starts_with(line)
    expect becomes_true(1s, () => listener.stdout().starts_with("* {line}"))
  })
}

test "terminals that act at the same time lose no minutes" with scenarios {
  with_daemon(_ => {
    _ = simulate(only: [], () => tasks.map_index(3, _ => exchange("do party 1m dig\n".repeat(4))))
    expect run_command("play camp status").stdout.starts_with("party is at 0:12")
  })
}

test "a terminal that stops reading is cut off, and holds nobody up" with scenarios {
  with_daemon(_ => {
    timers = "start ann 1h {"x".repeat(1000)}\n".repeat(50)
    expect run_command("master camp", input: "add party ann\n{timers}").exit_code == 0
    stalled = connect()
    stalled.add("status\n".repeat(200)) catch e { panic("{e}") }  // The replies come to 10 MB.
    expect run_command("play camp do party 1m dig").exit_code == 0
    scenarios.wait(1s)
    expect stalled.add("status\n") fails error.Error { cause: :gone, .. }
  })
}

test "a time that's written with a space is refused, and nobody else hears of it" with scenarios {
  with_daemon(_ => {
    listener = seat_the_party()
    for (sender, line) in [
      ("play", "start ann 1h 30m torch"),
      ("play", "do party 1h 30m search"),
      ("play", "do party 1d 2H march"),
      ("play", "do party 1h 30m"),
      ("play", "event party+1h 30m ambush"),
      ("master", "secret start bo 1h 30m poison"),
      ("master", "secret event party+1h 30m ambush"),
    ] {
      expect run_command("{sender} camp", input: "{line}\n") == CommandResult {
        exit_code: 1,
        stdout: "refused: write a time without spaces, as 1h30m, or else begin the name with another word\n",
      }
    }

    expect_nothing_to_have_happened(listener)
  })
}

test "of the actions that race with close, just the accepted ones are kept" with scenarios {
  with_daemon(process => {
    terminals = [connect(master_socket), connect(), connect()]
    scenarios.wait(1s)
    dig = "do party 1m dig\n"
    replies = simulate(only: [], () => tasks.map_index(3, at => {
      terminals[at].add(
        if at == 0 { "{dig}close\n{dig}" } else { dig.repeat(4) }
      ) catch error.Error { cause: :gone, .. } {
        return ""
      }

      read_to_end(terminals[at])
    })) catch e {
      panic("{e}")
    }

    expect replies[0].count("ok\n") == 2 and process.wait_for_exit(5s) == 0
    _ = start_daemon()
    expect first_line_of("play camp status")
      == "party is at 0:0{replies.join("").count("ok\n") - 1}"
  })
}

test "a command's word may begin with a dash" with scenarios {
  with_daemon(_ => {
    _ = seat_the_party()
    expect first_line_of("play camp do party 10m say -h")
      == `party spends 10m on "say -h", and is at 0:10.`
    expect first_line_of("play camp start ann 10m curse -- -str")
      == "ann's curse -- -str lasts until 0:20."
  })
}

test "options work before the command's first word" with scenarios {
  with_daemon(_ => {
    listener = seat_the_party()
    mode = each("play", "master")
    for arguments in ["-h", "camp -h", "camp --help", "-h camp next", "camp -h do party 1m dig"] {
      expect first_line_of("{mode} {arguments}") == "usage: timekeeper {mode} FOLDER [COMMAND...]"
    }

    expect run_command("{mode} camp -x do party 1m dig")
      == CommandResult { exit_code: 2, stderr: "timekeeper: unknown option -x (see --help)\n" }
    for arguments in ["camp -- -h", "-- camp -h", "camp -- -- next", "-- camp -- next"] {
      expect run_command("{mode} {arguments}").stdout
        == "refused: there's no such command. Try help\n"
    }

    expect run_command("{mode} camp --", input: "status\n").stdout == opening_status
    expect_nothing_to_have_happened(listener)
  })
}

table Argument | text: Str {
  word         | "say"
  short_help   | "-h"
  long_help    | "--help"
  dash         | "-"
  dashes       | "--"
  letters      | "-str"
  setting      | "--dc=15"
  number       | "-2"
}

test "a command line does just what the same words do when they're typed in" (
  last_words: List<Argument>,
) with scenarios {
  with_daemon(_ => {
    mode = each("play", "master")
    command = "{each("do party 1m", "-")} {last_words.map(word => word.text).join(" ")}"
    typed = run_command("{mode} camp", input: "{command}\n")
    for place in ["camp", "camp --", "-- camp"] {
      _ = run_command("master camp undo")
      expect run_command("{mode} {place} {command}") == typed
    }
  })
}

test "a new name can't have an invisible character" with scenarios {
  with_daemon(_ => {
    listener = seat_the_party()
    for line in ["add party \u{200b}", "add party cy di\u{200b}", "split re\u{200b}ar bo"] {
      expect run_command("master camp {line}") == CommandResult {
        exit_code: 1,
        stdout: "refused: a new name has an invisible character in it, so type it afresh\n",
      }
    }

    expect_nothing_to_have_happened(listener)
    expect first_line_of("master camp add party zoë 李") == "party gains zoë, 李."
  })
}

test "an interrupt that races with an action leaves it held, whichever is first" with scenarios {
  with_daemon(_ => {
    _ = as_master("{split_party}\nstart ann 15m torch")
    _ = simulate(only: [], () => tasks.map_index(2, at => if at == 0 {
      exchange("do party 30m search\n")
    } else {
      exchange("interrupt 0:05 roar\n", master_socket)
    }))

    expect as_master("status").starts_with("""
      party is at 0:05, waiting for the others, with 25m of "search" to go
        ann: torch (10m left)
      """)
  })
}

test "terminals that resume an explore at the same time each take it one stop on" with scenarios {
  with_daemon(_ => {
    _ = as_master("add party ann\nstart ann 10m candle\nstart ann 20m torch\nstart ann 30m lamp")
    expect run_command("play camp explore party 1h search").exit_code == 0
    replies = simulate(only: [], () => tasks.map_index(4, _ => exchange("resume party\n")))
    answers = replies.filter_map(
      reply => "{try reply.lines().first_where(line => not line.starts_with("* "))}"
    )
    expect answers.sorted() == [
      `party is held at 0:20, with 40m of "search" to go.`,
      `party is held at 0:30, with 30m of "search" to go.`,
      `party spends 30m on "search", and is at 1:00.`,
      "refused: party has no held action",
    ]
  })
}

test "a new name is refused if it would be in the form in which it's shown" with scenarios {
  with_daemon(_ => {
    listener = seat_the_party()
    for (sender, line) in [
      ("play", "split who\u{37e} bo"),
      ("master", "split who; bo"),
      ("master", "add party x\u{1fef}"),
      ("master", "add party cy x`"),
    ] {
      expect run_command("{sender} camp", input: "{line}\n").stdout
        == "refused: a name is one word of letters, digits, hyphens, underscores and apostrophes\n"
    }

    expect_nothing_to_have_happened(listener)
    expect first_line_of("master camp add party Ζωή") == "party gains ζωή."
    expect first_line_of("master camp remove ζωή") == "ζωή leaves the story."
  })
}

test "a path that begins with @ is refused, and works with ./ before it" with scenarios {
  with_machine(() => {
    answer = run_command(each("serve @z", "master @z add party bo", "play @z status"))
    expect answer.exit_code == 2 and answer.stderr.ends_with("so write ./@z\n")
    expect not main_host().run_function(() => io.exists("./@z") catch e { panic("{e}") })
    _ = start_daemon("./@z")
    expect run_command("master ./@z add party ann bo").exit_code == 0
    expect run_command("play ./@z status").stdout == opening_status
  })
}
