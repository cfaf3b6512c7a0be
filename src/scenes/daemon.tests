// The daemon's lines, its terminals, and how it starts and stops.
import error
import server/scenarios { CommandResult, becomes_true, run_command }
import ./helpers { connect, exchange, read_to_end, start_daemon, start_player, with_daemon }

test "each line is answered in turn, and one that was cut short is ignored" with scenarios {
  with_daemon(_ => {
    expect exchange("dance\r\n{"x".repeat(5000)}\ndance\nstatus") == """
      refused: there's no such command. Try help
      refused: that line is too long
      refused: there's no such command. Try help

      """
  })
}

test "a line may have 1,024 bytes, counting its ending" with scenarios {
  with_daemon(_ => {
    ending = each("\n", "\r\n")
    longest = "do party 1m é".pad_end(1023 - ending.size, 'e') + ending
    expect longest.size == 1024
    expect exchange(longest).ends_with("at 0:01.\nok\n")
    expect exchange(" {longest}next\n")
      == "refused: that line is too long\nNext to play is party, at 0:01.\nok\n"
  })
}

test "a line with no ending is ignored, however long it is" with scenarios {
  with_daemon(_ => {
    expect exchange("do party 1m dig".pad_end(each(1023, 1024, 1025, 5000))) == ""
    expect exchange("next\n") == "Next to play is party, at 0:00.\nok\n"
  })
}

test "an action moves the clock, and the other terminals hear of it" with scenarios {
  with_daemon(_ => {
    listener = start_player()
    line = "party spends 1h30m on \"search the crypt\", and is at 1:30.\n"
    expect run_command("play camp do party 90m search the crypt").stdout.starts_with(line)
    expect becomes_true(1s, () => listener.stdout().starts_with("* {line}"))
  })
}

test "one terminal too many is told so, until another leaves" with scenarios {
  with_daemon(_ => {
    var crowd = List.filled_by(64, _ => connect())
    expect run_command("play camp status").stdout == "refused: too many terminals are connected\n"
    expect run_command("master camp status").exit_code == 0
    _ = crowd.pop()
    scenarios.wait(1s)
    expect run_command("play camp status").exit_code == 0
  })
}

test "a terminal that stops reading is cut off, and holds nobody up" with scenarios {
  with_daemon(_ => {
    timers = "start ann 1h {"x".repeat(1000)}\n".repeat(50)
    expect run_command("master camp", input: "add party ann\n{timers}").exit_code == 0
    stalled = connect()
    stalled.add("status\n".repeat(200)) catch e { panic("{e}") }  // The replies come to 10 MB.
    expect run_command("play camp do party 1m dig").exit_code == 0
    scenarios.wait(1s)
    expect stalled.add("status\n") fails error.Error { cause: :gone, .. }
  })
}

test "a second daemon refuses to start, and leaves the first one's socket alone" with scenarios {
  with_daemon(_ => {
    expect run_command("serve camp") == CommandResult {
      exit_code: 1,
      stderr: "timekeeper: another daemon is keeping this campaign's time\n",
    }

    expect exchange("status\n").ends_with("ok\n")
  })
}

test "a socket that a killed daemon left behind is replaced" with scenarios {
  with_daemon(process => {
    process.signal(:kill)
    _ = process.wait_for_exit(5s)
    _ = start_daemon()
    expect exchange("status\n").ends_with("ok\n")
  })
}

test "a signal ends the session, and the terminals are told" with scenarios {
  with_daemon(process => {
    listener = connect()
    scenarios.wait(1s)
    process.signal(each(:term, :int, :hup))
    expect read_to_end(listener) == "* The session is over.\n"
    expect process.wait_for_exit(5s) == 0
  })
}
