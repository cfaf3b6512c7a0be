// The command line and the client. The other tests that run the real main are in scenes/.
import io
import server/scenarios { CommandResult, main_host, run_command }
import ./scenes/helpers {
  expect_nothing_to_have_happened, first_line_of, opening_status, seat_the_party, start_daemon,
  start_player, with_daemon,
}

// Runs the scene on a simulated machine, where each command that it starts is the real main.
pub fn with_machine(scene: fn()) { scenarios.run(main, autostart: false, scene) }

table Argument | text: Str {
  word         | "say"
  short_help   | "-h"
  long_help    | "--help"
  dash         | "-"
  dashes       | "--"
  letters      | "-str"
  setting      | "--dc=15"
  number       | "-2"
}

test "options work before the command's first word" with scenarios {
  with_daemon(_ => {
    listener = seat_the_party()
    mode = each("play", "master")
    for arguments in ["-h", "camp -h", "camp --help", "-h camp next", "camp -h do party 1m dig"] {
      expect first_line_of("{mode} {arguments}") == "usage: timekeeper {mode} FOLDER [COMMAND...]"
    }

    expect run_command("{mode} camp -x do party 1m dig")
      == CommandResult { exit_code: 2, stderr: "timekeeper: unknown option -x (see --help)\n" }
    for arguments in ["camp -- -h", "-- camp -h", "camp -- -- next", "-- camp -- next"] {
      expect run_command("{mode} {arguments}").stdout
        == "refused: there's no such command. Try help\n"
    }

    expect run_command("{mode} camp --", input: "status\n").stdout == opening_status
    expect_nothing_to_have_happened(listener)
  })
}

test "a command's word may begin with a dash" with scenarios {
  with_daemon(_ => {
    _ = seat_the_party()
    expect first_line_of("play camp do party 10m say -h")
      == `party spends 10m on "say -h", and is at 0:10.`
    expect first_line_of("play camp start ann 10m curse -- -str")
      == "ann's curse -- -str lasts until 0:20."
  })
}

test "a command line does just what the same words do when they're typed in" (
  last_words: List<Argument>,
) with scenarios {
  with_daemon(_ => {
    mode = each("play", "master")
    command = "{each("do party 1m", "-")} {last_words.map(word => word.text).join(" ")}"
    typed = run_command("{mode} camp", input: "{command}\n")
    for place in ["camp", "camp --", "-- camp"] {
      _ = run_command("master camp undo")
      expect run_command("{mode} {place} {command}") == typed
    }
  })
}

test "a path that begins with @ is refused, and works with ./ before it" with scenarios {
  with_machine(() => {
    answer = run_command(each("serve @z", "master @z add party bo", "play @z status"))
    expect answer.exit_code == 2 and answer.stderr.ends_with("so write ./@z\n")
    expect not main_host().run_function(() => io.exists("./@z") catch e { panic("{e}") })
    _ = start_daemon("./@z")
    expect run_command("master ./@z add party ann bo").exit_code == 0
    expect run_command("play ./@z status").stdout == opening_status
  })
}

test "the client's exit code says whether its commands were accepted" with scenarios {
  with_daemon(_ => {
    expect run_command("play camp status").exit_code == 0
    expect run_command("play camp dance")
      == CommandResult { exit_code: 1, stdout: "refused: there's no such command. Try help\n" }
    expect run_command("play camp", input: "status\nstatus").exit_code == 0
    expect run_command("play camp", input: "dance\nstatus\n").exit_code == 1
    expect run_command("play elsewhere status").exit_code == 3
  })
}

test "the client carries out a last line that has no ending" with scenarios {
  with_daemon(_ => {
    expect run_command("{each("play", "master")} camp", input: "do party 1m dig").exit_code == 0
    expect first_line_of("play camp status") == "party is at 0:01"
  })
}

test "an open client ends quietly with the session, and says so if the daemon dies" with scenarios {
  with_daemon(process => {
    player = start_player()
    is_killed = each(false, true)
    process.signal(if is_killed { :kill } else { :term })
    expect player.wait_for_exit(5s) == if is_killed { 3 } else { 0 }
    expect player.stderr() == if is_killed { "timekeeper: the daemon hung up\n" } else { "" }
  })
}
