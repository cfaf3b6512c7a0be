// What's on disk after a crash, a failing disk, a folder that's moved, or a close.
import io
import server/scenarios { CommandResult, main_host, run_command, start_command }
import ./helpers {
  as_master, exchange, first_line_of, master_socket, opening_status, seat_the_party, split_party,
  start_daemon, story_file, with_daemon,
}

test "an accepted action outlasts a power cut" with scenarios {
  with_daemon(_ => {
    expect run_command("play camp do party 10m dig").exit_code == 0
    scenarios.power_loss()
    _ = start_daemon()
    expect first_line_of("play camp status") == "party is at 0:10"
  })
}

test "whatever fails, an action is kept whole or not at all, and kept if accepted" with scenarios {
  with_daemon(process => {
    expect run_command("play camp do party 10m dig").exit_code == 0
    answer = simulate(() => run_command("play camp do party 5m dig"))
    if process.exit_code() is none { scenarios.power_loss() }
    _ = start_daemon()
    if answer.exit_code == 0 {
      expect first_line_of("play camp status") == "party is at 0:15"
    }

    expect first_line_of("play camp status") is "party is at 0:10" | "party is at 0:15"
  })
}

test "an action that can't be saved is refused, and play goes on" with scenarios {
  with_daemon(_ => {
    scenarios.set_disk_fault(each(:full, :error))
    expect run_command("play camp do party 10m dig").stdout
      == "refused: that couldn't be saved, so nothing has changed\n"
    scenarios.set_disk_fault(:ok)
    expect run_command("play camp do party 5m dig").exit_code == 0
    expect first_line_of("play camp status") == "party is at 0:05"
  })
}

test "an action can still be wound back after a crash or a close" with scenarios {
  with_daemon(process => {
    _ = as_master("{split_party}\nstart ann 15m torch\ndo party 30m search")
    if each(true, false) { process.signal(:kill) } else { _ = as_master("close") }
    _ = process.wait_for_exit(5s)
    _ = start_daemon()
    expect as_master("interrupt 0:05 roar").contains("party is wound back to 0:05")
    expect as_master("status").contains("ann: torch (10m left)")
  })
}

test "an explore is still one after an interrupt, and a crash or a close" with scenarios {
  with_daemon(process => {
    _ = as_master("{split_party}\nstart ann 20m torch\nexplore party 1h search")
    expect as_master("interrupt 0:05 roar") == """
      Coming at 0:05: roar
      party is wound back to 0:05, with 55m of "search" to go.
      ann's torch is back, and lasts until 0:20.
      Next to play is scouts, at 0:00.

      """
    _ = as_master("do scouts 5m run")
    if each(true, false) { process.signal(:kill) } else { _ = as_master("close") }
    _ = process.wait_for_exit(5s)
    _ = start_daemon()
    expect first_line_of("play camp resume party")
      == `party is held at 0:20, with 40m of "search" to go.`
    _ = as_master("undo")
    expect as_master("status").starts_with("""
      party is at 0:05, free to resume, with 55m of "search" to go
        ann: torch (15m left)
      """)
  })
}

test "an explore that's wound back only after a crash is still one" with scenarios {
  with_daemon(process => {
    _ = as_master("add party ann\nstart ann 20m torch\nexplore party 1h search\ndrop party")
    process.signal(:kill)
    _ = process.wait_for_exit(5s)
    _ = start_daemon()
    _ = as_master("interrupt 0:05 roar\nstart ann 5m spark")
    expect first_line_of("play camp resume party")
      == `party is held at 0:10, with 10m of "search" to go.`
  })
}

test "an undo that can't be saved is refused, and can be tried again" with scenarios {
  with_daemon(_ => {
    _ = exchange("do party 10m dig\ndo party 5m dig\n")
    scenarios.set_disk_fault(each(:full, :error))
    expect run_command("master camp undo").stdout
      == "refused: that couldn't be saved, so nothing has changed\n"
    scenarios.set_disk_fault(:ok)
    expect first_line_of("play camp status") == "party is at 0:15"
    expect run_command("master camp undo").exit_code == 0
    expect first_line_of("play camp status") == "party is at 0:10"
  })
}

test "undo goes back a hundred changes, and is saved as they were" with scenarios {
  with_daemon(_ => {
    _ = exchange("do party 1m dig\n".repeat(103))
    replies = exchange("undo\n".repeat(101), master_socket)
    expect replies.ends_with("at 0:03.\nok\nrefused: there's nothing to undo\n")
    scenarios.power_loss()
    _ = start_daemon()
    expect first_line_of("play camp status") == "party is at 0:03"
  })
}

test "secret changes can be undone, and don't count toward undo's limit" with scenarios {
  with_daemon(_ => {
    _ = exchange("do party 1m dig\nsecret event 9:00 ambush\n".repeat(103), master_socket)
    replies = exchange("undo\n".repeat(202), master_socket)
    expect replies.count("Taken back: party spends") == 100
    expect replies.count("Taken back: Coming at 9:00: ambush [secret]") == 101
    expect replies.ends_with("at 0:03.\nok\nrefused: there's nothing to undo\n")
  })
}

test "a damaged file stops the daemon, and is left as it was" with scenarios {
  with_daemon(process => {
    process.signal(:term)
    expect process.wait_for_exit(5s) == 0
    damaged = each(
      "",
      `{"groups":{"party":`,
      `{"groups":{}}`,
      `{"groups":{"party":{"now":-1}}}`,
      `{"groups":{"party":{"now":1,"held":{"name":"wait","left":1440000000}}}}`,
    )
    scenarios.write_file(story_file, damaged)
    answer = run_command("serve camp")
    expect answer.exit_code == 1 and answer.stderr.contains("is damaged")
    expect scenarios.read_file(story_file) == damaged
  })
}

fn move_folder(from: Path, to: Path) {
  main_host().run_function(() => io.rename(from, to) catch e { panic("{e}") })
}

test "a daemon whose folder was moved leaves the campaign in its old place alone" with scenarios {
  with_daemon(forgotten => {
    expect run_command("play camp do party 10m dig").exit_code == 0
    move_folder("camp", "archive")
    _ = start_daemon()
    expect run_command("play camp do party 1h march").exit_code == 0
    forgotten.signal(:term)
    expect forgotten.wait_for_exit(5s) == 0
    expect first_line_of("play camp status") == "party is at 1:00"
    scenarios.power_loss()
    _ = start_daemon()
    expect first_line_of("play camp status") == "party is at 1:00"
  })
}

test "a daemon goes on saving in its folder, wherever that's moved" with scenarios {
  with_daemon(process => {
    move_folder("camp", "archive")
    expect run_command("master archive", input: "do party 10m dig\nclose\n").exit_code == 0
    expect process.wait_for_exit(5s) == 0
    move_folder("archive", "camp")
    _ = start_daemon()
    expect first_line_of("play camp status") == "party is at 0:10"
  })
}

test "only the game master can close the session, and it goes on next week" with scenarios {
  with_daemon(process => {
    expect run_command("play camp", input: "do party 10m dig\nclose\n").exit_code == 1
    expect run_command("master camp close") == CommandResult {}
    expect process.wait_for_exit(5s) == 0
    scenarios.wait(scenarios.day * 7)
    _ = start_daemon()
    expect first_line_of("play camp status") == "party is at 0:10"
  })
}

const unsaved_close = "refused: the story couldn't be saved, so the session is still open\n"

test "close is refused if the folder is gone, and a signal still ends the daemon" with scenarios {
  with_daemon(process => {
    (player, master) = (seat_the_party(), start_command("master camp"))
    scenarios.wait(1s)
    main_host().run_function(() => io.remove_tree("camp") catch e { panic("{e}") })
    master.type_text("close\nstatus\n")
    scenarios.wait(1s)
    player.type_text("status\n")
    scenarios.wait(1s)
    expect master.stdout() == unsaved_close + opening_status
    expect player.stdout() == opening_status
    process.signal(each(:term, :int, :hup))
    expect process.wait_for_exit(5s) == 1
  })
}

test "a close that can't be saved is refused, and can be tried again" with scenarios {
  with_daemon(process => {
    listener = seat_the_party()
    expect run_command("play camp do party 10m walk").exit_code == 0
    scenarios.wait(1s)
    heard = listener.stdout()
    scenarios.set_disk_fault(each(:full, :error))
    expect run_command("master camp close") == CommandResult { exit_code: 1, stdout: unsaved_close }
    scenarios.wait(1s)
    expect listener.stdout() == heard
    scenarios.set_disk_fault(:ok)
    expect exchange("close\n", master_socket) == "ok\n* The session is over.\n"
    expect process.wait_for_exit(5s) == 0 and listener.wait_for_exit(5s) == 0
    expect listener.stdout() == "{heard}* The session is over.\n"
    _ = start_daemon()
    expect first_line_of("play camp status") == "party is at 0:10"
  })
}

test "a refused change that reached the disk is gone once close has answered ok" with scenarios {
  with_daemon(process => {
    expect run_command("play camp do party 10m walk").exit_code == 0
    accepted = scenarios.read_file(story_file)
    scenarios.set_disk_fault(:error_after(1))  // The file is replaced, but its folder isn't synced.
    expect run_command("play camp do party 5m dig").exit_code == 1
    expect scenarios.read_file(story_file) != accepted
    expect run_command("master camp close").stdout == unsaved_close
    scenarios.set_disk_fault(:ok)
    expect run_command("master camp close").exit_code == 0
    expect process.wait_for_exit(5s) == 0
    expect scenarios.read_file(story_file) == accepted
  })
}

test "whatever fails, close answers ok only if the story is on disk" with scenarios {
  with_daemon(process => {
    expect run_command("play camp do party 10m walk").exit_code == 0
    scenarios.remove_file(story_file)
    answer = simulate(() => run_command("master camp close"))
    if process.exit_code() is none { scenarios.power_loss() }
    _ = start_daemon()
    if answer.exit_code == 0 {
      expect first_line_of("play camp status") == "party is at 0:10"
    }
  })
}
