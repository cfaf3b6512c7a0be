// Several terminals act at the same time.
import error
import tasks
import server/scenarios { run_command }
import ./helpers {
  as_master, connect, exchange, first_line_of, master_socket, read_to_end, split_party,
  start_daemon, with_daemon,
}

test "terminals that act at the same time lose no minutes" with scenarios {
  with_daemon(_ => {
    _ = simulate(only: [], () => tasks.map_index(3, _ => exchange("do party 1m dig\n".repeat(4))))
    expect run_command("play camp status").stdout.starts_with("party is at 0:12")
  })
}

test "terminals that resume an explore at the same time each take it one stop on" with scenarios {
  with_daemon(_ => {
    _ = as_master("add party ann\nstart ann 10m candle\nstart ann 20m torch\nstart ann 30m lamp")
    expect run_command("play camp explore party 1h search").exit_code == 0
    replies = simulate(only: [], () => tasks.map_index(4, _ => exchange("resume party\n")))
    answers = replies.filter_map(
      reply => "{try reply.lines().first_where(line => not line.starts_with("* "))}"
    )
    expect answers.sorted() == [
      `party is held at 0:20, with 40m of "search" to go.`,
      `party is held at 0:30, with 30m of "search" to go.`,
      `party spends 30m on "search", and is at 1:00.`,
      "refused: party has no held action",
    ]
  })
}

test "an interrupt that races with an action leaves it held, whichever is first" with scenarios {
  with_daemon(_ => {
    _ = as_master("{split_party}\nstart ann 15m torch")
    _ = simulate(only: [], () => tasks.map_index(2, at => if at == 0 {
      exchange("do party 30m search\n")
    } else {
      exchange("interrupt 0:05 roar\n", master_socket)
    }))

    expect as_master("status").starts_with("""
      party is at 0:05, waiting for the others, with 25m of "search" to go
        ann: torch (10m left)
      """)
  })
}

test "of the actions that race with close, just the accepted ones are kept" with scenarios {
  with_daemon(process => {
    terminals = [connect(master_socket), connect(), connect()]
    scenarios.wait(1s)
    dig = "do party 1m dig\n"
    replies = simulate(only: [], () => tasks.map_index(3, at => {
      terminals[at].add(
        if at == 0 { "{dig}close\n{dig}" } else { dig.repeat(4) }
      ) catch error.Error { cause: :gone, .. } {
        return ""
      }

      read_to_end(terminals[at])
    })) catch e {
      panic("{e}")
    }

    expect replies[0].count("ok\n") == 2 and process.wait_for_exit(5s) == 0
    _ = start_daemon()
    expect first_line_of("play camp status")
      == "party is at 0:0{replies.join("").count("ok\n") - 1}"
  })
}
