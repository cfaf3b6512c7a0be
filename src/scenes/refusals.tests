// A mistake in a time or a name changes nothing, and only the terminal that made it is told.
import server/scenarios { CommandResult, run_command }
import ./helpers { expect_nothing_to_have_happened, first_line_of, seat_the_party, with_daemon }

test "a time that's written with a space is refused, and nobody else hears of it" with scenarios {
  with_daemon(_ => {
    listener = seat_the_party()
    for (sender, line) in [
      ("play", "start ann 1h 30m torch"),
      ("play", "do party 1h 30m search"),
      ("play", "do party 1d 2H march"),
      ("play", "do party 1h 30m"),
      ("play", "event party+1h 30m ambush"),
      ("master", "secret start bo 1h 30m poison"),
      ("master", "secret event party+1h 30m ambush"),
    ] {
      expect run_command("{sender} camp", input: "{line}\n") == CommandResult {
        exit_code: 1,
        stdout: "refused: write a time without spaces, as 1h30m, or else begin the name with another word\n",
      }
    }

    expect_nothing_to_have_happened(listener)
  })
}

test "a new name can't have an invisible character" with scenarios {
  with_daemon(_ => {
    listener = seat_the_party()
    for line in ["add party \u{200b}", "add party cy di\u{200b}", "split re\u{200b}ar bo"] {
      expect run_command("master camp {line}") == CommandResult {
        exit_code: 1,
        stdout: "refused: a new name has an invisible character in it, so type it afresh\n",
      }
    }

    expect_nothing_to_have_happened(listener)
    expect first_line_of("master camp add party zoë 李") == "party gains zoë, 李."
  })
}

test "a new name is refused if it would be in the form in which it's shown" with scenarios {
  with_daemon(_ => {
    listener = seat_the_party()
    for (sender, line) in [
      ("play", "split who\u{37e} bo"),
      ("master", "split who; bo"),
      ("master", "add party x\u{1fef}"),
      ("master", "add party cy x`"),
    ] {
      expect run_command("{sender} camp", input: "{line}\n").stdout
        == "refused: a name is one word of letters, digits, hyphens, underscores and apostrophes\n"
    }

    expect_nothing_to_have_happened(listener)
    expect first_line_of("master camp add party Ζωή") == "party gains ζωή."
    expect first_line_of("master camp remove ζωή") == "ζωή leaves the story."
  })
}
