// Story files as earlier versions saved them, oldest first. Each has to open, and play on.
import system { FakeDisk }
import server/scenarios { HostProcess }
import ./scenes/helpers as scenes {
  as_master, first_line_of, start_daemon, story_file, with_daemon,
}
import ./transcripts/helpers as transcripts { reply, session_from }
import ./viewer { Viewer }

// Closes the session, and starts another from this story file.
fn reopen_with(process: HostProcess, saved: Str) {
  _ = as_master("close")
  expect process.wait_for_exit(5s) == 0
  scenarios.write_file(story_file, saved)
  _ = start_daemon()
}

// An earlier version saved this. Each <Z> stands for a zero-width space.
const invisibly_named_campaign = `{"groups":{"party":{"now":0},"re<Z>ar":{"now":0}},"characters":{"ann":"party","bo":"re<Z>ar","cy<Z>":"party"},"events":[],"effects":[{"label":{"text":"30m torch","is_secret":false},"carrier":"ann","ends":60}],"reminders":[]}`

test "a saved name can still be used, even if it would be refused as a new one"
    with Fs, Disk, FileInfo, FileControl = FakeDisk.new() {
  var evening = session_from(invisibly_named_campaign.replace("<Z>", "\u{200b}"))
  lines = each(
    """
      give ann cy<Z> 30m torch
      stop cy<Z> 30m torch
      add re<Z>ar di
      split scouts cy<Z>
      join re<Z>ar party
      remove cy<Z>
      """,
    """
      start cy<Z> 1h lamp
      give cy<Z> ann lamp
      event re<Z>ar+5m bell
      do re<Z>ar 10m dig
      cancel bell
      event re<Z>ar+1m gong
      resume re<Z>ar
      drop re<Z>ar
      do party 6m dig
      join party re<Z>ar
      """,
  )
  for line in lines.replace("<Z>", "\u{200b}").lines() {
    expect evening.carry_out(Viewer.master(), line) is :changed(_)
  }
}

// An earlier version saved this, after `start ann 1h torch`, `secret start ann 1h curse` and
// `start ann 1h torch`.
const unnumbered_campaign = `{"groups":{"party":{"now":0}},"characters":{"ann":"party"},"events":[],"effects":[{"label":{"text":"torch","is_secret":false},"carrier":"ann","ends":60},{"label":{"text":"curse","is_secret":true},"carrier":"ann","ends":60},{"label":{"text":"torch","is_secret":false},"carrier":"ann","ends":60}],"reminders":[]}`

test "effects that were saved with no serials get them, oldest first"
    with Fs, Disk, FileInfo, FileControl = FakeDisk.new() {
  var evening = session_from(unnumbered_campaign)
  _ = reply(edit evening, Viewer.player(), "start ann 1h torch")
  expect evening.story.effects.map(effect => (effect.serial.public, effect.serial.secret))
    == [(1, 0), (1, 1), (2, 0), (3, 0)]
}

// The version before `interrupt` saved this, after the same commands.
const settled_campaign = `{"groups":{"party":{"now":30},"scouts":{"now":0}},"characters":{"ann":"party","bo":"party","cy":"scouts"},"events":[],"effects":[],"reminders":[]}`

test "a campaign that an earlier version saved opens with its actions settled" with scenarios {
  with_daemon(process => {
    reopen_with(process, settled_campaign)
    expect as_master("interrupt 0:05 roar")
      == "refused: a group can't be wound back that far, so an interrupt can't come before 0:30\n"
    _ = as_master("do party 10m walk")
    expect as_master("interrupt 0:35 roar")
      .contains(`party is wound back to 0:35, with 5m of "walk" to go.`)
  })
}

// The version before `explore` saved the first of these after `event 0:10 bell`,
// `start ann 20m torch` and `do party 1h rest`, and the second after `do scouts 10m run` as well.
const waiting_campaign = `{"groups":{"party":{"now":10,"held":{"name":"rest","left":50}},"scouts":{"now":0}},"characters":{"ann":"party","bo":"party","cy":"scouts"},"events":[{"label":{"text":"bell","is_secret":false},"at":10}],"effects":[{"serial":{"public":1,"secret":0},"label":{"text":"torch","is_secret":false},"carrier":"ann","ends":20}],"last_serial":{"public":1,"secret":0},"reminders":[],"unsettled":{"party":{"action_name":"rest","began":0,"effects":[{"serial":{"public":1,"secret":0},"label":{"text":"torch","is_secret":false},"carrier":"ann","ends":20}]}}}`
const released_campaign = `{"groups":{"party":{"now":10,"held":{"name":"rest","left":50}},"scouts":{"now":10}},"characters":{"ann":"party","bo":"party","cy":"scouts"},"events":[],"effects":[{"serial":{"public":1,"secret":0},"label":{"text":"torch","is_secret":false},"carrier":"ann","ends":20}],"last_serial":{"public":1,"secret":0},"reminders":[],"unsettled":{}}`

test "an action that an earlier version saved never stops for an effect" with scenarios {
  with_daemon(process => {
    reopen_with(process, released_campaign)
    expect as_master("resume party") == """
      party spends 50m on "rest", and is at 1:00.
      ann's torch runs out at 0:20.
      Next to play is scouts, at 0:10.

      """
  })
}

test "an earlier version's action never stops for an effect, even once it's wound back"
    with scenarios {
  with_daemon(process => {
    reopen_with(process, waiting_campaign)
    _ = as_master("cancel bell\ninterrupt 0:05 roar\ndo scouts 5m run")
    expect first_line_of("play camp resume party") == `party spends 55m on "rest", and is at 1:00.`
  })
}

// An earlier version saved this, after `split who<U+037E> bo`, `add party x<U+1FEF>` and
// `event 9:00 secret: ambush`. <G> stands for a backtick.
const misnamed_campaign = `{"groups":{"party":{"now":0},"scouts":{"now":0},"who;":{"now":0}},"characters":{"ann":"party","bo":"who;","cy":"scouts","x<G>":"party"},"events":[{"label":{"text":"secret: ambush","is_secret":false},"at":540}],"effects":[],"last_serial":{"public":0,"secret":0},"reminders":[],"unsettled":{}}`

test "a saved name is taken as it's shown, and as it was first typed" with scenarios {
  with_daemon(process => {
    reopen_with(process, misnamed_campaign.replace("<G>", "`"))
    expect as_master("do who; 10m run").starts_with("who; spends 10m on \"run\", and is at 0:10.\n")
    expect as_master("do who\u{37e} 5m run")
      .starts_with("who; spends 5m on \"run\", and is at 0:15.\n")
    expect as_master("remove x{each("`", "\u{1fef}")}").starts_with("x` leaves the story.\n")
    expect as_master("cancel secret: ambush").starts_with("Called off for 9:00: secret: ambush\n")
  })
}

test "a saved name that's too long for a line as it's shown works as first typed" with scenarios {
  with_daemon(process => {
    (typed, shown) = ("\u{1d160}".repeat(85), "\u{1d158}\u{1d165}\u{1d16e}".repeat(85))
    reopen_with(process, misnamed_campaign.replace("x<G>", shown))
    expect as_master("remove {shown}") == "refused: that line is too long\n"
    expect as_master("remove {typed}").starts_with("{shown} leaves the story.\n")
  })
}
