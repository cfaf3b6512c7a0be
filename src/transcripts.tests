// Sessions as the table would see them. A line that begins with > is a player's command, one that
// begins with GM> is the game master's, and the lines below it are the reply.
import system { FakeDisk }
import ./viewer { Viewer }
import ./transcripts/helpers { new_session, replay, reply }

with Fs, Disk, FileInfo, FileControl = FakeDisk.new()

test "each group has its own clock, and they reunite only when the clocks agree" {
  replay([], """
    > do party 5m light the way
    party spends 5m on "light the way", and is at 0:05.
    Next to play is party, at 0:05.
    > split Scouts Ann bo ann
    scouts splits off at 0:05: ann, bo.
    Next to play is party, at 0:05.
    > do party 10m rest
    party spends 10m on "rest", and is at 0:15.
    Next to play is scouts, at 0:05.
    > status
    party is at 0:15
      cy
    scouts is at 0:05
      ann
      bo
    Next to play is scouts, at 0:05.
    > join party scouts
    refused: scouts is 10m behind party, and groups reunite only at the same minute
    > join scouts party
    refused: scouts is 10m behind party, and groups reunite only at the same minute
    > do scouts 10m walk back
    scouts spends 10m on "walk back", and is at 0:15.
    Next to play is party, at 0:15.
    > join party scouts
    party joins scouts at 0:15.
    Next to play is scouts, at 0:15.
    """)
}

test "changes to the groups that make no sense are refused" {
  replay(["split scouts ann"], """
    > split scouts bo
    refused: the name scouts is taken
    > split rear ann bo
    refused: ann and bo are in different groups
    > split rear bo cy
    refused: someone has to stay in party
    > split rear bo zed
    refused: there's no character called zed
    > join party party
    refused: a group can't join itself
    > join party rear
    refused: there's no group called rear
    GM> add party di ann
    refused: the name ann is taken
    GM> remove di
    refused: there's no character called di
    """)
}

test "a group ends with its last member, unless it's the only one" {
  replay(["split scouts ann", "do party 1h wait", "remove bo"], """
    GM> remove ann
    ann leaves the story.
    Next to play is party, at 1:00.
    GM> remove cy
    cy leaves the story.
    Next to play is party, at 1:00.
    """)
}

test "a group that ends takes its held action and effects with it, and undo brings them back" {
  replay(["split scouts cy", "start cy 1h lamp", "event 0:10 bell", "do scouts 30m climb"], """
    GM> remove cy
    cy leaves the story.
    Next to play is party, at 0:00.
    GM> resume scouts
    refused: there's no group called scouts
    GM> undo
    Taken back: cy leaves the story.
    Next to play is party, at 0:00.
    GM> status
    party is at 0:00
      ann
      bo
    scouts is at 0:10, waiting for the others, with 20m of "climb" to go
      cy: lamp (50m left)
    Coming at 0:10: bell
    Next to play is party, at 0:00.
    """)
}

test "an effect runs on its carrier's clock, and keeps its time through a split and a reunion" {
  replay(["start ann 1h torch", "start bo 1h torch", "do party 15m walk", "split scouts ann"], """
    > do scouts 20m sneak
    scouts spends 20m on "sneak", and is at 0:35.
    Next to play is party, at 0:15.
    > status
    party is at 0:15
      bo: torch (45m left)
      cy
    scouts is at 0:35
      ann: torch (25m left)
    Next to play is party, at 0:15.
    > give ann cy torch
    refused: ann and cy are in different groups
    > do party 20m wait
    party spends 20m on "wait", and is at 0:35.
    Next to play is party, at 0:35.
    > join scouts party
    scouts joins party at 0:35.
    Next to play is party, at 0:35.
    > give ann cy torch
    ann's torch passes to cy.
    Next to play is party, at 0:35.
    > status
    party is at 0:35
      ann
      bo: torch (25m left)
      cy: torch (25m left)
    Next to play is party, at 0:35.
    """)
}

test "effects run out in order, at their exact minutes, and not in time that's held" {
  replay(["event 0:30 a gong", "start ann 30m torch", "start bo 31m light"], """
    > start cy 10m mage armor
    cy's mage armor lasts until 0:10.
    Next to play is party, at 0:00.
    > do party 1h search
    party is held at 0:30, with 30m of "search" to go.
    cy's mage armor runs out at 0:10.
    ann's torch runs out at 0:30.
    Every group has reached 0:30: a gong
    party may now resume or drop the last 30m of "search".
    Next to play is party, at 0:30.
    > stop ann torch
    refused: ann carries nothing by that name
    > stop bo light
    bo's light ends early.
    Next to play is party, at 0:30.
    """)
}

test "the game master can take back a slip, and all that came of it" {
  replay(["start ann 1h torch", "do party 10d pick the lock"], """
    > undo
    refused: only the game master can do that
    GM> undo
    Taken back: party spends 10d on "pick the lock", and is at 10d00:00.
    Taken back: ann's torch runs out at 1:00.
    Next to play is party, at 0:00.
    GM> undo
    Taken back: ann's torch lasts until 1:00.
    Next to play is party, at 0:00.
    GM> undo
    Taken back: party gains ann, bo, cy.
    Next to play is party, at 0:00.
    GM> undo
    refused: there's nothing to undo
    """)
}

test "a line that can't be read is refused, with a hint" {
  replay([], """
    >
    > do party ten dig
    refused: write a length of time as 10m, 1h30m or 2d
    > event noon a bell
    refused: write a time as 1:30, 2d01:30 or party+20m
    > split a.b ann
    refused: a name is one word of letters, digits, hyphens, underscores and apostrophes
    > give ann bo
    refused: write it as: give GIVER RECEIVER EFFECT
    GM> secret ambush
    refused: write it as: secret start|stop|give|event|interrupt|cancel ...
    GM> event 0:30 secret ambush
    refused: to keep a timer secret, begin the command with secret
    > next
    Next to play is party, at 0:00.
    """)
}

test "a name is kept, looked up and measured as it's shown" {
  replay(["split scouts cy"], """
    GM> add party Straße
    party gains strasse.
    Next to play is party, at 0:00.
    GM> add scouts STRASSE
    refused: the name strasse is taken
    GM> do who; 1m run
    refused: there's no group called who;
    GM> do who? 1m run
    refused: a name is one word of letters, digits, hyphens, underscores and apostrophes
    GM> add party {"\u{1d160}".repeat(85)}
    refused: that line would be too long with its new names as they're shown
    """)
}

test "a line with several things wrong is refused for the one that ranks first" {
  replay(["split scouts cy"], """
    GM> add party a;\u{200b}
    refused: a new name has an invisible character in it, so type it afresh
    GM> add party a;\u{1b}
    refused: a command has to be UTF-8 text, with no control characters
    > add party a;
    refused: only the game master can do that
    > interrupt 1:00 secret ambush
    refused: only the game master can do that
    GM> start zed soon secret poison
    refused: to keep a timer secret, begin the command with secret
    GM> split who;
    refused: write it as: split NEW-GROUP CHARACTER...
    """)
}

test "help lists the game master's commands only for the game master" {
  var evening = new_session()
  for_players = reply(edit evening, Viewer.player(), "help")
  extra = reply(edit evening, Viewer.master(), "help").filter(line => not for_players.has(line))
  expect for_players.has("{"drop GROUP".pad_end(40)} give up the rest of that action")
  expect for_players.any(line => line.starts_with("explore GROUP TIME ACTION "))
  expect extra.map(line => line.cut(' ').0).join(" ")
    == "add remove interrupt cancel secret dismiss undo close"
}

test "a command takes the oldest effect or the soonest event, and never one that's secret" {
  setup: [Str] = [
    "secret start ann 5m torch",
    "start ann 2h torch",
    "start ann 1h Torch",
    "start ann 3h torch",
    "secret event 0:10 bell",
    "event 0:30 bell",
    "event 0:20 bell",
  ]
  replay(setup, """
    > stop ann TORCH
    ann's torch ends early.
    Next to play is party, at 0:00.
    > give ann bo torch
    ann's Torch passes to bo.
    Next to play is party, at 0:00.
    GM> cancel bell
    Called off for 0:20: bell
    Next to play is party, at 0:00.
    GM> status
    party is at 0:00
      ann: torch [secret] (5m left), torch (3h left)
      bo: Torch (1h left)
      cy
    Coming at 0:10: bell [secret]
    Coming at 0:30: bell
    Next to play is party, at 0:00.
    """)
}

test "a name may have a time in it, except straight after a length of time" {
  replay([], """
    > start ann 1h30m torch
    ann's torch lasts until 1:30.
    Next to play is party, at 0:00.
    > do party 10m 2d6 goblins
    party spends 10m on "2d6 goblins", and is at 0:10.
    Next to play is party, at 0:10.
    > do party 5m climb 30m of rope
    party spends 5m on "climb 30m of rope", and is at 0:15.
    Next to play is party, at 0:15.
    > event 2:00 5m fuse
    Coming at 2:00: 5m fuse
    Next to play is party, at 0:15.
    """)
}
