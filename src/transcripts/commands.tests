// Help, undo, and how a line is read.
import system { FakeDisk }
import /src/viewer { Viewer }
import ./helpers { new_session, replay, reply }

with Fs, Disk, FileInfo, FileControl = FakeDisk.new()

test "help lists the game master's commands only for the game master" {
  var evening = new_session()
  for_players = reply(edit evening, Viewer.player(), "help")
  extra = reply(edit evening, Viewer.master(), "help").filter(line => not for_players.has(line))
  expect for_players.has("{"drop GROUP".pad_end(40)} give up the rest of that action")
  expect for_players.any(line => line.starts_with("explore GROUP TIME ACTION "))
  expect extra.map(line => line.cut(' ').0).join(" ")
    == "add remove interrupt cancel secret dismiss undo close"
}

test "the game master can take back a slip, and all that came of it" {
  replay(["start ann 1h torch", "do party 10d pick the lock"], """
    > undo
    refused: only the game master can do that
    GM> undo
    Taken back: party spends 10d on "pick the lock", and is at 10d00:00.
    Taken back: ann's torch runs out at 1:00.
    Next to play is party, at 0:00.
    GM> undo
    Taken back: ann's torch lasts until 1:00.
    Next to play is party, at 0:00.
    GM> undo
    Taken back: party gains ann, bo, cy.
    Next to play is party, at 0:00.
    GM> undo
    refused: there's nothing to undo
    """)
}

test "a line that can't be read is refused, with a hint" {
  replay([], """
    >
    > do party ten dig
    refused: write a length of time as 10m, 1h30m or 2d
    > event noon a bell
    refused: write a time as 1:30, 2d01:30 or party+20m
    > split a.b ann
    refused: a name is one word of letters, digits, hyphens, underscores and apostrophes
    > give ann bo
    refused: write it as: give GIVER RECEIVER EFFECT
    GM> secret ambush
    refused: write it as: secret start|stop|give|event|interrupt|cancel ...
    GM> event 0:30 secret ambush
    refused: to keep a timer secret, begin the command with secret
    > next
    Next to play is party, at 0:00.
    """)
}

test "a line with several things wrong is refused for the one that ranks first" {
  replay(["split scouts cy"], """
    GM> add party a;\u{200b}
    refused: a new name has an invisible character in it, so type it afresh
    GM> add party a;\u{1b}
    refused: a command has to be UTF-8 text, with no control characters
    > add party a;
    refused: only the game master can do that
    > interrupt 1:00 secret ambush
    refused: only the game master can do that
    GM> start zed soon secret poison
    refused: to keep a timer secret, begin the command with secret
    GM> split who;
    refused: write it as: split NEW-GROUP CHARACTER...
    """)
}

test "a name may have a time in it, except straight after a length of time" {
  replay([], """
    > start ann 1h30m torch
    ann's torch lasts until 1:30.
    Next to play is party, at 0:00.
    > do party 10m 2d6 goblins
    party spends 10m on "2d6 goblins", and is at 0:10.
    Next to play is party, at 0:10.
    > do party 5m climb 30m of rope
    party spends 5m on "climb 30m of rope", and is at 0:15.
    Next to play is party, at 0:15.
    > event 2:00 5m fuse
    Coming at 2:00: 5m fuse
    Next to play is party, at 0:15.
    """)
}

test "a name is kept, looked up and measured as it's shown" {
  replay(["split scouts cy"], """
    GM> add party Straße
    party gains strasse.
    Next to play is party, at 0:00.
    GM> add scouts STRASSE
    refused: the name strasse is taken
    GM> do who; 1m run
    refused: there's no group called who;
    GM> do who? 1m run
    refused: a name is one word of letters, digits, hyphens, underscores and apostrophes
    GM> add party {"\u{1d160}".repeat(85)}
    refused: that line would be too long with its new names as they're shown
    """)
}
