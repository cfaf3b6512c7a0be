// Sessions as the table would see them. A line that begins with > is a player's command, one that
// begins with GM> is the game master's, and the lines below it are the reply.
import system { FakeDisk }
import ./session { Session }
import ./viewer { Viewer }
import ./words

with Fs, Disk, FileInfo, FileControl = FakeDisk.new()

fn reply(edit evening: Session, viewer: Viewer, command: Str) -> List<Text> {
  match evening.carry_out(viewer, command) {
    :refused(reason) => ["refused: {reason}"]
    :answered(lines) => lines
    :changed(news) => words.tell(news, evening.story)
    :closed => []
  }
}

// Plays the transcript with ann, bo and cy in the party, once the game master has given `setup`.
fn replay(setup: [Str], transcript: Str) {
  var evening = Session.open("story.json") catch e { panic("{e}") }
  _ = reply(edit evening, Viewer.master(), "add party ann bo cy")
  for command in setup {
    expect evening.carry_out(Viewer.master(), command) is :changed(_)
  }

  var seen = List<Text>()
  for line in transcript.lines() {
    (speaker, some(command)) = line.cut('>') else continue
    viewer = if speaker == "GM" { Viewer.master() } else { Viewer.player() }
    seen += [line] + reply(edit evening, viewer, command)
  }

  expect seen.join("\n") == transcript
}

test "each group has its own clock, and they reunite only when the clocks agree" {
  replay([], """
    > do party 5m light the way
    party spends 5m on "light the way", and is at 0:05.
    Next to play is party, at 0:05.
    > split Scouts Ann bo ann
    scouts splits off at 0:05: ann, bo.
    Next to play is party, at 0:05.
    > do party 10m rest
    party spends 10m on "rest", and is at 0:15.
    Next to play is scouts, at 0:05.
    > status
    party is at 0:15
      cy
    scouts is at 0:05
      ann
      bo
    Next to play is scouts, at 0:05.
    > join party scouts
    refused: scouts is 10m behind party, and groups reunite only at the same minute
    > join scouts party
    refused: scouts is 10m behind party, and groups reunite only at the same minute
    > do scouts 10m walk back
    scouts spends 10m on "walk back", and is at 0:15.
    Next to play is party, at 0:15.
    > join party scouts
    party joins scouts at 0:15.
    Next to play is scouts, at 0:15.
    """)
}

test "changes to the groups that make no sense are refused" {
  replay(["split scouts ann"], """
    > split scouts bo
    refused: the name scouts is taken
    > split rear ann bo
    refused: ann and bo are in different groups
    > split rear bo cy
    refused: someone has to stay in party
    > split rear bo zed
    refused: there's no character called zed
    > join party party
    refused: a group can't join itself
    > join party rear
    refused: there's no group called rear
    GM> add party di ann
    refused: the name ann is taken
    GM> remove di
    refused: there's no character called di
    """)
}

test "a group ends with its last member, unless it's the only one" {
  replay(["split scouts ann", "do party 1h wait", "remove bo"], """
    GM> remove ann
    ann leaves the story.
    Next to play is party, at 1:00.
    GM> remove cy
    cy leaves the story.
    Next to play is party, at 1:00.
    """)
}
