// Secret timers, and public ones that might pass for them.
import system { FakeDisk }
import /src/viewer { Viewer }
import /src/words
import ./helpers { new_session, replay, reply }

with Fs, Disk, FileInfo, FileControl = FakeDisk.new()

table Scrap | text: Str {
  word      | "ambush"
  space     | " "
  secret    | "secret"
  opening   | "["
  closing   | "]"
  mark      | "[secret]"
}

test "secret timers work as others do, and only the game master sees them" {
  replay(["secret start ann 10m poison", "start ann 1h torch"], """
    GM> secret event party+20m ambush
    Coming at 0:20: ambush [secret]
    Next to play is party, at 0:00.
    GM> status
    party is at 0:00
      ann: poison [secret] (10m left), torch (1h left)
      bo
      cy
    Coming at 0:20: ambush [secret]
    Next to play is party, at 0:00.
    > status
    party is at 0:00
      ann: torch (1h left)
      bo
      cy
    Next to play is party, at 0:00.
    > stop ann poison
    refused: ann carries nothing by that name
    > do party 8h sleep
    party is held at 0:20, with 7h40m of "sleep" to go.
    party may now resume or drop the last 7h40m of "sleep".
    Next to play is party, at 0:20.
    > stop ann Torch
    ann's torch ends early.
    Next to play is party, at 0:20.
    GM> status
    party is at 0:20, free to resume, with 7h40m of "sleep" to go
      ann
      bo
      cy
    Reminder: ann's poison [secret] runs out at 0:10.
    Reminder: Every group has reached 0:20: ambush [secret]
    Next to play is party, at 0:20.
    GM> dismiss
    The reminders are cleared.
    Next to play is party, at 0:20.
    GM> status
    party is at 0:20, free to resume, with 7h40m of "sleep" to go
      ann
      bo
      cy
    Next to play is party, at 0:20.
    """)
}

test "a public timer can't be named so that it looks secret" {
  replay([], """
    GM> start bo 10m poison [secret]
    refused: to keep a timer secret, begin the command with secret
    GM> event 1:00 ambush [secret] at the ford
    refused: only a command that begins with secret can mark a timer [secret]
    > start ann 1h poison [Secret]
    refused: only a command that begins with secret can mark a timer [secret]
    """)
}

test "a public timer may have secret in its name, if that isn't the game master's slip" {
  replay(["split scouts cy"], """
    GM> event 1:00 the secret door opens
    Coming at 1:00: the secret door opens
    Next to play is party, at 0:00.
    GM> event 1:00 secretary arrives
    Coming at 1:00: secretary arrives
    Next to play is party, at 0:00.
    GM> start bo 1h secret-door sense
    bo's secret-door sense lasts until 1:00.
    Next to play is party, at 0:00.
    > start ann 1h keep a secret
    ann's keep a secret lasts until 1:00.
    Next to play is party, at 0:00.
    GM> give ann bo keep a secret
    ann's keep a secret passes to bo.
    Next to play is party, at 0:00.
    GM> stop bo keep a secret
    bo's keep a secret ends early.
    Next to play is party, at 0:00.
    """)
}

test "the game master sees the secret mark exactly when players are told nothing" (
  name: List<Scrap>,
) {
  var evening = new_session()
  _ = reply(edit evening, Viewer.master(), "add party ann")
  sender = each(Viewer.master(), Viewer.player())
  line = "{each("", "secret ")}{each("event 1:00", "interrupt 1:00", "start ann 1h")} {name.map(scrap => scrap.text).join("")}"
  if evening.carry_out(sender, line) is :changed(news) {
    looks_secret = words.tell(news, evening.story, Viewer.master())[0].contains("[secret]")
    expect looks_secret == words.tell(news, evening.story, Viewer.player()).is_empty()
  }
}
