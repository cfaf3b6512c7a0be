// Shared events: setting one, waiting at one, and calling one off.
import system { FakeDisk }
import /src/session { Session }
import /src/viewer { Viewer }
import ./helpers { new_session, replay, reply }

with Fs, Disk, FileInfo, FileControl = FakeDisk.new()

type Hour = Int where 1 <= it <= 3

table Spelling | text: Str {
  lower        | "patrol"
  capital      | "Patrol"
  other        | "bell"
}

fn events_in_status(edit evening: Session) -> List<Text> {
  reply(edit evening, Viewer.master(), "status")
    .filter_map(line => "{try line.strip_prefix("Coming at ")}")
}

test "an event can't be put in any group's past" {
  replay(["split scouts ann", "do scouts 30m climb"], """
    > event party+29m the roof falls
    refused: scouts has already reached 0:30, so an event can't come before that
    > event party+30m the roof falls
    Coming at 0:30: the roof falls
    Next to play is party, at 0:00.
    > do scouts 1m jump
    scouts is held at 0:30, with 1m of "jump" to go.
    Next to play is party, at 0:00.
    > do party 1000000d wait
    party is held at 0:30, with 999999d23h30m of "wait" to go.
    Every group has reached 0:30: the roof falls
    party may now resume or drop the last 999999d23h30m of "wait".
    scouts may now resume or drop the last 1m of "jump".
    Next to play is party, at 0:30.
    > event party+1000000d doomsday
    refused: the story can't run for more than a million days
    """)
}

test "an event can be set at a group's own minute, though nothing else takes no time" {
  replay(["split scouts ann", "do scouts 30m climb"], """
    > event party+0m the roof falls
    refused: scouts has already reached 0:30, so an event can't come before that
    > event scouts+0m the roof falls
    Coming at 0:30: the roof falls
    Next to play is party, at 0:00.
    > event scouts+0H dust
    Coming at 0:30: dust
    Next to play is party, at 0:00.
    > event scouts+0m 30m dust
    refused: write a time without spaces, as 1h30m, or else begin the name with another word
    > do party 0m blink
    refused: write a length of time as 10m, 1h30m or 2d
    > start ann 0m spark
    refused: write a length of time as 10m, 1h30m or 2d
    """)
}

test "an action is held at an event, which happens when the last group gets there" {
  replay(["split scouts ann"], """
    > event scouts+20m the keg explodes
    Coming at 0:20: the keg explodes
    Next to play is party, at 0:00.
    > do party 8h sleep
    party is held at 0:20, with 7h40m of "sleep" to go.
    Next to play is scouts, at 0:00.
    > resume party
    refused: party has to wait for the other groups to catch up
    > do party 1m peek
    refused: party has to resume or drop its held action first
    > status
    party is at 0:20, waiting for the others, with 7h40m of "sleep" to go
      bo
      cy
    scouts is at 0:00
      ann
    Coming at 0:20: the keg explodes
    Next to play is scouts, at 0:00.
    > do scouts 25m run
    scouts is held at 0:20, with 5m of "run" to go.
    Every group has reached 0:20: the keg explodes
    party may now resume or drop the last 7h40m of "sleep".
    scouts may now resume or drop the last 5m of "run".
    Next to play is party, at 0:20.
    > join party scouts
    refused: party has to resume or drop its held action first
    > drop party
    party drops the last 7h40m of "sleep".
    Next to play is party, at 0:20.
    > resume scouts
    scouts spends 5m on "run", and is at 0:25.
    Next to play is party, at 0:20.
    > resume scouts
    refused: scouts has no held action
    """)
}

test "a long action stops at each event in turn, and those that tie happen together" {
  replay(["event 2:00 dawn", "event 1:00 a bell", "event 1:00 a scream"], """
    > do party 3h march
    party is held at 1:00, with 2h of "march" to go.
    Every group has reached 1:00: a bell
    Every group has reached 1:00: a scream
    party may now resume or drop the last 2h of "march".
    Next to play is party, at 1:00.
    > resume party
    party is held at 2:00, with 1h of "march" to go.
    Every group has reached 2:00: dawn
    party may now resume or drop the last 1h of "march".
    Next to play is party, at 2:00.
    > event 2:00 a crow calls
    Coming at 2:00: a crow calls
    Every group has reached 2:00: a crow calls
    Next to play is party, at 2:00.
    """)
}

test "a time past the first day is shown with its days" {
  replay(["split scouts cy"], """
    GM> event 26:00 dawn
    Coming at 1d02:00: dawn
    Next to play is party, at 0:00.
    GM> start ann 1d ward
    ann's ward lasts until 1d00:00.
    Next to play is party, at 0:00.
    GM> do party 2d march
    party is held at 1d02:00, with 22h of "march" to go.
    ann's ward runs out at 1d00:00.
    Next to play is scouts, at 0:00.
    """)
}

test "a held action can run to the story's last minute, and nothing runs past it" {
  replay(["event 0:10 flood", "do party 1000000d wait"], """
    > resume party
    party spends 999999d23h50m on "wait", and is at 1000000d00:00.
    Next to play is party, at 1000000d00:00.
    > do party 1m wait
    refused: the story can't run for more than a million days
    > start ann 1m torch
    refused: the story can't run for more than a million days
    """)
}

test "a wait also ends if the event is called off, or the group that's behind is lost" {
  setup: [Str] = ["split scouts ann", "event 0:10 flood", "do party 15m swim"]
  replay(setup, """
    > cancel flood
    refused: only the game master can do that
    GM> cancel flood
    Called off for 0:10: flood
    party may now resume or drop the last 5m of "swim".
    Next to play is scouts, at 0:00.
    """)
  replay(setup, """
    GM> remove ann
    ann leaves the story.
    Every group has reached 0:10: flood
    party may now resume or drop the last 5m of "swim".
    Next to play is party, at 0:10.
    """)
}

test "cancel takes the soonest event of that name, and of those the one that was set first" {
  setup: [Str] = [
    "split scouts cy",
    "event 2:00 patrol",
    "event 1:00 Patrol",
    "event 1:00 patrol",
    "do party 3h march",
  ]
  replay(setup, """
    GM> cancel patrol
    Called off for 1:00: Patrol
    Next to play is scouts, at 0:00.
    GM> cancel patrol
    Called off for 1:00: patrol
    party may now resume or drop the last 2h of "march".
    Next to play is scouts, at 0:00.
    GM> resume party
    party is held at 2:00, with 1h of "march" to go.
    Next to play is scouts, at 0:00.
    """)
}

test "cancel calls off just the first event of that name and kind that status lists" (
  events: List<(Hour, Spelling, Bool)>,
) {
  var evening = new_session()
  for (hour, name, is_secret) in events {
    line = "{if is_secret { "secret " } else { "" }}event {hour}:00 {name.text}"
    expect evening.carry_out(Viewer.master(), line) is :changed(_)
  }

  (command, ending) = each(("cancel PATROL", "patrol"), ("secret cancel PATROL", "patrol [secret]"))
  var listed = events_in_status(edit evening)
  while listed.find_where(line => line.lower_ascii().ends_with(ending)) is some(first) {
    expect reply(edit evening, Viewer.master(), command)[0]
      == "Called off for {listed.remove(first)}"
    expect events_in_status(edit evening) == listed
  }

  expect reply(edit evening, Viewer.master(), command) == ["refused: no such event is coming"]
}
