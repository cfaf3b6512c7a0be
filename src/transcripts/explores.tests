// Actions that stop when an effect runs out.
import system { FakeDisk }
import ./helpers { replay }

with Fs, Disk, FileInfo, FileControl = FakeDisk.new()

test "an explore stops when a torch runs out, and so does each resume" {
  speaker = each("", "GM")
  replay(["split scouts cy", "start ann 1h torch"], """
    {speaker}> explore party 2h30m march
    party is held at 1:00, with 1h30m of "march" to go.
    ann's torch runs out at 1:00.
    party may now resume or drop the last 1h30m of "march".
    Next to play is scouts, at 0:00.
    > start ann 1h torch
    ann's torch lasts until 2:00.
    Next to play is scouts, at 0:00.
    > resume party
    party is held at 2:00, with 30m of "march" to go.
    ann's torch runs out at 2:00.
    party may now resume or drop the last 30m of "march".
    Next to play is scouts, at 0:00.
    > resume party
    party spends 30m on "march", and is at 2:30.
    Next to play is scouts, at 0:00.
    """)
}

test "effects that run out together make one stop, and none stops another group or a do" {
  setup: [Str] = [
    "split scouts cy",
    "start cy 5m candle",
    "start bo 20m ward",
    "start ann 20m torch",
    "start ann 25m light",
  ]
  replay(setup, """
    > explore party 30m search
    party is held at 0:20, with 10m of "search" to go.
    bo's ward runs out at 0:20.
    ann's torch runs out at 0:20.
    party may now resume or drop the last 10m of "search".
    Next to play is scouts, at 0:00.
    > status
    party is at 0:20, free to resume, with 10m of "search" to go
      ann: light (5m left)
      bo
    scouts is at 0:00
      cy: candle (5m left)
    Next to play is scouts, at 0:00.
    > explore party 5m listen
    refused: party has to resume or drop its held action first
    > drop party
    party drops the last 10m of "search".
    Next to play is scouts, at 0:00.
    > do party 1h rest
    party spends 1h on "rest", and is at 1:20.
    ann's light runs out at 0:25.
    Next to play is scouts, at 0:00.
    """)
}

test "an effect that runs out as an explore ends holds nothing" {
  replay(["split scouts cy", "start ann 30m torch"], """
    > explore party 30m search
    party spends 30m on "search", and is at 0:30.
    ann's torch runs out at 0:30.
    Next to play is scouts, at 0:00.
    > resume party
    refused: party has no held action
    > explore party 1h grope along
    party spends 1h on "grope along", and is at 1:30.
    Next to play is scouts, at 0:00.
    > explore party 1h 30m walk
    refused: write a time without spaces, as 1h30m, or else begin the name with another word
    > explore party 0m blink
    refused: write a length of time as 10m, 1h30m or 2d
    """)
}

test "an explore that would outlast the story is refused, though a torch would stop it" {
  replay(["do party 1m wait", "start ann 1h torch"], """
    > explore party 1000000d wander
    refused: the story can't run for more than a million days
    """)
}

test "an explore waits for an event, even at the minute that a torch runs out" {
  setup: [Str] = [
    "split scouts cy",
    "event 0:10 bell",
    "event 0:20 gong",
    "start ann 20m torch",
    "start bo 45m ward",
  ]
  replay(setup, """
    > explore party 1h search
    party is held at 0:10, with 50m of "search" to go.
    Next to play is scouts, at 0:00.
    > do scouts 10m run
    scouts spends 10m on "run", and is at 0:10.
    Every group has reached 0:10: bell
    party may now resume or drop the last 50m of "search".
    Next to play is party, at 0:10.
    > resume party
    party is held at 0:20, with 40m of "search" to go.
    ann's torch runs out at 0:20.
    Next to play is scouts, at 0:10.
    > resume party
    refused: party has to wait for the other groups to catch up
    > do scouts 10m run
    scouts spends 10m on "run", and is at 0:20.
    Every group has reached 0:20: gong
    party may now resume or drop the last 40m of "search".
    Next to play is party, at 0:20.
    > resume party
    party is held at 0:45, with 15m of "search" to go.
    bo's ward runs out at 0:45.
    party may now resume or drop the last 15m of "search".
    Next to play is scouts, at 0:20.
    """)
}

test "a resumed explore goes by what its group carries then" {
  setup: [Str] = [
    "split scouts cy",
    "start ann 10m candle",
    "start bo 20m torch",
    "start cy 40m lamp",
  ]
  replay(setup, """
    > explore party 1h search
    party is held at 0:10, with 50m of "search" to go.
    ann's candle runs out at 0:10.
    party may now resume or drop the last 50m of "search".
    Next to play is scouts, at 0:00.
    > split rear bo
    rear splits off at 0:10: bo.
    Next to play is scouts, at 0:00.
    > do scouts 10m run
    scouts spends 10m on "run", and is at 0:10.
    Next to play is party, at 0:10.
    > join scouts party
    scouts joins party at 0:10.
    Next to play is party, at 0:10.
    > resume party
    party is held at 0:40, with 20m of "search" to go.
    cy's lamp runs out at 0:40.
    party may now resume or drop the last 20m of "search".
    Next to play is rear, at 0:10.
    """)
}

test "a secret effect doesn't stop an explore, whoever gives the command" {
  setup: [Str] = ["secret start bo 5m poison", "start ann 20m torch"]
  replay(setup, """
    > explore party 1h search
    party is held at 0:20, with 40m of "search" to go.
    ann's torch runs out at 0:20.
    party may now resume or drop the last 40m of "search".
    Next to play is party, at 0:20.
    """)
  replay(setup, """
    GM> explore party 10m search
    party spends 10m on "search", and is at 0:10.
    bo's poison [secret] runs out at 0:05.
    Next to play is party, at 0:10.
    """)
}

test "minutes that are wound back from an explore are an explore, even after a drop" {
  setup: [Str] = ["split scouts cy", "start ann 20m torch", "explore party 1h search"]
  replay(setup + ["start ann 30m lamp", "resume party", "drop party", "interrupt 0:30 roar"], """
    > start bo 5m spark
    bo's spark lasts until 0:35.
    Next to play is scouts, at 0:00.
    GM> cancel roar
    Called off for 0:30: roar
    party may now resume or drop the last 20m of "search".
    Next to play is scouts, at 0:00.
    > resume party
    party is held at 0:35, with 15m of "search" to go.
    bo's spark runs out at 0:35.
    party may now resume or drop the last 15m of "search".
    Next to play is scouts, at 0:00.
    """)
}

test "minutes that are wound back from a do aren't an explore, even straight after one" {
  setup: [Str] = [
    "start ann 20m torch",
    "explore party 5m search",
    "do party 1h search",
    "interrupt 0:10 roar",
  ]
  replay(setup, """
    > resume party
    party spends 55m on "search", and is at 1:05.
    ann's torch runs out at 0:20.
    Next to play is party, at 1:05.
    """)
}
