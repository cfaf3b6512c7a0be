// Winding groups back to an event that they had passed.
import system { FakeDisk }
import ./helpers { replay }

with Fs, Disk, FileInfo, FileControl = FakeDisk.new()

test "an interrupt winds a group back, and its torch burns again" {
  setup: [Str] = [
    "split scouts cy",
    "start ann 15m torch",
    "do party 30m search",
    "do scouts 5m light the fuse",
  ]
  replay(setup, """
    GM> event scouts+0m the keg explodes
    refused: party has already reached 0:30, so an event can't come before that
    > interrupt scouts+0m the keg explodes
    refused: only the game master can do that
    GM> interrupt scouts+0m the keg explodes
    Coming at 0:05: the keg explodes
    party is wound back to 0:05, with 25m of "search" to go.
    ann's torch is back, and lasts until 0:15.
    Every group has reached 0:05: the keg explodes
    party may now resume or drop the last 25m of "search".
    Next to play is party, at 0:05.
    GM> resume party
    party spends 25m on "search", and is at 0:30.
    ann's torch runs out at 0:15.
    Next to play is scouts, at 0:05.
    """)
}

test "an interrupt takes back what was done with effects since, and one undo takes it all back" {
  setup: [Str] = [
    "split scouts cy",
    "start ann 10m candle",
    "start ann 1h torch",
    "start bo 2h ward",
    "do party 30m search",
    "give ann bo torch",
    "stop bo ward",
    "start bo 1h light",
  ]
  status = """
    GM> status
    party is at 0:30
      ann
      bo: torch (30m left), light (1h left)
    scouts is at 0:00
      cy
    Next to play is scouts, at 0:00.
    """
  replay(setup, """
    {status}
    GM> interrupt 0:10 cave-in
    Coming at 0:10: cave-in
    party is wound back to 0:10, with 20m of "search" to go.
    bo's torch is taken back.
    bo's light is taken back.
    ann's torch is back, and lasts until 1:00.
    bo's ward is back, and lasts until 2:00.
    Next to play is scouts, at 0:00.
    GM> status
    party is at 0:10, waiting for the others, with 20m of "search" to go
      ann: torch (50m left)
      bo: ward (1h50m left)
    scouts is at 0:00
      cy
    Coming at 0:10: cave-in
    Next to play is scouts, at 0:00.
    GM> undo
    Taken back: Coming at 0:10: cave-in
    Taken back: party is wound back to 0:10, with 20m of "search" to go.
    Taken back: bo's torch is taken back.
    Taken back: bo's light is taken back.
    Taken back: ann's torch is back, and lasts until 1:00.
    Taken back: bo's ward is back, and lasts until 2:00.
    Next to play is scouts, at 0:00.
    {status}
    """)
}

test "an effect that's back is as old as it ever was, even beside another group's" {
  setup: [Str] = [
    "split scouts cy",
    "start ann 20m torch",
    "start cy 1h torch",
    "do party 30m search",
    "interrupt 0:10 roar",
    "do scouts 10m run",
    "join scouts party",
    "give cy ann torch",
    "stop ann torch",
  ]
  replay(setup, """
    GM> status
    party is at 0:10, free to resume, with 20m of "search" to go
      ann: torch (50m left)
      bo
      cy
    Next to play is party, at 0:10.
    """)
}

test "an effect that only looks the same is another one, and one that was handed back isn't" {
  setup: [Str] = [
    "split scouts cy",
    "start ann 1h torch",
    "start bo 1h lamp",
    "do party 30m search",
    "stop ann torch",
    "start ann 30m torch",
    "give bo ann lamp",
    "give ann bo lamp",
  ]
  replay(setup, """
    GM> interrupt 0:10 roar
    Coming at 0:10: roar
    party is wound back to 0:10, with 20m of "search" to go.
    ann's torch is taken back.
    ann's torch is back, and lasts until 1:00.
    Next to play is scouts, at 0:00.
    """)
}

test "an action can be wound back twice, and minutes that were dropped stay dropped" {
  replay(["split scouts cy", "event 0:20 bell", "do party 1h rest"], """
    GM> interrupt 0:15 scream
    Coming at 0:15: scream
    party is wound back to 0:15, with 45m of "rest" to go.
    Next to play is scouts, at 0:00.
    GM> drop party
    party drops the last 45m of "rest".
    Next to play is scouts, at 0:00.
    GM> interrupt 0:00 tremor
    Coming at 0:00: tremor
    party is wound back to 0:00, with 15m of "rest" to go.
    Every group has reached 0:00: tremor
    party may now resume or drop the last 15m of "rest".
    Next to play is party, at 0:00.
    GM> resume party
    party spends 15m on "rest", and is at 0:15.
    Next to play is scouts, at 0:00.
    GM> status
    party is at 0:15
      ann
      bo
    scouts is at 0:00
      cy
    Coming at 0:15: scream
    Coming at 0:20: bell
    Next to play is scouts, at 0:00.
    """)
}

test "only the latest action can be wound back, and not once its group has split" {
  setup: [Str] = [
    "split scouts cy",
    "do party 10m walk",
    "do party 20m search",
    "do scouts 25m climb",
  ]
  replay(setup, """
    GM> interrupt 0:09 roar
    refused: a group can't be wound back that far, so an interrupt can't come before 0:10
    GM> split rear bo
    rear splits off at 0:30: bo.
    Next to play is scouts, at 0:25.
    GM> interrupt 0:10 roar
    refused: a group can't be wound back that far, so an interrupt can't come before 0:30
    GM> undo
    Taken back: rear splits off at 0:30: bo.
    Next to play is scouts, at 0:25.
    GM> interrupt 0:10 roar
    Coming at 0:10: roar
    party is wound back to 0:10, with 20m of "search" to go.
    scouts is wound back to 0:10, with 15m of "climb" to go.
    Every group has reached 0:10: roar
    party may now resume or drop the last 20m of "search".
    scouts may now resume or drop the last 15m of "climb".
    Next to play is party, at 0:10.
    """)
}

test "a change in one group's members leaves another's action unsettled" {
  change = each("split guard bo", "add party ed", "remove bo", "remove di", "join rear party")
  setup: [Str] = [
    "add party di",
    "split scouts cy",
    "do party 5m walk",
    "split rear di",
    "do scouts 25m climb",
    change,
  ]
  replay(setup, """
    GM> interrupt 0:10 roar
    Coming at 0:10: roar
    scouts is wound back to 0:10, with 15m of "climb" to go.
    Next to play is party, at 0:05.
    """)
}

test "an interrupt can't go back before an event that has happened" {
  replay(["split scouts cy", "event 0:20 bell", "do party 1h rest", "do scouts 20m run"], """
    GM> interrupt 0:19 scream
    refused: a group can't be wound back that far, so an interrupt can't come before 0:20
    GM> resume party
    party spends 40m on "rest", and is at 1:00.
    Next to play is scouts, at 0:20.
    GM> interrupt scouts+0m scream
    Coming at 0:20: scream
    party is wound back to 0:20, with 40m of "rest" to go.
    Every group has reached 0:20: scream
    party may now resume or drop the last 40m of "rest".
    Next to play is party, at 0:20.
    GM> event party+0m echo
    Coming at 0:20: echo
    Every group has reached 0:20: echo
    Next to play is party, at 0:20.
    GM> interrupt party+1h dawn
    Coming at 1:20: dawn
    Next to play is party, at 0:20.
    GM> interrupt party+1h 30m dawn
    refused: write a time without spaces, as 1h30m, or else begin the name with another word
    GM> do party 0m blink
    refused: write a length of time as 10m, 1h30m or 2d
    GM> start ann 0m spark
    refused: write a length of time as 10m, 1h30m or 2d
    """)
}
