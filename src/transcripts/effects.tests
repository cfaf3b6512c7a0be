// Torches and spells.
import system { FakeDisk }
import ./helpers { replay }

with Fs, Disk, FileInfo, FileControl = FakeDisk.new()

test "an effect runs on its carrier's clock, and keeps its time through a split and a reunion" {
  replay(["start ann 1h torch", "start bo 1h torch", "do party 15m walk", "split scouts ann"], """
    > do scouts 20m sneak
    scouts spends 20m on "sneak", and is at 0:35.
    Next to play is party, at 0:15.
    > status
    party is at 0:15
      bo: torch (45m left)
      cy
    scouts is at 0:35
      ann: torch (25m left)
    Next to play is party, at 0:15.
    > give ann cy torch
    refused: ann and cy are in different groups
    > do party 20m wait
    party spends 20m on "wait", and is at 0:35.
    Next to play is party, at 0:35.
    > join scouts party
    scouts joins party at 0:35.
    Next to play is party, at 0:35.
    > give ann cy torch
    ann's torch passes to cy.
    Next to play is party, at 0:35.
    > status
    party is at 0:35
      ann
      bo: torch (25m left)
      cy: torch (25m left)
    Next to play is party, at 0:35.
    """)
}

test "effects run out in order, at their exact minutes, and not in time that's held" {
  replay(["event 0:30 a gong", "start ann 30m torch", "start bo 31m light"], """
    > start cy 10m mage armor
    cy's mage armor lasts until 0:10.
    Next to play is party, at 0:00.
    > do party 1h search
    party is held at 0:30, with 30m of "search" to go.
    cy's mage armor runs out at 0:10.
    ann's torch runs out at 0:30.
    Every group has reached 0:30: a gong
    party may now resume or drop the last 30m of "search".
    Next to play is party, at 0:30.
    > stop ann torch
    refused: ann carries nothing by that name
    > stop bo light
    bo's light ends early.
    Next to play is party, at 0:30.
    """)
}

test "a command takes the oldest effect or the soonest event, and never one that's secret" {
  setup: [Str] = [
    "secret start ann 5m torch",
    "start ann 2h torch",
    "start ann 1h Torch",
    "start ann 3h torch",
    "secret event 0:10 bell",
    "event 0:30 bell",
    "event 0:20 bell",
  ]
  replay(setup, """
    > stop ann TORCH
    ann's torch ends early.
    Next to play is party, at 0:00.
    > give ann bo torch
    ann's Torch passes to bo.
    Next to play is party, at 0:00.
    GM> cancel bell
    Called off for 0:20: bell
    Next to play is party, at 0:00.
    GM> status
    party is at 0:00
      ann: torch [secret] (5m left), torch (3h left)
      bo: Torch (1h left)
      cy
    Coming at 0:10: bell [secret]
    Coming at 0:30: bell
    Next to play is party, at 0:00.
    """)
}
