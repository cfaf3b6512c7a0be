# Split Party Timekeeper

A Linux daemon that keeps story time for a tabletop party that has split up. Each group has its own clock. The daemon runs out torches and spells, holds an action that would pass a shared event, and says which group should play next.

## Running it
Build it with `stet build -o timekeeper`. The game master starts the daemon, which makes the campaign's folder if it's new, and prints `ready`:

    ./timekeeper serve crypt

Then, from other terminals:

    $ ./timekeeper master crypt add party ann bo cy
    party gains ann, bo, cy.
    Next to play is party, at 0:00.
    $ ./timekeeper play crypt start ann 15m torch
    ann's torch lasts until 0:15.
    Next to play is party, at 0:00.
    $ ./timekeeper play crypt split scouts ann
    scouts splits off at 0:00: ann.
    Next to play is party, at 0:00.
    $ ./timekeeper master crypt secret start bo 10m poison
    bo's poison [secret] lasts until 0:10.
    Next to play is party, at 0:00.
    $ ./timekeeper play crypt event scouts+20m the keg explodes
    Coming at 0:20: the keg explodes
    Next to play is party, at 0:00.
    $ ./timekeeper play crypt do party 1h rest
    party is held at 0:20, with 40m of "rest" to go.
    Next to play is scouts, at 0:00.
    $ ./timekeeper play crypt do scouts 20m run back
    scouts spends 20m on "run back", and is at 0:20.
    ann's torch runs out at 0:15.
    Every group has reached 0:20: the keg explodes
    party may now resume or drop the last 40m of "rest".
    Next to play is party, at 0:20.
    $ ./timekeeper play crypt join scouts party
    scouts joins party at 0:20.
    Next to play is party, at 0:20.
    $ ./timekeeper master crypt close

Next week, `serve crypt` goes on from there. SIGTERM, SIGHUP and Ctrl-C end a session as `close` does.

With no command, `play` and `master` stay connected: type a command on each line, and see what the others do, marked with `*`. They exit with 1 if a command was refused, and with 3 if the daemon couldn't be reached or went away.

| Anyone | |
|-|-|
| `status`, `next`, `help` | Show the clocks and timers, the group to play next, or the commands |
| `do GROUP TIME ACTION` | Spend time. A TIME is written as `10m`, `1h30m` or `2d` |
| `resume GROUP`, `drop GROUP` | Finish or give up an action that an event held |
| `split NEW-GROUP CHARACTER...` | Leave the others |
| `join GROUP OTHER-GROUP` | Reunite, under the second name |
| `start CHARACTER TIME EFFECT` | Light a torch or cast a spell |
| `stop CHARACTER EFFECT`, `give GIVER RECEIVER EFFECT` | End one early, or hand it to someone in the same group |
| `event WHEN EVENT` | Set a shared event, at `1:30`, `2d01:30` or `GROUP+TIME` |

| The game master | |
|-|-|
| `add GROUP CHARACTER...`, `remove CHARACTER` | Bring characters in, or take one out |
| `cancel EVENT` | Call off a shared event |
| `secret` before `start`, `stop`, `give`, `event` or `cancel` | The same, for a secret timer |
| `dismiss` | Clear the secret timers that have run out, which `status` lists until then |
| `undo` | Take back the latest change, up to 100 in this session |
| `close` | Save, and end the session |

## Who can connect
Anyone who can enter the campaign's folder can use `players.sock`. A new folder is open to its owner and its group, so `chgrp` it to a group that the players are in. The master's socket and the saved story are in `private/`, for the daemon's own user alone. **Players who share the game master's Unix account can read the secrets,** so give them another.

The sockets speak plain lines. Each reply ends with `ok` or `refused: REASON`, and news begins with `* `.

## What's proved
These are about the story's rules, in src/story.stet. Reading a command, passing it to those rules and announcing what happened are only tested, in part against a minute-by-minute model. `undo` puts back an earlier story whole.
- No group is ever past an event that's still to come. Unless it's called off, an event stays until every group is at its minute, and no longer.
- An action is held only at an event, loses none of its minutes, and moves no other group.
- The group that's named to play next is the furthest behind, and is short of every event.
- Two groups can reunite exactly when they're at the same minute and the one that joins has no held action.
- An effect starts with the time that it was given, and runs out exactly when its carrier's clock reaches its end, unless it's stopped or its carrier is removed. Splitting, reuniting and handing over leave every effect's remaining time as it was.

Two more are about the rest of the program:
- A secret timer's name is never handed out for a player, and news of such a timer has no line for one. The compiler keeps the name private to src/label.stet, and lets only the daemon's loop say who the master is. That each terminal is sent its own wording is only tested, by comparing all that players get in sessions whose secrets differ.
- A change takes effect only after its save has succeeded. That the file reads back, and outlasts a kill or a power cut, is only tested.

The sockets, permissions, lock and signals are only tested. Another user's connection is tested with simulated credentials. The saved story is checked against the rules each time it's loaded.
