# Split Party Timekeeper

When a tabletop party splits up, it's easy to lose track of whose torch is burning and who hears the explosion. This Linux daemon keeps the story's time for you. It gives each group its own clock, runs out torches and spells, holds an action that would pass a shared event, and says which group should play next. The players and the game master send it commands from their own terminals, and only the game master sees the secret timers.

Its three main promises are proved of its rules, and the code around those is tested. See [What's proved, and what's only tested](#whats-proved-and-whats-only-tested).

## Running an evening
Build the program with `stet build -o timekeeper`. The game master starts the daemon in a terminal of its own, and names the campaign's folder, which is made if it's new:

    $ ./timekeeper serve crypt
    ready

From other terminals, the game master sends commands with `master`, and the players send theirs with `play`. Here ann lights a torch and goes scouting, while bo is secretly poisoned:

    $ ./timekeeper master crypt add party ann bo cy
    party gains ann, bo, cy.
    Next to play is party, at 0:00.
    $ ./timekeeper play crypt start ann 15m torch
    ann's torch lasts until 0:15.
    Next to play is party, at 0:00.
    $ ./timekeeper play crypt split scouts ann
    scouts splits off at 0:00: ann.
    Next to play is party, at 0:00.
    $ echo "secret start bo 10m poison" | ./timekeeper master crypt
    bo's poison [secret] lasts until 0:10.
    Next to play is party, at 0:00.

Ann lights a fuse, and everyone will hear the explosion. The others try to rest for an hour, but they're held at that event until she has reached it too:

    $ ./timekeeper play crypt event scouts+20m the keg explodes
    Coming at 0:20: the keg explodes
    Next to play is party, at 0:00.
    $ ./timekeeper play crypt do party 1h rest
    party is held at 0:20, with 40m of "rest" to go.
    Next to play is scouts, at 0:00.
    $ ./timekeeper play crypt do scouts 20m run back
    scouts spends 20m on "run back", and is at 0:20.
    ann's torch runs out at 0:15.
    Every group has reached 0:20: the keg explodes
    party may now resume or drop the last 40m of "rest".
    Next to play is party, at 0:20.
    $ ./timekeeper play crypt join scouts party
    scouts joins party at 0:20.
    Next to play is party, at 0:20.
    $ ./timekeeper master crypt close

A held action never goes on by itself. It waits for `resume` or `drop`.

Each change is saved as it's made, and `close` ends the session. Next week, `serve crypt` goes on from there.

At the table, it's easier to stay connected. Run `./timekeeper play crypt` or `./timekeeper master crypt` with no command, and then type one on each line. You also see what the others do, marked with `*`.

### Letting the players in
Anyone who can enter the campaign's folder can use `players.sock`. A new folder is open to its owner and its group, so `chgrp` it to a group that the players are in, and `chmod g+rx` it if your umask is 077. The master's socket and the saved story are in `private/`, for the daemon's own user alone. **Players who share the game master's Unix account can read the secrets,** so give them another.

## Commands
| Anyone | |
|-|-|
| `status`, `next`, `help` | Show the clocks and timers, the group to play next, or the commands |
| `do GROUP TIME ACTION` | Spend time. A TIME is written as `10m`, `1h30m` or `2d` |
| `explore GROUP TIME ACTION` | The same, but stop when a torch or a spell runs out |
| `resume GROUP`, `drop GROUP` | Go on with an action that was held, or give it up |
| `split NEW-GROUP CHARACTER...` | Leave the others |
| `join GROUP OTHER-GROUP` | Reunite, under the second name |
| `start CHARACTER TIME EFFECT` | Light a torch or cast a spell |
| `stop CHARACTER EFFECT`, `give GIVER RECEIVER EFFECT` | End one early, or hand it to someone in the same group |
| `event WHEN EVENT` | Set a shared event, at `1:30`, `2d01:30` or `GROUP+TIME`. `GROUP+0m` is that group's own minute |

| The game master | |
|-|-|
| `add GROUP CHARACTER...`, `remove CHARACTER` | Bring characters in, or take one out |
| `interrupt WHEN EVENT` | Set a shared event, first winding each group that's past WHEN back to it |
| `cancel EVENT` | Call off the soonest public event of that name. Of those at one minute, it takes the one that was set first |
| `secret` before `start`, `stop`, `give`, `event`, `interrupt` or `cancel` | The same, for a secret timer |
| `dismiss` | Clear the secret timers that have run out, which `status` lists until then |
| `undo` | Take back the latest change, up to 100 in this session. Those that players didn't hear of don't count toward the 100 |
| `close` | Save, and end the session |

## Keeping a timer secret
To keep a timer secret, the game master begins the command with `secret`. A secret event still holds groups, so players may notice that something is coming at that minute. They're sent no sign of a secret effect.

Every user of the machine can read a running program's command line, so a `secret` command is refused there. Type it into a connected `master`, or pipe it in from the shell's own `echo`. A player who watches the machine itself, by `ps` or the time on `private/`, may still gather that something secret was done, though not its name.

The game master's public `start`, `event` or `interrupt` is refused as a slip if the first or last word of its name is "secret", ignoring case and any ASCII punctuation at either end of the word, as in `event 9:00 secret: ambush` or `start bo 10m poison (secret)`. **Other slips aren't caught:** every player hears `event 9:00 a secret ambush` or `event 9:00 secert ambush`. The rule doesn't apply to a player's command, and a timer that has such a name can still be stopped, given or called off.

## Stopping when a torch goes out
`do` walks on in the dark. `explore` is just like it, but is also held at the first minute at which an effect that's carried in that group runs out. To try it, start a new campaign:

    $ ./timekeeper serve caves
    ready

Then give these commands in another terminal:

    $ ./timekeeper master caves add party ann bo
    party gains ann, bo.
    Next to play is party, at 0:00.
    $ ./timekeeper play caves start ann 1h torch
    ann's torch lasts until 1:00.
    Next to play is party, at 0:00.
    $ ./timekeeper play caves explore party 2h30m march
    party is held at 1:00, with 1h30m of "march" to go.
    ann's torch runs out at 1:00.
    party may now resume or drop the last 1h30m of "march".
    Next to play is party, at 1:00.
    $ ./timekeeper master caves close

The group can light another and `resume` at once, unless an event is waiting at that minute. The rest of an explore is still an explore, also after an interrupt or a restart. So each `resume` stops again in the same way, going by what the group carries then. An effect that runs out just as the action ends holds nothing.

**A secret effect never stops an explore,** whoever gives the command, since players would see that it was there. It runs out on the way, and the game master is told as usual. To stop a group where one ends, the game master can set a secret event at that minute, or use `secret interrupt` afterward.

## Interrupting an action
`event` refuses a minute that any group has passed, but the game master's `interrupt` winds those groups back to it. To try it, start a new campaign:

    $ ./timekeeper serve mine
    ready

In another terminal, party searches until 0:30, and only then do the scouts blow up a keg at 0:05:

    $ ./timekeeper master mine add party ann bo cy
    party gains ann, bo, cy.
    Next to play is party, at 0:00.
    $ ./timekeeper play mine split scouts cy
    scouts splits off at 0:00: cy.
    Next to play is party, at 0:00.
    $ ./timekeeper play mine start ann 15m torch
    ann's torch lasts until 0:15.
    Next to play is party, at 0:00.
    $ ./timekeeper play mine do party 30m search
    party spends 30m on "search", and is at 0:30.
    ann's torch runs out at 0:15.
    Next to play is scouts, at 0:00.
    $ ./timekeeper play mine do scouts 5m light the fuse
    scouts spends 5m on "light the fuse", and is at 0:05.
    Next to play is scouts, at 0:05.
    $ ./timekeeper master mine interrupt scouts+0m the keg explodes
    Coming at 0:05: the keg explodes
    party is wound back to 0:05, with 25m of "search" to go.
    ann's torch is back, and lasts until 0:15.
    Every group has reached 0:05: the keg explodes
    party may now resume or drop the last 25m of "search".
    Next to play is party, at 0:05.
    $ ./timekeeper master mine close

The minutes that a group loses are held, along with any that it held already. Those that it dropped stay dropped. Its characters carry just what they carried at that minute of the action, so every `start`, `stop` and `give` in that group since the action is taken back. Players hear the winding back even if the event is secret. One `undo` takes back the whole interrupt.

There are limits to how far back it goes:
- Only a group's latest `do`, `explore` or `resume` can be wound back, at most to the minute at which it began. It can be wound back more than once. The group's next action puts it out of reach, even if that spends no minute.
- An action is *settled*, and can't be wound back, once its group gains or loses a member, or once any event happens, even a secret one or one that the action itself reached. Undoing the change that settled it unsettles it.
- A group that has just split off has nothing to wind back.
- What could be wound back before a `close` or a crash still can be afterward. But a campaign that was saved before there was an `interrupt` opens with its actions settled.

If any group can't get back to WHEN, the whole command is refused, and the refusal names the earliest minute that would do. It's also refused if it would leave more than 1,000 public timers running.

## Limits and rare cases
Up to 1,000 public timers may run at once, and a story ends at a million days.

### Ending a session
If the story can't be saved, `close` is refused and every terminal stays connected, so you can read `status`, or put the disk right and close again. SIGTERM, SIGHUP and Ctrl-C end the session whether or not it can be saved, and the daemon exits with 1 if it can't.

### Times
Write a TIME without spaces. If the word straight after a TIME or a `GROUP+TIME` is a TIME too, as in `start ann 1h 30m torch`, the command is refused: write `1h30m`, or else begin the name with another word. `1h 30 min` isn't caught, and is an hour with a name that begins "30 min". Any name may follow a clock time such as `2:00`.

### The command line
`play` and `master` exit with 1 if a command was refused, with 2 for a wrong command line, and with 3 if the daemon couldn't be reached or went away. They carry out a last line of input even if it has no ending, so a file that's cut short has its last piece done.

Every word after a command's first is sent as typed, even if it begins with a dash, so `-h`, `--help` and `--` work only before the command.

A relative path to the folder may have 85 bytes, not counting a `./` at its start, since a socket's path is limited. An absolute one may be longer. A folder's path can't begin with `@`. All three commands refuse it with exit 2, so write `./@z` for `@z`.

### Names beyond ASCII
`add` and `split` refuse a new name that has an invisible character, meaning any that Unicode calls default-ignorable, such as a zero-width space. That includes the joiners and variation selectors in some emoji and scripts. A name may still look blank, like another, or like two, as with a no-break space or a Cyrillic letter. A name that's already in the campaign can still be used, and the rule doesn't apply to actions or timers.

They also refuse a new name if they'd refuse it in the form in which it's shown. A Greek question mark (U+037E) is shown as `;` and a varia (U+1FEF) as a backtick, so a new name can't have either. Where a saved campaign has such a name, any command that fits on a line takes it as shown, and as it was first typed. A few characters take more bytes as they're shown, and the `add` or `split` has to fit in 1,023 bytes that way too.

### Writing another client
The sockets speak plain lines. Each reply ends with `ok` or `refused: REASON`, and news begins with `* `.

## What's proved, and what's only tested
SPEC.md makes three promises.

| Promise | Is it proved? | Where the proof stops |
|-|-|-|
| No group passes a shared event until every group has reached it. | Yes, for every story. | The game master can call an event off, or undo one that has happened. |
| Groups can reunite only at the same story minute, and carried effects keep their exact remaining time. | Yes, for every story. | That the times are read and shown correctly is only tested. |
| Replies to players never name a secret timer. | Yes, for the reply to any one command. | It leaves out a reply whose save fails. It's only tested that `secret` makes a timer secret, that each terminal gets its own lines, and that a whole session gives nothing away. |

The proofs cover the rules for changing the story, what's kept from players, and when a change is saved. These are only tested:
- Reading a command and passing it to the right rule. That includes that `secret` makes a timer secret, which slips and names are refused, which names count as the same, and which effect is the oldest.
- That the words are right, in a reply, in the news or in `status`. The story and its news are tested against a minute-by-minute model.
- The daemon's loop, which decides who is the game master and sends each terminal its own lines. Another user's connection is tested with simulated credentials.
- The command line, the sockets, permissions, lock, signals and limits.

A command that the rules below allow is still refused if it can't be saved, or would leave more than 1,000 public timers running. And `undo` can take back any change, even an event that has happened.

### The story
These hold for every story (src/story.stet and src/story/).
- No group is ever past an event that's still to come. An event stays until every group is at its minute, and no longer, unless it's called off. `cancel` takes the soonest event of that name and kind, public or secret, and no other. Of those at one minute, it takes the first in the story's list. That events are kept in the order that they were set, and that `status` lists that one first, are only tested.
- Apart from an interrupt, only beginning or resuming an action moves a clock, and only that group's.
- No action loses any of its minutes. What isn't spent stays held until it's resumed or dropped, or its group's last member is removed.
- A `do` is held only at an event. An `explore` is held only at an event, or where a public effect that its group carries runs out, and it goes past no such minute. A `resume` follows the same rule as the action that it goes on with.
- The group that's named to play next is the furthest behind, and it can move: it can resume its held action, or else start any that ends within the million days.
- A held action can always be dropped. It can be resumed exactly when no event is waiting at its group's minute.
- Two groups can reunite exactly when they're at the same minute and the one that joins has no held action. A split succeeds exactly when the name is free, the leavers are in one group and someone stays. Each moves just those characters, into the group that was named.
- An effect starts with the time that it was given, and runs out exactly when its carrier's clock reaches its end. Splitting, reuniting and handing over leave every effect's remaining time as it was.
- `stop` and `give` touch only the carrier's oldest effect of that name, and `give` changes only who carries it. `remove` takes only that character's effects.

### Interrupts
These are in src/story.stet, src/story/ and src/proofs/winding.stet.
- Winding back succeeds exactly when each group that's past WHEN has an unsettled action that began by then. A refusal names the earliest minute that would do.
- Each group that was past WHEN is then at WHEN. It holds the minutes that it lost, and any that it held already. They're an explore exactly if the action was.
- Its characters carry exactly the effects that they began the action with and that last beyond WHEN. The other groups, their effects and the events are as they were.
- So the group has the same clock, held action and effects as if the event had been waiting when its action began. This comparison is proved only for an action's first winding back, with nothing dropped, and an event that would really have waited. The two points above cover every case.
- Once an event has happened, no interrupt takes a group back before it.
- An action is unsettled once it's begun or resumed, unless that makes an event happen. It's settled once its group gains or loses a member. That nothing else but an event settles it is only tested.

### The news
These are in src/play.stet and src/words.stet.
- Each timer that runs out is in that change's news exactly once, and no other timer is said to have run out.
- An interrupt's news lists just the effects that characters have lost and regained.
- Each piece of news gets one line for anyone who may see it.
- Each secret timer that runs out leaves one reminder, which stays until `dismiss`, or until an interrupt brings that effect back.

The rest of the news, such as who may now resume, is only tested. So is its order.

### Secrets
Two stories *look alike* if they differ only in their secret timers and reminders, and have secret events at the same minutes (src/secrecy.stet). The minute of a secret event isn't hidden: it holds groups, and players can see that. The proofs are in src/proofs/secrets/.
- Whatever line a player sends, two stories that look alike give the same reply, and then still look alike. So no reply, `status` or refusal depends on a secret timer's name, or on whether there's a secret effect. Nor does where an explore stops. This leaves out a reply whose save fails, and how long a reply takes.
- A player can't give the game master's commands, or a command about a secret timer.
- The same interrupt, secret or not, brings players the same news in two stories that look alike, and they then still look alike.
- When the game master starts, stops or hands over a secret effect, players hear nothing, and the story looks as it did.
- No news of a secret timer has a line for a player, even when it's taken back.

Each of those is about one command. That a whole session gives nothing away, with `secret event`, `secret cancel` and `undo` among its commands, is only tested. Those tests compare all that players get when the secrets have other names, or when there are no secret effects. The compiler also keeps a timer's name private to src/label.stet, and lets only the daemon's loop say who the game master is.

### Saving
These are in src/session.stet and src/save.stet.
- A change, an undo or `close` is accepted only once the story as it then stands has been saved.
- A refused command leaves the session's story and its undo history as they were, even if it was the save that failed. In that case the file may have the change until a later save works.
- An undo puts back the whole story from before the latest change. Secret changes don't use up the limit on how far back it goes. That the limit is 100, and that the `undo` command makes an undo, are only tested.
- The JSON that's saved reads back as an equal story. That it keeps the order of the groups is only tested.
- If the system reports an error in reading the story file, the daemon doesn't start a new campaign in its place.

The rest of opening a campaign is only tested: that it goes on from the story in its file, that a damaged file stops the daemon and is left as it is, and that an earlier version's file still opens. So is that the file outlasts a kill or a power cut, that no command is taken after an accepted `close`, and that no other terminal hears of a refusal.

The saved story is checked against the rules each time it's loaded. The compiler checks that a running daemon saves only through a folder that it holds open.

## Working on the code
A command goes through the modules of src/ in this order. `daemon` takes its line from a socket and hands it to `session`. That has `commands` read it, `play` apply it to the `story`, and `save` write the result. Then `words` says what happened, for each terminal. The head of src/story.stet has a map of the story's rules.

Claims are written beside the code that they're about, and the longer proofs are in src/proofs/. A module's own tests are beside it, and the others are in these places:

| Tests | What they do |
|-|-|
| src/transcripts/ | They give commands to a session, and compare the replies word for word. |
| src/scenes/ | They run the whole program on a simulated machine, with crashes and races. |
| src/model.tests | They compare drawn sessions with a slow model. |
| src/earlier_campaigns.tests | They open the files that earlier versions saved. |
| test/ | They run the built program, with the largest inputs and with this page's examples. |

To check a change, run `stet prove --thorough`, and then `stet test --thorough --scripts`.
