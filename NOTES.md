# Notes

## Open questions
- **How far may a group run ahead?** SPEC.md holds a group only at a shared event, so with none scheduled it may run as far as it likes. An event can't then be put at a minute that this group has passed. It's refused, and the refusal names the earliest minute left.
- **Does a held action go on by itself once the event has happened?** Here it doesn't: the group chooses to resume it or drop it. Otherwise a night's sleep would run straight through the ambush.
- **May players notice that a secret timer exists?** A secret event holds groups as any other does, so they can tell that something comes at that minute, though not what. A secret effect leaves no trace in what they're sent.
- **Does it matter that a player who watches the machine can tell that something secret was done?** They can't tell what. The time on `private/` changes with each save, and the master's client shows in `ps`. On a nearly full disk, a change may be refused that would fit without the secrets. Hiding all that would take a daemon on a machine that players can't log in to, or saves of a fixed size and at fixed times.
- **Should there be a limit on one action's length?** There's none, so a player can take a group to the story's last minute, where it can never move again. The game master can `undo` that, but only in the same session.

## Rules that always hold
1. No group passes a shared event until every group has reached it.
2. The table is never stuck: the group that's told to play next is the furthest behind, and it can always move, until the story ends at a million days.
3. Groups reunite only at the same story minute.
4. A torch or a spell lasts exactly as long as it was given, however its carrier splits off, rejoins or hands it over.
5. Nothing that's sent to a player names a secret timer, or shows whether there's a secret effect.
6. Whatever the daemon has accepted is still there next week, even after a crash.
7. If `close` answers `ok`, the story on disk is exactly the one that the session ended with.

## Other rules
- A new campaign has one empty group, `party`, at 0:00.
- Playing next is advice: any group may act, and any player may act for any group. Of groups that tie, the oldest is named.
- An action takes at least a minute. One that meets an event is spent up to that minute, and only the rest is held.
- A group with a held action can't start another. If it splits, the action stays with those who remain.
- An effect that runs out doesn't stop an action. Each timer that runs out is announced once: effects first, soonest first, and then events.
- An event may be set at the leading group's own minute. If every group is there, it happens at once.
- A split has to leave someone behind. A removed character's effects go with them, and a group ends with its last member, unless it's the only group.
- Names ignore case, and those of groups and characters are single words, shown in lower case, with ß as ss. Of timers that share a name, a command takes the oldest.
- The game master can't start a public timer whose first word is "secret", since that's probably a slip. Nobody can start one with "[secret]" in its name, since the game master would take it for a secret one.
- A change that can't be saved is refused. If the daemon stops before another save works, that change may still be there afterward, as may one that was never answered.
- A damaged story file stops the daemon from starting, and is left as it is. So does another daemon on the same folder, or a story file that's a link.
- A running daemon stays with its folder if that's moved, and refuses every change if it's deleted. It never reads the story again, so stop it before restoring a backup.
- A line may have 1,024 bytes, counting its ending. So a command may have 1,023, or 1,022 before a CR LF, and a longer one is refused. A line with no ending is ignored.
- A line with control characters is refused, except that a tab, a form feed or a CR counts as a space.
- There may be 1,000 public timers, and 64 terminals on each socket. A terminal that leaves 4 MB unread is cut off. A story ends at a million days.
