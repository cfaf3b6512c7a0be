# Notes

## Open questions
None.

## Settled questions
- A held action waits for `resume` or `drop`.
- Players may notice that a secret event holds them. They still learn nothing of a secret effect from what they're sent.
- A group may run ahead as far as it likes, and an action's length has no limit of its own.
- What a player can gather by watching the machine itself, short of a secret's name, is accepted.
- `close` stays refused if the folder was deleted, even if it's made again. The game master has to copy out `status`, and end the daemon with a signal.
- Rule 8 has one accepted exception. If a disk fails after a change's file is in place, and the daemon dies before any later save works, that refused change may be there next week.
- An interrupt that would leave more than 1,000 public timers running is refused whole.
- A secret effect never stops an `explore`, whoever gives the command, since players would see that it was there. To stop a group at its end, the game master can set a secret event at that minute, or `secret interrupt` afterward.
- `start ann 1h 30 min torch` lasts an hour, and is called "30 min torch".
- A public timer can be made to look secret, with an invisible character inside "[secret]".
- A name may look blank, like another, or like two, as with a no-break space or a Cyrillic letter.
- A group's second action puts its first out of an interrupt's reach, even if the second spends no minute.
- An interrupt takes back a secret effect that was started since the action, and leaves no reminder of it.
- A relative path to the folder may have only 85 bytes.
- `play` and `master` carry out a last line of input that has no ending.

## Rules that always hold
1. No group passes a shared event until every group has reached it.
2. The table is never stuck: the group that's told to play next is the furthest behind, and it can always move, until the story ends at a million days.
3. Groups reunite only at the same story minute.
4. A torch or a spell lasts exactly as long as it was given, however its carrier splits off, rejoins or hands it over.
5. Nothing that's sent to a player names a secret timer, or shows whether there's a secret effect.
6. Whatever the daemon has accepted is still there next week, even after a crash.
7. If `close` answers `ok`, the story on disk is exactly the one that the session ended with.
8. A refused command changes nothing, and no other terminal hears of it.
9. A campaign that an earlier version saved still opens, and every character, group, timer and held action in it can be used by the name that it has.
10. A group that's wound back is exactly as if the event had been set before its action, less any minutes that it dropped: the same clock, held minutes, effects and time left on each.
11. An interrupt never takes a group back before an event that has happened.
12. An explore loses none of its minutes: those spent and those held add up to its TIME.
13. `cancel` calls off exactly one event: the first of that name and kind that the game master's `status` lists.
14. Every group and character can be used by the name that `status` shows, in any command that fits on a line.

## Other rules
- A new campaign has one empty group, `party`, at 0:00.
- Playing next is advice: any group may act, and any player may act for any group. Of groups that tie, the oldest is named.
- An action takes at least a minute. One that meets an event is spent up to that minute, and only the rest is held.
- A group with a held action can't start another. If it splits, the action stays with those who remain.
- An `explore` is also held at the first minute at which a public effect that's carried in its group runs out, unless it ends then. The group may resume or drop at once, unless an event is waiting at that minute. No effect stops an action that `do` began, or one that was saved before there was an `explore`.
- The rest of an explore is still an explore, and so are minutes that an interrupt takes back from one, even after a `drop`. Each `resume` goes by what the group carries then.
- Each timer that runs out is announced once: effects first, soonest first, and then events. One that an interrupt brings back is announced again when it runs out again.
- An event may be set at the leading group's own minute. If every group is there, it happens at once. `event` refuses an earlier one, and names that minute.
- If an interrupt takes every group to the minute at which an action began, that action is held whole, as the ticket's cases have it. So rule 10 takes the event as still to come when the action begins, where a real `event` at that minute would have happened at once.
- In a WHEN, `GROUP+0m` is that group's own minute, before anything is wound back. So are `+0h` and `+0d`.
- An interrupt's news begins with its `Coming at` line. Then each group that's wound back, in the order of `status`, gets a line, one for each effect that a character loses, and one for each that one regains, oldest first within each kind. The event's own lines come last, if it happens at once.
- An effect that's back with its giver is both lost and regained. So is one that was stopped and started afresh, even with the same name and end. One that was handed over and handed back gets no line.
- An effect that's back is as old as it ever was. A secret one loses its reminder until it runs out again.
- A split has to leave someone behind. A removed character's effects go with them, and a group ends with its last member, unless it's the only group.
- Names ignore case, and those of groups and characters are single words, shown in lower case, with ß as ss. Of effects that share a name, `stop` and `give` take the oldest.
- A name has no limit on its length but the line's. A saved one that's too long for a line as it's shown works as it was first typed.
- A name with `;` or a backtick is looked up like any other, since a saved campaign may have it. Only a new one is refused as a bad name.
- Nobody can start a public timer with "[secret]" in its name, since the game master would take it for a secret one. If that's the first or last word of the game master's, it's refused as a slip.
- A change that can't be saved is refused. If the daemon stops before another save works, that change may still be there afterward, as may one that was never answered.
- A damaged story file stops the daemon from starting, and is left as it is. So does another daemon on the same folder, or a story file that's a link.
- A running daemon stays with its folder if that's moved, and refuses `close` and every change if it's deleted. It never reads the story again, so stop it before restoring a backup.
- A line may have 1,024 bytes, counting its ending. So a command may have 1,023, or 1,022 before a CR LF, and a longer one is refused. On a socket, a line with no ending is ignored.
- A line with control characters is refused, except that a tab, a form feed or a CR counts as a space.
- There may be 1,000 public timers, and 64 terminals on each socket. A terminal that leaves 4 MB unread is cut off. A story ends at a million days.
