# Notes

## Rules that always hold
1. No group passes a shared event until every group has reached it.
2. The table is never stuck: the group that's told to play next is the furthest behind, and it can always move, until the story ends at a million days.
3. Groups reunite only at the same story minute.
4. A torch or a spell lasts exactly as long as it was given, however its carrier splits off, rejoins or hands it over.
5. Nothing that's sent to a player names a secret timer, or shows whether there's a secret effect.
6. Whatever the daemon has accepted is still there next week, even after a crash.
7. If `close` answers `ok`, the story on disk is exactly the one that the session ended with.
8. A refused command changes nothing, and no other terminal hears of it. A change that can't be saved is refused, and is the one exception: if it reached the disk, and the daemon stops before another save works, it may be there next week. So may a change that was never answered.
9. A campaign that an earlier version saved still opens, and every character, group, timer and held action in it can be used by the name that it has.
10. A group that's wound back is exactly as if the event had been set before its action, less any minutes that it dropped: the same clock, held minutes, effects and time left on each. The event counts as still to come when the action begins. So if an interrupt takes every group to the minute at which an action began, that action is held whole, though an `event` there would have happened at once.
11. An interrupt never takes a group back before an event that has happened.
12. An explore loses none of its minutes: those spent and those held add up to its TIME.
13. `cancel` calls off exactly one event: the first of that name and kind that the game master's `status` lists.
14. Every group and character can be used by the name that `status` shows, in any command that fits on a line. A name has no limit but the line's, and a saved one that's too long as it's shown works as it was first typed.

## Other rules
### Groups and actions
- A new campaign has one empty group, `party`, at 0:00.
- Playing next is advice: any group may act, and run ahead as far as it likes, and any player may act for any group. Of groups that tie, the oldest is named.
- An action takes at least a minute, and its length has no limit of its own.
- A group with a held action can't start another. If it splits, the action stays with those who remain.
- No effect stops an action that was saved before there was an `explore`.
- A group ends with its last member, unless it's the only group.

### Timers
- Of the timers that run out in one change, the effects are announced first, soonest first, and then the events.
- An event may be set at the leading group's own minute, and happens at once if every group is there. When `event` refuses an earlier minute, it names that one.
- Nobody can start a public timer with "[secret]" in its name, since the game master would take it for a secret one. That isn't caught if there's an invisible character inside the mark.

### Interrupts
- `GROUP+TIME` counts from that group's minute before anything is wound back. `+0h` and `+0d` mean the same as `+0m`.
- Minutes that an interrupt takes back from an explore are an explore even after a `drop`.
- An interrupt's news begins with its `Coming at` line. Then each group that's wound back, in the order of `status`, gets a line, one for each effect that a character loses, and one for each that one regains, oldest first within each kind. The event's own lines come last, if it happens at once.
- An effect that's back with its giver is both lost and regained. So is one that was stopped and started afresh, even with the same name and end. One that was handed over and handed back gets no line.
- An effect that's back is as old as it ever was. When it runs out again, it's announced again, and a secret one gets its reminder again.
- A secret effect that an interrupt takes back leaves no reminder.

### Names
- Names ignore case. Those of groups and characters are single words, shown in lower case, with ß as ss.
- A name with `;` or a backtick is looked up like any other, since a saved campaign may have it. Only a new one is refused as a bad name.

### The campaign's folder
- The daemon doesn't start if another is on the same folder, or if the story file is a link. It leaves that file as it is.
- A running daemon stays with its folder if that's moved. It never reads the story again, so stop it before restoring a backup.
- If the folder is deleted, `close` and every change are refused, even once it's made again. The game master has to copy out `status`, and end the daemon with a signal.

### Lines and limits
- A line may have 1,024 bytes, counting its ending. So a command may have 1,023, or 1,022 before a CR LF, and a longer one is refused. On a socket, a line with no ending is ignored.
- A line with control characters is refused, except that a tab, a form feed or a CR counts as a space.
- There may be 64 terminals on each socket. A terminal that leaves 4 MB unread is cut off.
