# Notes

## Open questions
- **How far may a group run ahead?** SPEC.md holds a group only at a shared event, so with none scheduled it may run as far as it likes. An event can't then be put at a minute that this group has passed. It's refused, and the refusal names the earliest minute left.
- **Does a held action go on by itself once the event has happened?** Here it doesn't: the group chooses to resume it or drop it. Otherwise a night's sleep would run straight through the ambush.
- **May players notice that a secret timer exists?** A secret event holds groups as any other does, so they can tell that something comes at that minute, though not what.

## Rules that always hold
1. No group passes a shared event until every group has reached it.
2. The table is never stuck: the group that's told to play next is the furthest behind, and it can always move.
3. Groups reunite only at the same story minute.
4. A torch or a spell lasts exactly as long as it was given, however its carrier splits off, rejoins or hands it over.
5. Nothing that's sent to a player names a secret timer.
6. Whatever the daemon has accepted is still there next week, even after a crash.
