# Reviews

## 2027-01-07, at 023ab77
**No bug found.** All of this was tried on the built program, through its sockets.

- **The rules.** 180,000 drawn commands agreed with a model written for this review, in each accepted command's reply, in which were refused, and in the news and `status` on both sockets. They had about 8,500 explores, 5,400 windings back, 7,600 undos and 1,000 restarts. The ticket's cases and the story's last minute came out right too.
- **Crashes.** Eight terminals acted at once through 30 kills and signals, and no accepted action was lost.
- **Files.** Campaigns saved by five earlier versions opened with the same `status`. A story file that was cut short at any byte, or was a link, a folder or a pipe, stopped the daemon. Also tried: a file overwritten while in use, a folder moved or deleted, a second daemon through a link or with the lock deleted, and one campaign inside another.
- **Input.** Lines at and over the limit, whole and in pieces; CR LF; no ending; odd times; control codes and odd Unicode; and `status` and `help` piped back in.
- **Limits.** With 1,000 timers of 1,000 bytes, or 990 groups, a command took about 10 ms at most on a memory disk. A terminal that didn't read was cut off, and 900 player connections kept the game master waiting for under 2 seconds.

Not tried: a second Unix account, a full disk, or a real power cut.

### For the owner to decide
These are gaps that README.md or NOTES.md names, or the edges of them. Each was seen, and could hurt at the table. The worst is first.

1. **A near miss of `secret` tells the players.** The game master's `event 9:00 secret ambush` is refused as a slip. But `event 9:00 secret: ambush`, `event 9:00 ambush secret` and `start bo 10m (secret) poison` are accepted as public, and every player hears them. `undo` then shows them the name again. Should those be refused too?
2. **A secret effect doesn't stop an `explore`,** though the ticket says that any effect does. After `secret start ann 10m poison`, `explore party 1h walk` goes all the way to 1:00. This is the open question in NOTES.md. Its way round, `secret interrupt 0:10 ...`, worked.
3. **`start ann 1h 30 min torch` lasts an hour,** and is called "30 min torch". The reply shows that, but is easy to miss.
4. **A player can make a public timer look secret.** `start ann 1h hex [secret]` is refused, but with a zero-width space (U+200B) inside "secret" it's accepted. The game master's `status` then reads `ann: hex [secret] (1h left)`, just as for a real one.
5. **A name can look like another, or like two.** `add party dee eve`, with a no-break space (U+00A0) between the two, adds one character. A name that's only a blank (U+2800) is accepted, and so is a second "ann" with a Cyrillic first letter.
