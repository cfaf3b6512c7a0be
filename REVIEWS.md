# Reviews

## 2027-01-07, at 023ab77
**No bug found.** All of this was tried on the built program, through its sockets.

- **The rules.** 180,000 drawn commands agreed with a model written for this review, in each accepted command's reply, in which were refused, and in the news and `status` on both sockets. They had about 8,500 explores, 5,400 windings back, 7,600 undos and 1,000 restarts. The ticket's cases and the story's last minute came out right too.
- **Crashes.** Eight terminals acted at once through 30 kills and signals, and no accepted action was lost.
- **Files.** Campaigns saved by five earlier versions opened with the same `status`. A story file that was cut short at any byte, or was a link, a folder or a pipe, stopped the daemon. Also tried: a file overwritten while in use, a folder moved or deleted, a second daemon through a link or with the lock deleted, and one campaign inside another.
- **Input.** Lines at and over the limit, whole and in pieces; CR LF; no ending; odd times; control codes and odd Unicode; and `status` and `help` piped back in.
- **Limits.** With 1,000 timers of 1,000 bytes, or 990 groups, a command took about 10 ms at most on a memory disk. A terminal that didn't read was cut off, and 900 player connections kept the game master waiting for under 2 seconds.

Not tried: a second Unix account, a full disk, or a real power cut.

### For the owner to decide
These are gaps that README.md or NOTES.md names, or the edges of them. Each was seen, and could hurt at the table. The worst is first.

1. **A near miss of `secret` tells the players.** The game master's `event 9:00 secret ambush` is refused as a slip. But `event 9:00 secret: ambush`, `event 9:00 ambush secret` and `start bo 10m (secret) poison` are accepted as public, and every player hears them. `undo` then shows them the name again. Should those be refused too?
2. **A secret effect doesn't stop an `explore`,** though the ticket says that any effect does. After `secret start ann 10m poison`, `explore party 1h walk` goes all the way to 1:00. This is the open question in NOTES.md. Its way round, `secret interrupt 0:10 ...`, worked.
3. **`start ann 1h 30 min torch` lasts an hour,** and is called "30 min torch". The reply shows that, but is easy to miss.
4. **A player can make a public timer look secret.** `start ann 1h hex [secret]` is refused, but with a zero-width space (U+200B) inside "secret" it's accepted. The game master's `status` then reads `ann: hex [secret] (1h left)`, just as for a real one.
5. **A name can look like another, or like two.** `add party dee eve`, with a no-break space (U+00A0) between the two, adds one character. A name that's only a blank (U+2800) is accepted, and so is a second "ann" with a Cyrillic first letter.

## 2027-01-07, a second review, at 19326e4
**Three small bugs.** None loses data or shows a secret, and each has a way round. The first review went through the sockets, so this one tried the built program's command line, its client and its surroundings.

### Bugs, worst first
1. **`serve .` doesn't start.**
   - Input: after `serve crypt` and a `close`, `cd crypt` and `timekeeper serve .`
   - Right answer: `ready`, and the campaign goes on. `.` is the campaign's folder, and `play .` and `master .` take it as that.
   - What it did: printed `timekeeper: ".": the path or the operation is invalid`, and exited with 1. So do `./`, `..` and `crypt/.`, and `.` in an empty folder. `serve ../crypt` works.
2. **A folder's path can't begin with `@`.**
   - Input: `timekeeper serve @z`, or `serve @home/crypt` where `@home` exists.
   - Right answer: `ready`, since it's an ordinary folder. `./@home/crypt` works, as did 30 other odd first characters.
   - What it did: made the folder, printed `Limits: denied listening on "./@z/players.sock" port 0, which package.stet doesn't list`, and exited with 1. `play` and `master` exit with 3.
3. **A name can be accepted, and then shown in a form that no command takes.** It's rare: only the Greek question mark (U+037E) and varia (U+1FEF) did it.
   - Input: after `add party ann bo` and `event 0:10 bell`, a player's `split who<U+037E> bo` and `do party 1h walk`. The reply ends `Next to play is who;, at 0:00.`, with an ASCII semicolon. Then `do who; 10m run`, with the name copied from there.
   - Right answer: the split is refused, or else the group moves. By rule 2 in NOTES.md, the group that's told to play next can always move.
   - What it did: `refused: a name is one word of letters, digits, hyphens, underscores and apostrophes`, and the same for `join`. So party waits at the bell until someone types U+037E again, which no reply or `status` shows.

### Also tried, with no bug found
- **The client on a terminal.** News in the middle of a typed line, pasted lines, an arrow key, Ctrl-C, Ctrl-D, and being stopped and continued.
- **The client on a pipe or a file.** A byte-order mark, Latin-1, a NUL, a line of 30 MB, lines after `close`, and empty or dashed arguments. Four clients at once sent 11,520 commands in random pieces, and each was done once and in order.
- **Folders.** About 100 ways to write a path, three umasks, a copy of a running campaign, a `private/` that's open to others, a deleted socket, and a file or a link in a socket's place.
- **The daemon's surroundings.** `nohup`, a terminal that hangs up, closed standard streams, and callers that hang up without reading. With a limit on file size, or no descriptors left, a change was refused and the daemon stayed up. An idle daemon and client used no CPU.
- **Names.** 17,076 with cased, combining or decomposable characters were added, and then removed by the name that was shown. Only those of bug 3 failed.

Still not tried: a second Unix account, a really full disk, or a real power cut.

### For the owner to decide
These are in addition to the first review's. Each was seen, and the worst is first.

1. **A group's second action puts its first out of an interrupt's reach.** After a player's `do party 30m search` and `do party 1m listen`, `interrupt 0:05 keg` is refused. That's so even if the second is held whole at an event, and spends no minute. The way round is `undo`, which first takes back whatever anyone has done since, and only within the session.
2. **An interrupt takes back a secret effect for good.** After `do party 30m search`, `secret start ann 1h poison` and `interrupt 0:05 keg`, party resumes to 0:30 with no poison. The interrupt's reply says so, but `status` keeps no reminder of it.
3. **`cancel` takes the event that was set first, and not the soonest.** After `event 2:00 patrol` and `event 1:00 patrol`, `cancel patrol` calls off the one at 2:00. No command picks the other.
4. **A relative path to the folder may have only 85 bytes.** With more, `serve` says that the socket's path is too long. An absolute path of 126 bytes worked. README.md gives no limit.
5. **The client carries out a last line that has no ending.** `printf 'do party 1m unfinish' | timekeeper master crypt` spends the minute, so a prepared file that's cut short has its last piece done. NOTES.md's "A line with no ending is ignored" holds only on the sockets.
