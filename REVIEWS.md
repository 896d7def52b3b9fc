# Reviews
The four bugs below are fixed, and so is the install of a damaged snapshot. The owner has accepted the rest as known limits, which NOTES.md lists.

## 2027-01-07, second review, of commit 50d3c9f
One new bug, which breaks no promise and loses nothing. The code is the same as in the review below, so its three bugs and four questions are still open.

### The bug
**After a member catches up, a trim can leave it answering `ERROR full` while it holds little.**
- *Input:* With `STET_MEMORY=64M` and an empty folder, act as a member that learns old slots while it votes in new ones. Send seven `LEARN n v`, with n rising from 0, then one `ACCEPT 5 m v`, with m rising from 1,000,000, and repeat until `ERROR full`. Trim all that was learned. Do that first with values of 1,100 characters, and then carry on with values of 4,000. After the second trim, send `ACCEPT 5 m y` for the next m, and `PREPARE-FROM 6 1000000`.
- *Right answer:* `ACCEPTED 5 m`, and the votes and `PROMISED-FROM 6 1000000`. The server holds about 4,200 votes, or 6 MB of values, and the second trim removed 14 MB. NOTES.md says that a confirmed trim frees its slots' memory, and that changes are turned away at about 41 MB. README.md's cure for `ERROR full` is to trim. No report was being read, and there was just one client.
- *What it did:* Both got `ERROR full`, in three runs of three, with no decided slot left to trim. Three minutes later, two of the three servers gave the same answers, and the third took those two requests but not the next small `LEARN`. The oldest slot could still be learned and trimmed, one slot at a time. After 500 of those, two servers had room for about 1,800 more values, and the third for none. A restart mends it: that third server then logged 7 MB in use, and took about 7,700 more values of 4,000 characters.
- It needs kept and trimmed slots that arrived mixed together, and values whose size changes. With the `LEARN` requests alone, or with one size, a trim freed what it should. At 256M and 1G the same input didn't leave the server full, but it then fitted only about half of what it could with a restart.

### For the owner to decide
- **Should a full server cope with ten clients that send large requests without waiting?** README.md allows sending that way, and NOTES.md allows `ERROR busy` after a long wait, so this may be the listener's way of holding off callers. But these clients were prompt, and it could hold up a member that's rejoining. On a full 64M server, each client sent 30 `PUT-PART` requests of 262,144 characters, read its replies as they came, and sent the rest again if it was cut off.
  - Eight clients were done in 1 s. Ten took 16 s, and got `ERROR busy` 17 times.
  - 28 clients had stored 264 of their 840 parts when they gave up, after 49 s. Meanwhile another client's large `LEARN` for the oldest slot got `ERROR busy` on five tries of nine.
  - The same 840 parts took under 3 s if each client waited for each reply, or if the server was empty. At 256M, 100 clients got `ERROR busy` and 28 didn't.
- **Should README.md say that a very slow reader is cut off?** NOTES.md says that a slow report isn't, unless none of it is read for a minute. A client that read 1,000 bytes of a 15 MB `READ` every second was reset, and one that read 4,000 a second wasn't. That's the listener's way, since it only sees progress in large steps.

### What else was tried, with nothing found
- A disk filled by parts, imitated by failing each write past a quota: refusals, starting on it, `DROP`, and carrying on afterwards. A real power loss and a really full disk still weren't tried.
- About 300 flipped bits in the log after a kill. Each time, the server refused to start or had lost nothing. Zeroing the log's last block did lose promises, which is the gap that README.md names for a log that was cut short.
- The log removed, replaced, emptied or overwritten while in use, and the data folder swapped for a copy or deleted. Either changes got `ERROR storage`, or the next start was refused.
- Full 64M servers whose log was being rewritten, hundreds of rounds of filling and trimming in order, five trims at once with values from 30 to 4,200 characters, and a lower memory limit after a trim. The folder never passed five times the memory limit.
- 20 million votes behind a hole. Startup took 23 s, and the whole report 9 s. Each `PREPARE-FROM` over them held up other changes for 1.8 s, even when it was refused as stale.
- 600 rounds of clients that reset their connections during racing parts, installs, drops and trims. 40,000 abandoned snapshots on a full server, which were discarded in 6 s.
- As few as 32 file descriptors, odd paths for `--data`, lines split across writes for 100 s, and a server paused for 70 s in the middle of a request.

## 2027-01-07, of commit 081cae1
Three bugs. None of them breaks a promise, or loses a vote or a decision.

### Bugs, worst first
**1. After many `PREPARE-FROM` requests, a new leader can't get its promise.**
- *Input:* With `STET_MEMORY=64M` and an empty folder, send `PREPARE-FROM 5 n` for each n from 0 to 199,999. Then send `PREPARE-FROM 6 0`.
- *Right answer:* `PROMISED-FROM 6 0`. No higher ballot was promised, the slot is the oldest, the server is nearly empty and there's just one client.
- *What it did:* It reset the connection with no line, and made no promise, so `ACCEPT 5 0 x` still succeeded. Every retry went the same way, even after a restart, when the log said that 3 MB of the 64 were in use. With no slot decided, a trim is refused. Asking from slots 150000, 100000, 50000 and then 0 got through.
- An ordinary proposer that runs both phases for each slot gets there too: send `PREPARE-FROM n+1 n`, `ACCEPT n+1 n v` and `LEARN n v` for 100,000 slots, where v has 100 characters, and then `PREPARE-FROM 200000 0`. On a full 64M server, 40,000 earlier `PREPARE-FROM` requests were enough, and 20,000 weren't. At 256M it was seen with 2,000,000. Every member gets the same requests, so all could fail together.

**2. If the data folder is renamed while the server runs, it confirms an install that has no parts, and a drop that drops nothing.**
- *Input:* On the folder `d`, send `PUT-PART 5 a 0 x`, `INSTALL 5 a 1` and `PUT-PART 9 bad 0 x`. Run `mv d d2`, and at once send `DROP 9 bad`, `PUT-PART 6 b 0 y`, `INSTALL 6 b 1` and `TRIM 6`. Kill the server, and start it on `d2`.
- *Right answer:* Either those requests get `ERROR storage`, or what they confirmed holds (rules 4 and 11 in NOTES.md).
- *What it did:* It confirmed all four. After the restart, `SNAPSHOT` gave `6 b 1` and `STATUS` gave `6 6`, but `GET-PART 6 b 0` got `ERROR storage`, and the good snapshot for slot 5 was deleted. The new part was alone in a new folder `d`. The dropped part was still there, so `INSTALL 9 bad 1` succeeded.
- It takes an operator's slip. When the requests came 15 s after the move, the install got `ERROR storage`, but the drop and the part were still confirmed.

**3. With a small memory limit, a full server can't settle its oldest slot.**
- *Input:* With `STET_MEMORY=16M`, the least that it accepts, send `ACCEPT 5 n v` for n from 1 on, where v has 1,000 characters, until `ERROR full`. Then send `ACCEPT 6 0 w` and `LEARN 0 w`, where w has 262,144.
- *Right answer:* `LEARNED 0`. NOTES.md says that room is kept to fill and trim a hole in the oldest slot, and README.md gives no least limit. The known limit on resets is about a slow crowd, and this is one prompt client.
- *What it did:* It reset the connection on every try, even after a restart, so `TRIM 1` stayed `REFUSED undecided 0`. In another run at 16M, a lone `GET-PART` on a full server got `ERROR busy` after 30 s.
- At 24M that `LEARN` is reset on some tries. At 32M it succeeds, but about 90 of the next 100 `PREPARE b 0`, with rising ballots, were reset. Nothing went wrong at 48M or 64M, and the project's tests go no lower than 64M.

### For the owner to decide
- **Should `INSTALL` refuse a part that's already known to be damaged?** With a part's file emptied, sending it again got `ERROR storage`, and yet `INSTALL` and `TRIM` then succeeded. An install discards the good snapshot, and this one can't be read or dropped. It follows from the settled rule that damage is only noticed on reading, but README.md's steps for a member that rejoins don't say to read the parts back.
- **Should a full server with a snapshot be able to fill its first hole?** With a snapshot at slot 0, slot 0 decided and a hole at 1, `LEARN 1 b` and `PREPARE-FROM 9 1` got `ERROR full`, and `TRIM 1` got `REFUSED uncovered 0`. Only a later snapshot or more memory frees it. If every member is in that state, the service can't get past the hole to make one.
- **Should the server refuse to start on a log that was cut short after a crash?** README.md names this gap. After promises to ballots 1 to 100, a kill, and the log cut in half, it started with `DATA_THERE=1` and gave `REFUSED stale 29`. After a clean stop it refused to start.
- **Should it delete a folder named `dropped` that it didn't make?** It does so at every start, with no warning. A file kept there was lost, and so was a second acceptor's data. That matters only if `--data` names a folder that has other uses.

### What else was tried, with nothing found
- The edges of numbers and values, malformed `DROP` lines, and names such as `..`, `/` and `dropped`.
- Twelve clients racing parts, drops, installs and promises through 120 kills and shutdowns, about 400,000 requests, checked against what had been confirmed.
- Failed syncs, renames, removals and new folders during `DROP`, `PUT-PART` and `PREPARE`, by making the system calls fail. A real power loss and a really full disk weren't tried.
- A snapshot of 4,096 of the largest parts, sent and dropped. The drop took 2.4 s.
- Full servers at 64M and 1G, with values from 1 to 262,144 characters: restarts, reports, holes and trims. At 64M, 30 clients sending and reading parts, and clients that close their sending side.
- A data folder reached through a link, two servers on one folder, and moving a folder between this build and the one before snapshots.
