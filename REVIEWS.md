# Reviews

## 2027-01-07, of commit 081cae1
Three bugs. None of them breaks a promise, or loses a vote or a decision.

### Bugs, worst first
**1. After many `PREPARE-FROM` requests, a new leader can't get its promise.**
- *Input:* With `STET_MEMORY=64M` and an empty folder, send `PREPARE-FROM 5 n` for each n from 0 to 199,999. Then send `PREPARE-FROM 6 0`.
- *Right answer:* `PROMISED-FROM 6 0`. No higher ballot was promised, the slot is the oldest, the server is nearly empty and there's just one client.
- *What it did:* It reset the connection with no line, and made no promise, so `ACCEPT 5 0 x` still succeeded. Every retry went the same way, even after a restart, when the log said that 3 MB of the 64 were in use. With no slot decided, a trim is refused. Asking from slots 150000, 100000, 50000 and then 0 got through.
- An ordinary proposer that runs both phases for each slot gets there too: send `PREPARE-FROM n+1 n`, `ACCEPT n+1 n v` and `LEARN n v` for 100,000 slots, where v has 100 characters, and then `PREPARE-FROM 200000 0`. On a full 64M server, 40,000 earlier `PREPARE-FROM` requests were enough, and 20,000 weren't. At 256M it was seen with 2,000,000. Every member gets the same requests, so all could fail together.

**2. If the data folder is renamed while the server runs, it confirms an install that has no parts, and a drop that drops nothing.**
- *Input:* On the folder `d`, send `PUT-PART 5 a 0 x`, `INSTALL 5 a 1` and `PUT-PART 9 bad 0 x`. Run `mv d d2`, and at once send `DROP 9 bad`, `PUT-PART 6 b 0 y`, `INSTALL 6 b 1` and `TRIM 6`. Kill the server, and start it on `d2`.
- *Right answer:* Either those requests get `ERROR storage`, or what they confirmed holds (rules 4 and 11 in NOTES.md).
- *What it did:* It confirmed all four. After the restart, `SNAPSHOT` gave `6 b 1` and `STATUS` gave `6 6`, but `GET-PART 6 b 0` got `ERROR storage`, and the good snapshot for slot 5 was deleted. The new part was alone in a new folder `d`. The dropped part was still there, so `INSTALL 9 bad 1` succeeded.
- It takes an operator's slip. When the requests came 15 s after the move, the install got `ERROR storage`, but the drop and the part were still confirmed.

**3. With a small memory limit, a full server can't settle its oldest slot.**
- *Input:* With `STET_MEMORY=16M`, the least that it accepts, send `ACCEPT 5 n v` for n from 1 on, where v has 1,000 characters, until `ERROR full`. Then send `ACCEPT 6 0 w` and `LEARN 0 w`, where w has 262,144.
- *Right answer:* `LEARNED 0`. NOTES.md says that room is kept to fill and trim a hole in the oldest slot, and README.md gives no least limit. The known limit on resets is about a slow crowd, and this is one prompt client.
- *What it did:* It reset the connection on every try, even after a restart, so `TRIM 1` stayed `REFUSED undecided 0`. In another run at 16M, a lone `GET-PART` on a full server got `ERROR busy` after 30 s.
- At 24M that `LEARN` is reset on some tries. At 32M it succeeds, but about 90 of the next 100 `PREPARE b 0`, with rising ballots, were reset. Nothing went wrong at 48M or 64M, and the project's tests go no lower than 64M.

### For the owner to decide
- **Should `INSTALL` refuse a part that's already known to be damaged?** With a part's file emptied, sending it again got `ERROR storage`, and yet `INSTALL` and `TRIM` then succeeded. An install discards the good snapshot, and this one can't be read or dropped. It follows from the settled rule that damage is only noticed on reading, but README.md's steps for a member that rejoins don't say to read the parts back.
- **Should a full server with a snapshot be able to fill its first hole?** With a snapshot at slot 0, slot 0 decided and a hole at 1, `LEARN 1 b` and `PREPARE-FROM 9 1` got `ERROR full`, and `TRIM 1` got `REFUSED uncovered 0`. Only a later snapshot or more memory frees it. If every member is in that state, the service can't get past the hole to make one.
- **Should the server refuse to start on a log that was cut short after a crash?** README.md names this gap. After promises to ballots 1 to 100, a kill, and the log cut in half, it started with `DATA_THERE=1` and gave `REFUSED stale 29`. After a clean stop it refused to start.
- **Should it delete a folder named `dropped` that it didn't make?** It does so at every start, with no warning. A file kept there was lost, and so was a second acceptor's data. That matters only if `--data` names a folder that has other uses.

### What else was tried, with nothing found
- The edges of numbers and values, malformed `DROP` lines, and names such as `..`, `/` and `dropped`.
- Twelve clients racing parts, drops, installs and promises through 120 kills and shutdowns, about 400,000 requests, checked against what had been confirmed.
- Failed syncs, renames, removals and new folders during `DROP`, `PUT-PART` and `PREPARE`, by making the system calls fail. A real power loss and a really full disk weren't tried.
- A snapshot of 4,096 of the largest parts, sent and dropped. The drop took 2.4 s.
- Full servers at 64M and 1G, with values from 1 to 262,144 characters: restarts, reports, holes and trims. At 64M, 30 clients sending and reading parts, and clients that close their sending side.
- A data folder reached through a link, two servers on one folder, and moving a folder between this build and the one before snapshots.
