# Notes

## Open questions
- **Should a full server make a promise that begins after its oldest slot?** The ticket says that earlier promises mustn't stop a later one, even on a full server, and that other answers are unchanged. So a full server makes any promise from its oldest slot, and one from a later slot still gets `ERROR full`, even if it would free earlier promises.
- **Does it matter that a limit below 16M is refused in other words?** Stet's runtime refuses it before the program begins. The exit code is 2 and no folder is touched, but its message names 16M, and not 64M.

## What must always hold
1. A ballot lower than one that was promised for a slot is never accepted there, even after a restart.
2. A promise reports the latest accepted value for every slot that it covers.
3. A trimmed slot is never presented as empty.
4. What the server has confirmed is on disk: no crash takes back a promise, a vote, a decision, a trim, a part, an install or a drop.
5. A decision never changes, and one ballot never gets votes for two values in a slot.
6. A slot is only trimmed if it's decided or the installed snapshot covers it.
7. A new leader is told of every hole, and of no slot that's known to be decided.
8. A request changes only what it asked for. So a drop leaves alone every promise, vote and decision, and every part that's saved under another slot or name.
9. A proposer can act on a refusal's number: the highest promise in its way, the first slot that's kept, the first that's undecided, the installed snapshot's slot, or the lowest missing part.
10. Nothing that follows a bad line on a connection is run. That's all that stops a web page from having a browser send requests.
11. An installed snapshot is whole, and is exactly the parts sent under its slot and name since they were last dropped, whatever crashes or races.
12. Once there's a snapshot, it and the kept slots leave no gap, and its slot never goes down.
13. A good snapshot never gives way to one that's already damaged.

## Other rules
- A change to any slot but the oldest gets `ERROR full` once 70% of memory, less 4 MB, is used, even if it's a repeat, unless it would be refused anyway. The rest is kept so that a snapshot can pass through, and so that a hole in the oldest slot can be filled and trimmed. On a full disk, filling it only works for small values.
- When memory is short, a request of over 16 KiB waits its turn. So does a change to one slot that holds more than that, and a `GET-PART` that has a part to send. If the wait is too long, or a line stops arriving partway, it gets `ERROR busy`. A client that then reads none of such a reply for 2 s is disconnected.
- A trim takes effect all at once, and then frees its slots' memory in steps of 5,000. If it isn't confirmed, it may have left some for the next trim to free.
- Trims may leave the kept slots scattered in memory. The server checks for that once a sixteenth of the memory limit has been trimmed, or a sixty-fourth if it's still full, and then repacks them by saving each again. That changes no answer, and other requests go on between its steps of 1 MB. The `TRIM` that sets it off waits up to 2 s for it. It pauses while a report is being sent, and needs room on the disk.
- A `PREPARE-FROM` takes effect all at once too, and then frees the earlier ones that it outdates, in steps of 5,000. If a crash or the disk stops that, the next `PREPARE-FROM` that's made frees the rest.
- A trim of slots that are already trimmed succeeds, and changes no slot.
- `PUT-PART`, `INSTALL` and `DROP` run one at a time, across all connections. Other requests don't wait for them.
- The disk space of a discarded snapshot is freed in the background, starting within a second of the install, or of the next start. A `DROP` of a superseded snapshot succeeds, and leaves its space to be freed in that way.
- Any other drop takes effect all at once, and frees its disk space before it's confirmed. If it isn't confirmed, it has removed all of the parts or none, and may have left their space for the next such drop, or the next start, to free.
- If the data folder is renamed while the server runs, whatever it confirms is in the renamed folder, and it touches nothing under the old name. The store soon notices, and from then on promises, votes, decisions, trims and installs get `ERROR storage`, until the name is put back or the server is started on the new one.
- An abandoned snapshot doesn't expire. It stays until it's dropped or superseded.
- A part that was damaged on the disk gets `ERROR storage` when it's read or sent again, and so does a lost part of the installed snapshot. An `INSTALL` that isn't refused reads every part first, so other parts and drops wait for that. Startup and a repeat of the last install don't read them, so they don't notice damage. To mend it, drop the snapshot and send it again, or if it's installed, install a later one.
- A `READ` whose last slot comes before its first isn't a request, so it gets `ERROR syntax`.
- A report shows the slots as they were when its request took effect, however slowly it's read.
- A connection is closed after 10 minutes of silence, if a request takes over a minute to arrive, or if none of a reply is read for a minute.

The owner has accepted these as known limits:
- **There's no sign-in.** Anyone who can reach the port can act as a proposer. One wrong `LEARN` or `INSTALL`, or one promise to the highest ballot, can't be undone.
- **A slow crowd may be reset.** The server keeps slots in about 70% of memory, and past 75% the runtime resets connections whose requests need much. Many clients that are slow to send the largest values, or to read them in reply to `PREPARE` or `GET-PART`, can use up the difference. Nothing confirmed is lost, and they can ask again.
- **A crowd that doesn't wait may be turned away.** On a full server, clients that send large requests without waiting for the replies may get `ERROR busy`.
- **A slow report holds on to the slots as they were.** So a trim frees no memory until it ends, and a full server stays full.
- **A very slow reader may be cut off,** since the server only sees its progress in large steps. One that read 1,000 bytes a second was, and one that read 4,000 wasn't.
- **A full server with a snapshot only fills a later hole after a later snapshot.** It takes changes just for its oldest slot, and can't trim past its snapshot. So install one for the hole's slot, and trim up to there.
- **The data folder is the server's alone.** It may delete other things that are put there.
- **A log that was cut short after a crash isn't noticed.** The server starts without the promises that it lost.
- **The operator minds the disk.** Once that's full, trimming seldom helps, and an operator has to make room.
- **Any number of slots may wait behind a hole.** With 30 million, `HOLES` held up every other request for 3 s, and filling the hole held up changes for 13 s. A request that computes for 10 s without a pause is reset, which `HOLES` would reach at about 100 million.
