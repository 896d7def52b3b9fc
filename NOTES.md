# Notes

## What must always hold
1. A ballot lower than one that was promised for a slot is never accepted there, even after a restart.
2. A promise reports the latest accepted value for every slot that it covers.
3. A trimmed slot is never presented as empty.
4. What the server has confirmed is on disk: no crash takes back a promise, a vote, a decision, a trim, a part, an install or a drop.
5. A decision never changes, and one ballot never gets votes for two values in a slot.
6. A slot is only trimmed if it's decided or the installed snapshot covers it.
7. A new leader is told of every hole, and of no slot that's known to be decided.
8. Only a request changes a promise, a vote or a decision, and a request changes only what it asked for.
9. A proposer can act on a refusal's number: the highest promise in its way, the first slot that's kept, the first that's undecided, the installed snapshot's slot, or the lowest missing part.
10. Nothing that follows a bad line on a connection is run. That's all that stops a web page from having a browser send requests.
11. An installed snapshot is whole, and is exactly the parts sent under its slot and name since they were last dropped, whatever crashes or races. It never gives way to one that's already damaged.
12. Once there's a snapshot, it and the kept slots leave no gap, and its slot never goes down.

## Other rules
- **A full server.** Memory is full while 70% of the limit, less 4 MB, is in use. A change to any slot but the oldest then gets `ERROR full`, even if it's a repeat, or a `PREPARE-FROM` that would free earlier promises. The rest of the memory is kept so that a snapshot can pass through, and so that a hole in the oldest slot can be filled and trimmed. On a full disk, filling that hole only works for small values.
- **Large requests.** When memory is short, a request of over 16 KiB waits its turn. So does a change to one slot that holds more than that, and a `GET-PART` that has a part to send. If the wait is too long, or a line stops arriving partway, it gets `ERROR busy`. A client that then reads none of such a reply for 2 s is disconnected.
- **Freeing in steps.** A `TRIM` or a `PREPARE-FROM` takes effect all at once. It then frees the trimmed slots, or the promises that it outdates, in steps of 5,000. If a crash or the disk stops that, the next request of the same kind that succeeds frees the rest.
- **Repacking.** Trims may leave the kept slots scattered in memory. The server checks for that once a sixteenth of the memory limit has been trimmed, or a sixty-fourth if it's still full, and then repacks them by saving each again. Other requests go on between its steps of 1 MB. The `TRIM` that sets it off waits up to 2 s for it. It pauses while a report is being sent, and needs room on the disk.
- **Reports.** The reply to a `READ`, a `HOLES` or a `PREPARE-FROM` shows the slots as they were when its request took effect, however slowly it's read.
- **Taking turns.** `PUT-PART`, `INSTALL` and `DROP` run one at a time, across all connections, so they wait while an install reads its parts. Other requests don't wait for them.
- **Dropping and discarding.** An unfinished snapshot stays until it's dropped or superseded. A superseded one has its disk space freed in the background, dropped or not, starting within a second of the install or of the next start. Any other drop takes effect all at once, and frees its space before it's confirmed. If it isn't confirmed, it has removed all of the parts or none, and may have left their space for the next such drop, or the next start, to free.
- **Damage.** A damaged part gets `ERROR storage` when it's read or sent again, and so does a lost part of the installed snapshot. Startup and a repeat of the last install don't read the parts, so they don't notice damage. The installed snapshot can only be mended by installing a later one.
- **A renamed folder.** If the data folder is renamed while the server runs, whatever it confirms is in the renamed folder, and it touches nothing under the old name. The store soon notices, and from then on promises, votes, decisions, trims and installs get `ERROR storage`, until the name is put back or the server is started on the new one.
- **Timeouts.** A connection is closed after 10 minutes of silence, if a request takes over a minute to arrive, or if none of a reply is read for a minute.

## Known limits
The owner has accepted these, and those that README.md gives for operators.
- **A crowd may be reset or turned away.** Past 75% of memory, the runtime resets connections whose requests need much. A full server can get there if many clients are slow to send the largest values, or to read them in reply to `PREPARE` or `GET-PART`. Clients that send it large requests without waiting for the replies may get `ERROR busy`. Nothing confirmed is lost, and they can ask again.
- **A slow report holds on to the slots as they were.** So a trim frees no memory until it ends, and a full server stays full.
- **A very slow reader may be cut off,** since the server only sees its progress in large steps. One that read 1,000 bytes a second was, and one that read 4,000 wasn't.
- **A full server with a snapshot only fills a later hole after a later snapshot.** It takes changes just for its oldest slot, and can't trim past its snapshot. So install one for the hole's slot, and trim up to there.
- **Any number of slots may wait behind a hole.** With 30 million, `HOLES` held up every other request for 3 s, and filling the hole held up changes for 13 s. A request that computes for 10 s without a pause is reset, which `HOLES` would reach at about 100 million.
