# Notes

## Open questions
- **May an acceptor trim slots that it doesn't know to be decided?** The spec says "finished history", and this takes the safer reading, so it may not. The cost is that an acceptor which was away has to learn what it missed before it can trim, so the service has to keep those values until then.
- **Who may call it?** The spec has no sign-in, and Paxos trusts its members. So anyone who can reach the port can act as a proposer. One wrong `LEARN`, or one promise to the highest ballot, can't be undone.
- **Must a full server answer every slow client?** It keeps slots in about 70% of memory, and past 75% the runtime resets connections whose requests need much. Many clients that are slow to send the largest values, or to read them in reply to `PREPARE`, can use up the difference. Nothing confirmed is lost, and they can ask again. The alternative is to keep fewer slots, or let in far fewer connections.
- **Should a slow report be cut off?** It holds on to the slots as they were, so a trim frees no memory until it ends, and a full server stays full. The alternative is a time limit on a whole reply, which would fail a large report on a slow link.
- **Should the server stop short of filling the disk?** Once that's full, trimming seldom helps, and an operator has to make room. The alternative is to refuse changes while there's still room to rewrite the log, which leaves much of the disk unused.
- **How many slots may pile up behind a hole?** There's no limit but memory. With 30 million, `HOLES` held up every other request for 3 s, and filling the hole held up changes for 13 s. A request that computes for 10 s without a pause is reset, which `HOLES` would reach at about 100 million.

## What must always hold
1. A ballot lower than one that was promised for a slot is never accepted there, even after a restart.
2. A promise reports the latest accepted value for every slot that it covers.
3. A trimmed slot is never presented as empty.
4. What the server has confirmed is on disk: no crash takes back a promise, a vote, a decision or a trim.
5. A decision never changes, and one ballot never gets votes for two values in a slot.
6. Only decided slots are trimmed.
7. A new leader is told of every hole, and of no slot that's known to be decided.
8. A request changes only what it asked for.
9. A proposer can act on a refusal's number: the highest promise in its way, the first slot that's kept, or the first that's undecided.
10. Nothing that follows a bad line on a connection is run. That's all that stops a web page from having a browser send requests.

## Other rules
- A change to any slot but the oldest gets `ERROR full` once about 70% of memory is used, even if it's a repeat, unless it would be refused anyway. The rest is kept so that a hole in the oldest slot can be filled and trimmed. On a full disk, that only works for small values.
- When memory is short, a request of over 16 KiB waits its turn, and so does a change to one slot that holds more than that. If the wait is too long, or a line stops arriving partway, it gets `ERROR busy`. A client that then reads none of such a reply for 2 s is disconnected.
- A long trim is saved in steps of 5,000 slots, so one that isn't confirmed may have got part of the way.
- A trim of slots that are already trimmed succeeds, and does nothing.
- A `READ` whose last slot comes before its first isn't a request, so it gets `ERROR syntax`.
- A report shows the slots as they were when its request took effect, however slowly it's read.
- A connection is closed after 10 minutes of silence, if a request takes over a minute to arrive, or if none of a reply is read for a minute.
