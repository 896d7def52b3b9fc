# Notes

## Open questions
- **May an acceptor trim slots that it doesn't know to be decided?** The spec says "finished history", and this takes the safer reading, so it may not. The cost is that an acceptor which was away has to learn what it missed before it can trim, so the service has to keep those values until then.
- **Who may call it?** The spec has no sign-in, and Paxos trusts its members. So anyone who can reach the port can act as a proposer.

## What must always hold
1. A ballot lower than one that was promised for a slot is never accepted there, even after a restart.
2. A promise reports the latest accepted value for every slot that it covers.
3. A trimmed slot is never presented as empty.
4. What the server has confirmed is on disk: no crash takes back a promise, a vote, a decision or a trim.
5. A decision never changes, and one ballot never gets votes for two values in a slot.
6. Only decided slots are trimmed.
7. A new leader is told of every hole, and of no slot that's known to be decided.
8. A request changes only what it asked for.
9. A proposer can act on a refusal's number: the highest promise in its way, the first slot that's kept, or the first that's undecided.
10. Nothing that follows a bad line on a connection is run. That's all that stops a web page from having a browser send requests.

## Other rules
- A change to any slot but the oldest gets `ERROR full` once about 70% of memory is used, even if it's a repeat, unless it would be refused anyway. The rest is kept so that a hole in the oldest slot can be filled and trimmed. On a full disk, that only works for small values.
- When memory is short, a request of over 16 KiB waits its turn to be read. If the wait is too long, it gets `ERROR busy`.
- A long trim is saved in steps of 5,000 slots, so one that isn't confirmed may have got part of the way.
- A trim of slots that are already trimmed succeeds, and does nothing.
- A `READ` whose last slot comes before its first isn't a request, so it gets `ERROR syntax`.
- A report shows the slots as they were when its request took effect, however slowly it's read.
- A connection is closed after 10 minutes of silence, or if a request takes over a minute to arrive.
