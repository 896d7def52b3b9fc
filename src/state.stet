// What the acceptor stores, and the requests that change it. Nothing here waits.
import server/saved_state
import server/store
import ./paxos { Ballot, Entry, Refusal, Slot, Value, Vote }

pub type State { pub readonly entries: store.Table<Slot, Entry> = store.Table() }

pub State is store.Tables

pub const database = saved_state.Database<State>.new()

pub fn State.new() -> State { State {} }

pub State is saved_state.Stored {
  fn rules(_before: State, _after: State, edit _tx: saved_state.Tx) {}
}

fn State.entry(self, slot: Slot) -> Entry { @entries.get(slot) else Entry {} }

// Promises to accept no lower ballot in this slot, and returns the slot's entry. The same ballot
// may ask again, since its reply may have been lost.
pub fn State.prepare(edit self, ballot: Ballot, slot: Slot) -> Entry fails Refusal {
  var entry = @entry(slot)
  if ballot < entry.promised { fail Refusal.stale(entry.promised) }

  entry.promised = ballot
  @entries.put(slot, entry)
  entry
}

// Votes for a value. That's a promise too, so a late request can't replace a newer vote.
pub fn State.accept(edit self, ballot: Ballot, slot: Slot, value: Value) fails Refusal {
  entry = @entry(slot)
  if ballot < entry.promised { fail Refusal.stale(entry.promised) }
  if entry.vote is some(vote) and vote.ballot == ballot and vote.value != value {
    fail Refusal.conflict
  }

  @entries.put(slot, Entry { ..entry, promised: ballot, vote: Vote { ballot, value } })
}
