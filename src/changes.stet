// Runs the changes that requests make to the store, and waits until they're on disk.
import server/rules
import ./memory
import ./paxos { Ballot, Refusal, Slot }
import ./repacking
import ./state { database, Entries, rows_per_step, State, TrimStep }

// The memory that's left is kept for the oldest slot, and the change was to a later one.
pub data MemoryFull {}

// Runs `apply` as one change to the slot. Later slots run out of room before the oldest one does,
// or else a hole there would block the trim that makes more.
pub fn run_at<T: Copy + Owned>(
  slot: Slot,
  apply: pure fn(edit State) -> T fails Refusal uses nothing,
) -> T {
  if slot > database.state().first_kept and memory.is_full() {
    // A refusal comes before a lack of room, so try the request on a copy, which shares its rows.
    // Trying it in a change would make it wait, and many waiting values would use up the rest.
    var scratch = copy database.state().value

    // allow(lost-edit): only its refusal is wanted
    _ = apply(edit scratch)
    fail MemoryFull {}
  }

  database.change(rules.no_caller(), (state, tx) => {
    if slot == state.first_kept { tx.allow_when_full() }
    apply(edit state)
  })
}

// Runs `apply` as one change that frees memory or takes none, which a full server needs the most.
pub fn run_even_if_full<T: Copy + Owned, E: Copy + Owned>(
  apply: pure fn(edit State) -> T fails E uses nothing,
) -> T {
  database.change(rules.no_caller(), (state, tx) => {
    tx.allow_when_full()
    apply(edit state)
  })
}

// Returns the entries to report, once the promise is on disk and those that it outdates are freed.
pub fn promise_from(ballot: Ballot, first: Slot) -> Entries {
  loop {
    match run_at(first, state => state.prepare_from(ballot, first, rows_per_step)) {
      :call_again => free_outdated_promises()
      :done(entries) => {
        // The promise holds either way, so the proposer should hear of it.
        free_outdated_promises() catch e { Log.line("can't free the outdated promises yet: {e}") }
        return entries
      }
    }
  }
}

fn free_outdated_promises() {
  while database.state().outdated_after is not none {
    run_even_if_full(state => state.free_outdated_promises(rows_per_step))
  }
}

// Returns once every slot before `end` is trimmed, and its rows are freed.
pub fn trim(end: Slot) {
  while trim_one_step(end) is :call_again {}
  repacking.run_after_trim()
}

fn trim_one_step(end: Slot) -> TrimStep {
  bytes = repacking.bytes_in_trim_step(end)
  step = run_even_if_full(state => state.trim_toward(end, rows_per_step))
  repacking.count_trimmed(bytes)
  step
}
