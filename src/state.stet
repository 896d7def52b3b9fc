// What the acceptor stores, and the requests that change it. Nothing here waits.
import server/saved_state
import server/store
import ./paxos {
  Ballot, Boundary, Entry, PartIndex, Refusal, Slot, Snapshot, SnapshotId, Value, Vote,
}
import ./safety {
  decides_only, decision_in, installed_count, is_open, is_promised, is_safe_change, is_valid,
  is_wanted, says_unwanted, promises_just, says_stale, says_trimmed, says_undecided, same_decisions,
  same_promises, same_votes, vote_in, votes_only_in,
}

// A change takes memory for each row that it edits, and other writers wait for it. So work on more
// rows than this is done in steps.
pub const rows_per_step = 5_000
type StepSize = Int where 1 <= it <= rows_per_step

pub type Entries = store.Table<Slot, Entry>

pub type State {
  // A slot that nothing has been said about has no row. A trimmed slot's row is never read, and
  // is gone by the time that the trim is confirmed.
  pub readonly entries: Entries = store.Table(),

  // A standing promise covers the slot that is its key, and all later slots. Ballots never fall
  // from one row to the next, so the nearest row at or before a slot is the one that counts.
  pub readonly standing_promises: store.Table<Slot, Ballot> = store.Table(),

  // A new standing promise outdates those in all later rows, which may be too many to free in one
  // change. Until they've all been freed, this is the new promise's slot: its row is the last one
  // in force, and covers the slots of the rows after it. It's none if every row is in force.
  pub readonly outdated_after: Slot? = none,

  pub readonly first_kept: Slot = 0,           // Every slot before it has been trimmed.
  pub readonly first_undecided: Boundary = 0,  // Every slot before it is decided or trimmed.

  pub readonly installed: Snapshot? = none,  // Its parts are in files (parts.stet).
}

pub State is store.Tables

pub const database = saved_state.Database<State>.new()

pub fn State.new() -> State { State {} }

pub State is saved_state.Stored {
  // This has to be proved of every change that the server can make, including any added later.
  fn rules(before: State, after: State, edit _tx: saved_state.Tx) {
    proved require if is_valid(before) { is_safe_change(before, after) }
  }
}

// ## Reading

fn State.check_kept(self, slot: Slot) fails Refusal {
  if slot < @first_kept { fail Refusal.trimmed(@first_kept) }
}

fn State.entry(self, slot: Slot) -> Entry fails Refusal {
  @check_kept(slot)
  @entries.get(slot) else Entry {}
}

pub fn State.value_bytes_in(self, slot: Slot) -> Size {
  @entries.read(slot, Entry.value_bytes) else 0
}

// Returns the entries for a report that begins at `first`. That copies no rows, and later changes
// don't show in it, so a long report can be sent while they go on.
pub fn State.entries_to_report(self, first: Slot) -> Entries fails Refusal {
  claim (fails :trimmed(_)) == (first < @first_kept)
  claim if fails refusal { says_trimmed(self, refusal) }
  claim if first >= @first_kept { succeeds and identical(result, @entries) }

  @check_kept(first)
  copy @entries
}

// ## Promises

fn State.standing_promise(self, slot: Slot) -> Ballot {
  // This is the highest of the standing promises that cover the slot.
  claim if safety.standing_promises_rise(self) {
    safety.standing_promises_allow(self, slot, result)
  }

  claim result == 0 or any first: Slot { first <= slot and @standing_promises.row(first) == result }

  last = min(slot, @outdated_after else slot)
  nearest = @standing_promises.all().through(last).reversed().limit(1).keys()
  first = nearest.first() else return 0
  prove every other: Slot {
    if other <= last and @standing_promises.row(other) is not none { other <= first }
  }

  @standing_promises.get(first) else panic("the walk found this row")
}

// Returns the slot's entry, unless the slot has been promised to a higher ballot.
fn State.entry_open_to(self, ballot: Ballot, slot: Slot) -> Entry fails Refusal {
  entry = @entry(slot)
  promised = max(entry.promised, @standing_promise(slot))
  if ballot < promised { fail Refusal.stale(promised) }
  entry
}

fn State.highest_promise_from(self, first: Slot) -> Ballot {
  claim if is_valid(self) {
    every slot: Slot {
      if slot >= first { is_open(self, slot, result) }
    }
  }

  // No lower ballot would do.
  claim result == 0 or any slot: Slot { slot >= first and is_promised(self, slot, result) }

  standing = @standing_promise(paxos.max_slot)
  var highest = standing
  for row in @entries.all().from(first) {
    invariant highest >= standing
    invariant highest == standing
      or any slot: Slot { slot >= first and @entries.row(slot)?.promised == highest }
    invariant every slot: Slot {
      if slot >= first
          and @entries.row(slot) is some(entry)
          and _rest.rows_left().get(slot) is none {
        entry.promised <= highest
      }
    }

    highest = max(highest, row.value().promised)
  }

  highest
}

// Promises to accept no lower ballot in this slot, and returns the slot's entry. The same ballot
// may ask again, since its reply may have been lost.
pub fn State.prepare(edit self, ballot: Ballot, slot: Slot) -> Entry fails Refusal {
  claim (fails :trimmed(_)) == (slot < old @first_kept)
  claim if is_valid(old self) {
    succeeds == (slot >= old @first_kept and is_open(old self, slot, ballot))
  }

  claim if fails refusal and is_valid(old self) {
    says_trimmed(old self, refusal) or says_stale(old self, refusal, slot, slot)
  }

  claim if succeeds {
    is_promised(self, slot, ballot)
      and result.vote == vote_in(old self, slot)
      and result.decision == decision_in(old self, slot)
  }

  claim if succeeds and is_valid(old self) { promises_just(old self, self, ballot, slot, slot) }
  claim same_votes(old self, self)
    and same_decisions(old self, self)
    and @first_kept == old @first_kept
  claim @installed == old @installed
  claim if fails { identical(self, old self) }
  claim if is_valid(old self) { is_safe_change(old self, self) }

  var entry = @entry_open_to(ballot, slot)
  entry.promised = ballot
  @entries.put(slot, entry)
  entry
}

pub type PromiseStep =
  | done(to_report: Entries)
  | call_again  // Nothing has changed. Free the promises that an earlier call outdated first.

// Makes the promise of `prepare` for `first` and every later slot. It frees no more than `max_rows`
// of the promises that it outdates.
pub fn State.prepare_from(edit self, ballot: Ballot, first: Slot, max_rows: StepSize) -> PromiseStep
    fails Refusal {
  claim (fails :trimmed(_)) == (first < old @first_kept)
  claim if is_valid(old self) {
    succeeds
      == (first >= old @first_kept and every slot: Slot {
        if slot >= first { is_open(old self, slot, ballot) }
      })
  }

  claim if fails refusal and is_valid(old self) {
    says_trimmed(old self, refusal) or says_stale(old self, refusal, first, paxos.max_slot)
  }

  claim if succeeds {
    (result is :call_again)
      == ((old @outdated_after) is some(last_in_force) and first > last_in_force)
  }

  claim if succeeds and result is :done(entries) {
    every slot: Slot {
      if slot >= first {
        is_promised(self, slot, ballot) and entries.row(slot) == (old @entries).row(slot)
      }
    }
  }

  claim if succeeds and result is :done(_) and is_valid(old self) {
    promises_just(old self, self, ballot, first, paxos.max_slot)
  }

  claim same_votes(old self, self)
    and same_decisions(old self, self)
    and @first_kept == old @first_kept
  claim @installed == old @installed
  claim if fails or result is :call_again { identical(self, old self) }
  claim if is_valid(old self) { is_safe_change(old self, self) }

  entries = @entries_to_report(first)
  promised = @highest_promise_from(first)
  if ballot < promised { fail Refusal.stale(promised) }
  if @outdated_after is some(last_in_force) and first > last_in_force { return :call_again }

  @standing_promises.put(first, ballot)
  @outdated_after = first
  @free_outdated_promises(max_rows)
  :done(entries)
}

// Frees no more than `max_rows` of the standing promises that a later one has taken the place of.
pub fn State.free_outdated_promises(edit self, max_rows: StepSize) {
  claim every slot: Slot {
    if slot <= ((old @outdated_after) else slot) {
      @standing_promises.row(slot) == (old @standing_promises).row(slot)
    }
  }

  claim if safety.standing_promises_rise(old self) {
    safety.standing_promises_rise(self) and every slot: Slot, ballot: Ballot {
      is_open(self, slot, ballot) == is_open(old self, slot, ballot)
    }
  }

  claim same_votes(old self, self)
    and same_decisions(old self, self)
    and @first_kept == old @first_kept
  claim @installed == old @installed
  claim if is_valid(old self) { is_safe_change(old self, self) }

  last_in_force = @outdated_after else return
  freed = @standing_promises.remove_range(
    :between(last_in_force + 1, paxos.max_slot + 1),
    limit: max_rows,
  )
  if freed.size < max_rows { @outdated_after = none }
}

// ## Votes

// Votes for a value. That's a promise too, so a late request can't replace a newer vote.
pub fn State.accept(edit self, ballot: Ballot, slot: Slot, value: Value) fails Refusal {
  claim (fails :trimmed(_)) == (slot < old @first_kept)
  claim if is_valid(old self) {
    succeeds
      == (slot >= old @first_kept
        and is_open(old self, slot, ballot)
        and (decision_in(old self, slot) else value) == value
        and if vote_in(old self, slot) is some(vote) and vote.ballot == ballot {
          vote.value == value
        })
  }

  claim if fails refusal and is_valid(old self) {
    if slot < old @first_kept {
      says_trimmed(old self, refusal)
    } else if not is_open(old self, slot, ballot) {
      says_stale(old self, refusal, slot, slot)
    } else if (decision_in(old self, slot) else value) != value {
      refusal is :decided
    } else {
      refusal is :conflict
    }
  }

  claim if succeeds {
    vote_in(self, slot) == Vote { ballot, value } and is_promised(self, slot, ballot)
  }

  claim if succeeds and is_valid(old self) { promises_just(old self, self, ballot, slot, slot) }
  claim votes_only_in(old self, self, slot)
    and same_decisions(old self, self)
    and @first_kept == old @first_kept
  claim @installed == old @installed
  claim if fails { identical(self, old self) }
  claim if is_valid(old self) { is_safe_change(old self, self) }

  entry = @entry_open_to(ballot, slot)
  if entry.is_decided_against(value) { fail Refusal.decided }
  if entry.vote is some(vote) and vote.ballot == ballot and vote.value != value {
    fail Refusal.conflict
  }

  @entries.put(slot, Entry { ..entry, promised: ballot, vote: Vote { ballot, value } })
}

// ## Decisions

// Records what a majority chose. This acceptor needn't have voted for it, and can't check it.
pub fn State.learn(edit self, slot: Slot, value: Value) fails Refusal {
  claim (fails :trimmed(_)) == (slot < old @first_kept)
  claim succeeds == (slot >= old @first_kept and (decision_in(old self, slot) else value) == value)
  claim if fails refusal { says_trimmed(old self, refusal) or refusal is :decided }
  claim if succeeds { decision_in(self, slot) == value }
  claim decides_only(old self, self, slot) and @first_kept == old @first_kept
  claim same_promises(old self, self) and same_votes(old self, self)
  claim @installed == old @installed
  claim if fails { identical(self, old self) }
  claim if is_valid(old self) { is_safe_change(old self, self) }

  entry = @entry(slot)
  if entry.is_decided_against(value) { fail Refusal.decided }

  @entries.put(slot, Entry { ..entry, decision: value })
  while @is_decided(@first_undecided) { @first_undecided += 1 }
}

fn State.is_decided(self, at: Boundary) -> Bool {
  slot = Slot.of(at) else return false
  @entries.read(slot, entry => entry.decision is not none) == true
}

// ## Trimming

pub type TrimStep =
  | done
  | call_again  // The slots are trimmed, but some of their rows have yet to be freed.

// Trims all the slots before `end`, but frees no more than `max_rows` rows of each table. Only the
// first call for an `end` can be refused, so no other request can stop a long trim partway.
pub fn State.trim_toward(edit self, end: Slot, max_rows: StepSize) -> TrimStep fails Refusal {
  claim succeeds == (end <= ((old @installed)?.id.slot else old @first_undecided))
  claim if fails refusal and is_valid(old self) {
    match old @installed {
      some(installed) => refusal is :uncovered(slot) and slot == installed.id.slot
      none => says_undecided(old self, refusal, end)
    }
  }

  claim if succeeds {
    @first_kept == max(old @first_kept, end)
      and (result is :done) == safety.has_freed_trimmed_rows(self)
  }

  claim if is_valid(old self) { same_promises(old self, self) }
  claim same_votes(old self, self) and same_decisions(old self, self)
  claim @installed == old @installed
  claim if fails { identical(self, old self) }
  claim if is_valid(old self) { is_safe_change(old self, self) }

  match @installed {
    some(installed) => if end > installed.id.slot { fail Refusal.uncovered(installed.id.slot) }
    none => if end > @first_undecided { fail Refusal.undecided(@first_undecided) }
  }

  @first_kept = max(@first_kept, end)
  @first_undecided = max(@first_undecided, end)
  while @is_decided(@first_undecided) { @first_undecided += 1 }
  if not @has_trimmed_rows() { return :done }

  if @outdated_after is not none {
    @free_outdated_promises(max_rows)  // The row that outdates them may be one to be trimmed.
  } else {
    // A standing promise that began in the trimmed slots still covers those that are kept.
    @standing_promises.put(@first_kept, @standing_promise(@first_kept))
    _ = @standing_promises.remove_range(:before(@first_kept), limit: max_rows)
  }

  _ = @entries.remove_range(:before(@first_kept), limit: max_rows)
  if @has_trimmed_rows() { :call_again } else { :done }
}

fn State.has_trimmed_rows(self) -> Bool {
  claim result == not safety.has_freed_trimmed_rows(self)

  not @entries.all().before(@first_kept).limit(1).keys().is_empty()
    or not @standing_promises.all().before(@first_kept).limit(1).keys().is_empty()
}

// ## Repacking

// Saves the rows from `first` up to `end` again, which moves them in memory (repacking.stet).
pub fn State.repack(edit self, first: Slot, end: Boundary) {
  claim safety.same_rows(old self, self)
  claim if is_valid(old self) { is_safe_change(old self, self) }

  for slot in @entries.keys_in(:between(first, end)) {
    @entries.put(slot, @entries.get(slot) else panic("the walk found this row"))
  }

  for slot in @standing_promises.keys_in(:between(first, end)) {
    @standing_promises.put(slot, @standing_promises.get(slot) else panic("the walk found this row"))
  }
}

// ## Snapshots

pub fn State.has_installed_part(self, id: SnapshotId, index: PartIndex) -> Bool {
  claim result == (installed_count(self, id) is some(count) and index < count)

  @installed is some(installed) and installed.id == id and index < installed.count
}

// Refuses a snapshot that can no longer be installed.
fn State.check_wanted(self, id: SnapshotId) fails Refusal {
  @check_kept(id.slot)
  if @installed is some(installed) and installed.supersedes(id) {
    fail Refusal.superseded(installed.id.slot)
  }
}

// Where the snapshot stands, for a part or an install that isn't refused.
pub type Admission = not_installed | already_installed

// Refuses a part that this state rules out, whatever its value.
pub fn State.admit_part(self, id: SnapshotId, index: PartIndex) -> Admission fails Refusal {
  claim succeeds
    == (is_wanted(self, id) and if installed_count(self, id) is some(count) { index < count })
  claim if fails refusal {
    if is_wanted(self, id) { refusal is :conflict } else { says_unwanted(self, refusal, id) }
  }

  claim if succeeds {
    (result is :already_installed) == (installed_count(self, id) is not none)
  }

  @check_wanted(id)
  installed = @installed else return :not_installed
  if installed.id != id { return :not_installed }
  if index >= installed.count { fail Refusal.conflict }
  :already_installed
}

// Refuses an install unless `saved`, the indexes of the snapshot's parts that are on disk, is just
// what it needs.
pub fn State.admit_install(self, snapshot: Snapshot, saved: Set<PartIndex>) -> Admission
    fails Refusal {
  claim succeeds == safety.can_install(self, snapshot, saved)
  claim if fails refusal { safety.says_cannot_install(self, refusal, snapshot, saved) }
  claim if succeeds { (result is :already_installed) == (@installed == snapshot) }

  // The harm to rule out: a snapshot that lacks a part, or that drops one that was confirmed.
  claim if succeeds {
    every index: PartIndex { saved.has(index) == (index < snapshot.count) }
  }

  @check_wanted(snapshot.id)
  if @installed is some(installed) and installed.id == snapshot.id and installed != snapshot {
    fail Refusal.conflict
  }

  if saved.any(index => index >= snapshot.count) { fail Refusal.conflict }
  for index in 0..snapshot.count {
    if not saved.has(index) { fail Refusal.missing(index) }
  }

  if @installed == snapshot { :already_installed } else { :not_installed }
}

// This admits it again, since a trim may have come since.
pub fn State.install(edit self, snapshot: Snapshot, saved: Set<PartIndex>) fails Refusal {
  claim succeeds == safety.can_install(old self, snapshot, saved)
  claim if fails refusal {
    safety.says_cannot_install(old self, refusal, snapshot, saved)
  }

  claim if succeeds {
    every index: PartIndex { saved.has(index) == (index < snapshot.count) }
  }

  claim if succeeds { identical(self, State { ..old self, installed: snapshot }) }
  claim if fails { identical(self, old self) }
  claim if is_valid(old self) { is_safe_change(old self, self) }

  _ = @admit_install(snapshot, saved)
  @installed = snapshot
}

// Where the snapshot stands, for a drop that isn't refused.
pub type DropAdmission = not_superseded | already_superseded

// Refuses to drop the installed snapshot, which may be all that's left of the trimmed slots.
pub fn State.admit_drop(self, id: SnapshotId) -> DropAdmission fails Refusal {
  claim succeeds == (installed_count(self, id) is none)
  claim if fails refusal { refusal is :conflict }
  claim if succeeds {
    (result is :already_superseded)
      == (@installed is some(installed) and safety.is_superseded(id, installed))
  }

  // The harm to rule out: dropping a part that a member who rejoins could ask for.
  claim if succeeds {
    every index: PartIndex { not @has_installed_part(id, index) }
  }

  installed = @installed else return :not_superseded
  if installed.id == id { fail Refusal.conflict }
  if installed.supersedes(id) { :already_superseded } else { :not_superseded }
}
