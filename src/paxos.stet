// The words of Paxos. Each range is part of a type, so it's checked once, where a value is read
// from a request or from the disk.

pub const max_slot = 999_999_999_999_999_999

// An entry holds two, and the store is slow with rows over 1 MB.
pub const max_value_size = 256 << 10

pub type Slot = Int where 0 <= it <= max_slot
pub type Boundary = Int where 0 <= it <= max_slot + 1  // a slot, or the end of the whole log
pub type Ballot = Int where it >= 0

// A value is one word of a line, and means nothing to the acceptor.
pub type Value = Text
  where 1 <= it.size <= max_value_size and it.bytes.all(byte => byte is '!'..='~')

pub data Vote { ballot: Ballot, value: Value }

// All that the acceptor remembers about one slot.
pub data Entry {
  promised: Ballot = 0,  // No ballot is lower than 0, so that stands for no promise.
  vote: Vote? = none,    // the latest one
  decision: Value? = none,
} where (vote?.ballot else 0) <= promised

pub fn Entry.value_bytes(self) -> Size { (@vote?.value.size else 0) + (@decision?.size else 0) }

pub fn Entry.is_decided_against(self, value: Value) -> Bool {
  @decision is some(decision) and decision != value
}

// A run of slots that aren't known to be decided.
pub data Hole { first: Slot, last: Slot } where first <= last

// The slots that a new leader has to fill: the holes, and every slot from `tail` on. There may
// be more holes than would fit in memory, so only claims have the list.
pub data Undecided { holes: ProofOnly<List<Hole>>, tail: Boundary }

const max_name_size = 64
const max_parts = 4096

pub type Name = Text where 1 <= it.size <= max_name_size and it.bytes.all(byte => byte is '!'..='~')

pub type PartIndex = Int where 0 <= it < max_parts
pub type PartCount = Int where 1 <= it <= max_parts

// A snapshot of the service stands for every slot before its own.
pub data SnapshotId { slot: Slot, name: Name }
pub data Snapshot { id: SnapshotId, count: PartCount }

// Whether another snapshot can never be installed once this one has been.
pub fn Snapshot.supersedes(self, other: SnapshotId) -> Bool {
  other.slot <= @id.slot and other != @id
}

// Why the acceptor said no. A refused request changes nothing.
pub type Refusal =
  | stale(promised: Ballot)    // A higher ballot has been promised.
  | conflict                   // It contradicts this ballot's vote, a saved part or an install.
  | decided                    // The slot has been decided with another value.
  | trimmed(first_kept: Slot)  // The request reaches into history that's gone.
  | undecided(slot: Slot)      // A trim would remove this slot, which isn't known to be decided.
  | superseded(slot: Slot)     // The installed snapshot, for this slot, rules that one out.
  | missing(index: PartIndex)  // An install lacks this part.
  | unknown                    // That isn't a part of the installed snapshot.
  | uncovered(slot: Slot)      // A trim would pass the installed snapshot, for this slot.
