// Reads request lines, and words the refusals. README.md describes the protocol.
import ./paxos { Ballot, Name, PartCount, PartIndex, Refusal, Slot, Snapshot, SnapshotId, Value }
import ./wire

// There's room for a command, two numbers and a name.
pub const max_line_size = paxos.max_value_size + 128

pub type Request =
  | prepare(ballot: Ballot, slot: Slot)
  | prepare_from(ballot: Ballot, first: Slot)
  | accept(ballot: Ballot, slot: Slot, value: Value)
  | learn(slot: Slot, value: Value)
  | read(first: Slot, last: Slot)
  | holes(first: Slot)
  | trim(end: Slot)
  | status
  | put_part(id: SnapshotId, index: PartIndex, value: Value)
  | install(snapshot: Snapshot)
  | snapshot
  | get_part(id: SnapshotId, index: PartIndex)
  | drop(id: SnapshotId)

// Returns none unless the line is exactly one request, with single spaces between its words.
pub fn parse(line: [u8]) -> Request? {
  match (try line.utf8()).split(' ').list() {
    ["PREPARE", ballot, slot] => :prepare(try parse_ballot(ballot), try parse_slot(slot))
    ["PREPARE-FROM", ballot, first] =>
      :prepare_from(try parse_ballot(ballot), try parse_slot(first))
    ["ACCEPT", ballot, slot, value] =>
      :accept(try parse_ballot(ballot), try parse_slot(slot), try Value.of(value))
    ["LEARN", slot, value] => :learn(try parse_slot(slot), try Value.of(value))
    ["READ", first_word, last_word] => {
      first = try parse_slot(first_word)
      last = try parse_slot(last_word)
      if first <= last { :read(first, last) } else { none }
    }
    ["HOLES", first] => :holes(try parse_slot(first))
    ["TRIM", end] => :trim(try parse_slot(end))
    ["STATUS"] => :status
    ["PUT-PART", slot, name, index, value] =>
      :put_part(try parse_id(slot, name), try parse_index(index), try Value.of(value))
    ["INSTALL", slot, name, count] =>
      :install(Snapshot { id: try parse_id(slot, name), count: try parse_count(count) })
    ["SNAPSHOT"] => :snapshot
    ["GET-PART", slot, name, index] => :get_part(try parse_id(slot, name), try parse_index(index))
    ["DROP", slot, name] => :drop(try parse_id(slot, name))
    else => none
  }
}

fn parse_ballot(word: Str) -> Ballot? { Ballot.of(try word.parse_digits(10)) }
fn parse_slot(word: Str) -> Slot? { Slot.of(try word.parse_digits(10)) }
fn parse_index(word: Str) -> PartIndex? { PartIndex.of(try word.parse_digits(10)) }
fn parse_count(word: Str) -> PartCount? { PartCount.of(try word.parse_digits(10)) }

fn parse_id(slot: Str, name: Str) -> SnapshotId? {
  SnapshotId { slot: try parse_slot(slot), name: try Name.of(name) }
}

pub fn refusal_line(refusal: Refusal) -> Text {
  claim result == wire.refusal_line(refusal)

  match refusal {
    :stale(promised) => "REFUSED stale {promised}\n"
    :conflict => "REFUSED conflict\n"
    :decided => "REFUSED decided\n"
    :trimmed(first_kept) => "REFUSED trimmed {first_kept}\n"
    :undecided(slot) => "REFUSED undecided {slot}\n"
    :superseded(slot) => "REFUSED superseded {slot}\n"
    :missing(index) => "REFUSED missing {index}\n"
    :unknown => "REFUSED unknown\n"
    :uncovered(slot) => "REFUSED uncovered {slot}\n"
  }
}
