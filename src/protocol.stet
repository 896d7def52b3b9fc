// Reads request lines, and words the parts that replies share. README.md describes the protocol.
import ./paxos { Ballot, Refusal, Slot }

pub const max_line_size = 256

pub type Request = | prepare(ballot: Ballot, slot: Slot)

// Returns none unless the line is exactly one request, with single spaces between its words.
pub fn parse(line: [u8]) -> Request? {
  match (try line.utf8()).split(' ').list() {
    ["PREPARE", ballot, slot] => :prepare(try parse_ballot(ballot), try parse_slot(slot))
    else => none
  }
}

fn parse_ballot(word: Str) -> Ballot? { Ballot.of(try word.parse_digits(10)) }
fn parse_slot(word: Str) -> Slot? { Slot.of(try word.parse_digits(10)) }

pub fn refusal_line(refusal: Refusal) -> Text {
  match refusal {
    :stale(promised) => "REFUSED stale {promised}\n"
  }
}
