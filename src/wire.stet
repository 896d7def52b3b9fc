// The bytes of each reply, as README.md gives them. Only claims use these, and they call none of
// the code that writes a reply.
import ./paxos { Ballot, Entry, Slot, Vote }
import ./state { Entries, State }

// ## Reports

spec fn vote_line(slot: Slot, vote: Vote) -> [u8] { "VOTE {slot} {vote.ballot} {vote.value}\n" }

pub spec fn slot_lines(slot: Slot, entry: Entry) -> [u8] {
  voted: [u8] = if entry.vote is some(vote) { vote_line(slot, vote) } else { "" }
  decided: [u8] = if entry.decision is some(value) { "DECIDED {slot} {value}\n" } else { "" }
  voted + decided
}

// The lines of every slot from `first` to `last`, in order.
pub spec fn report(entries: Entries, first: Slot, last: Int) -> [u8] {
  decreases last + 1
  claim result.size == 0 or result[result.size - 1] == '\n'

  if not first <= last <= paxos.max_slot { return [] }
  slot: Slot = last
  lines: [u8] = if entries.row(slot) is some(entry) { slot_lines(slot, entry) } else { "" }
  report(entries, first, last - 1) + lines
}

pub proof fn empty_slots_add_nothing(entries: Entries, first: Slot, done: Int, last: Int) {
  require first - 1 <= done <= last <= paxos.max_slot
  require every slot: Slot {
    if done < slot <= last { entries.row(slot) is none }
  }

  claim report(entries, first, last) == report(entries, first, done)
  decreases last + 1

  if done < last { empty_slots_add_nothing(entries, first, done, last - 1) }
}

spec fn has_line_at(lines: [u8], line: [u8], at: Int) -> Bool {
  0 <= at and appears_at(lines, line, at) and (at == 0 or lines[at - 1] == '\n')
}

// The harm to rule out: a proposer that misses a vote may replace a value that was chosen.
pub proof fn no_vote_is_left_out(entries: Entries, first: Slot, slot: Slot, last: Slot) {
  require first <= slot <= last
  claim if entries.row(slot)?.vote is some(vote) {
    has_line_at(
      report(entries, first, last),
      vote_line(slot, vote),
      report(entries, first, slot - 1).size,
    )
  }

  decreases last

  if slot < last { no_vote_is_left_out(entries, first, slot, last - 1) }
}

// ## Whole replies
// Each says that the request was put to the state, and that these bytes tell what came of it.

pub spec fn answers_prepare(sent: [u8], ballot: Ballot, slot: Slot) -> Bool {
  any State.prepare(_, asked_ballot, asked_slot) returned entry {
    (asked_ballot, asked_slot) == (ballot, slot)
      and sent == slot_lines(slot, entry) + "PROMISED {ballot} {slot}\n"
  }
}

pub spec fn answers_prepare_from(sent: [u8], ballot: Ballot, first: Slot) -> Bool {
  any State.prepare_from(_, asked_ballot, asked_first) returned entries {
    (asked_ballot, asked_first) == (ballot, first)
      and sent == report(entries, first, paxos.max_slot) + "PROMISED-FROM {ballot} {first}\n"
  }
}
