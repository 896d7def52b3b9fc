// Writes the lines that list entries and holes.
import server/listener
import ./paxos { Boundary, Entry, Hole, Refusal, Slot, Undecided }
import ./repacking
import ./reply { Reply }
import ./safety { decision_in, is_in_a_hole, is_valid, says_trimmed }
import ./state { Entries, State }
import ./wire

// The values are added from where they are, since a copy would be held until the client had read
// it.
pub fn add_entry(
  edit connection: listener.Connection,
  edit reply: Reply,
  slot: Slot,
  entry: Entry,
) {
  claim if succeeds {
    reply.written() == old reply.written() + wire.slot_lines(slot, entry)
  }

  if entry.vote is some(vote) {
    reply.add_line(edit connection, "VOTE {slot} {vote.ballot} ", vote.value)
  }

  if entry.decision is some(value) { reply.add_line(edit connection, "DECIDED {slot} ", value) }
}

pub fn add_entries(
  edit connection: listener.Connection,
  edit reply: Reply,
  entries: Entries,
  first: Slot,
  last: Slot,
) {
  claim if succeeds {
    reply.written() == old reply.written() + wire.report(entries, first, last)
  }

  hold = repacking.put_on_hold()
  spec var done: Int = first - 1
  for row in entries.all().from(first).through(last) {
    invariant done == first - 1 or first <= done <= last
    invariant reply.written() == old reply.written() + wire.report(entries, first, done)
    invariant every slot: Slot {
      identical(
        _rest.rows_left().get(slot),
        if done < slot <= last { entries.row(slot) } else { none },
      )
    }

    slot = row.key()
    proof wire.empty_slots_add_nothing(entries, first, done, slot - 1)
    _ = entries.read(slot, entry => add_entry(edit connection, edit reply, slot, entry))
    spec done = slot
  }

  hold.release()
  if first <= last {
    proof wire.empty_slots_add_nothing(entries, first, done, last)
  }
}

// Adds the line of each hole from `first` on, as it's found.
pub fn add_holes(
  edit connection: listener.Connection,
  edit reply: Reply,
  saved: State,
  first: Slot,
) -> Undecided {
  claim (fails Refusal(_)) == (first < saved.first_kept)
  claim if fails Refusal(refusal) {
    says_trimmed(saved, refusal) and listener.Connection.send never called
  }

  claim if succeeds {
    reply.written() == old reply.written() + wire.hole_lines(result.holes)
  }

  claim if succeeds and is_valid(saved) {
    every slot: Slot {
      (slot >= result.tail or is_in_a_hole(result.holes, slot))
        == (slot >= first and decision_in(saved, slot) is none)
    }
  }

  entries = saved.entries_to_report(first)
  hold = repacking.put_on_hold()
  spec var holes = List<Hole>()
  var next: Boundary = max(first, saved.first_undecided)
  for row in entries.all().from(next) {
    invariant next >= first
    invariant reply.written() == old reply.written() + wire.hole_lines(holes)
    invariant if is_valid(saved) {
      every slot: Slot {
        is_in_a_hole(holes, slot) == (first <= slot < next and decision_in(saved, slot) is none)
      }
    }

    invariant every slot: Slot {
      if slot >= next and decision_in(saved, slot) is not none {
        _rest.rows_left().get(slot) is not none
      }
    }

    invariant every slot: Slot {
      if _rest.rows_left().get(slot) is not none { slot >= next }
    }

    if row.read(entry => entry.decision is none) { continue }
    slot = row.key()
    if next < slot {
      reply.add(edit connection, "HOLE {next} {slot - 1}\n")
      spec holes = holes + [Hole { first: next, last: slot - 1 }]
    }

    next = slot + 1
  }

  hold.release()
  Undecided { holes: proof_only(holes), tail: next }
}
