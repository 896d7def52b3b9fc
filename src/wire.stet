// The bytes of each reply, as README.md gives them. Only claims use these, and they call none of
// the code that writes a reply.
import server/saved_state { Database }
import ./paxos { Ballot, Entry, Hole, Refusal, Slot, Vote }
import ./protocol { Request }
import ./reports
import ./snapshots
import ./state { Entries, State }

// ## Reports

spec fn vote_line(slot: Slot, vote: Vote) -> [u8] { "VOTE {slot} {vote.ballot} {vote.value}\n" }

pub spec fn slot_lines(slot: Slot, entry: Entry) -> [u8] {
  voted: [u8] = if entry.vote is some(vote) { vote_line(slot, vote) } else { "" }
  decided: [u8] = if entry.decision is some(value) { "DECIDED {slot} {value}\n" } else { "" }
  voted + decided
}

// The lines of every slot from `first` to `last`, in order.
pub spec fn report(entries: Entries, first: Slot, last: Int) -> [u8] {
  decreases last + 1
  claim result.size == 0 or result[result.size - 1] == '\n'

  if not first <= last <= paxos.max_slot { return [] }
  slot: Slot = last
  lines: [u8] = if entries.row(slot) is some(entry) { slot_lines(slot, entry) } else { "" }
  report(entries, first, last - 1) + lines
}

pub proof fn empty_slots_add_nothing(entries: Entries, first: Slot, done: Int, last: Int) {
  require first - 1 <= done <= last <= paxos.max_slot
  require every slot: Slot {
    if done < slot <= last { entries.row(slot) is none }
  }

  claim report(entries, first, last) == report(entries, first, done)
  decreases last + 1

  if done < last { empty_slots_add_nothing(entries, first, done, last - 1) }
}

spec fn has_line_at(lines: [u8], line: [u8], at: Int) -> Bool {
  0 <= at and appears_at(lines, line, at) and (at == 0 or lines[at - 1] == '\n')
}

// The harm to rule out: a proposer that misses a vote may replace a value that was chosen.
pub proof fn no_vote_is_left_out(entries: Entries, first: Slot, slot: Slot, last: Slot) {
  require first <= slot <= last
  claim if entries.row(slot)?.vote is some(vote) {
    has_line_at(
      report(entries, first, last),
      vote_line(slot, vote),
      report(entries, first, slot - 1).size,
    )
  }

  decreases last

  if slot < last { no_vote_is_left_out(entries, first, slot, last - 1) }
}

pub spec fn hole_lines(holes: [Hole]) -> [u8] {
  holes.flat_map(hole => "HOLE {hole.first} {hole.last}\n".bytes)
}

// ## Whole replies

// Whether the request was put to the state, and these bytes tell just what came of it.
pub spec fn confirms(sent: [u8], request: Request) -> Bool {
  match request {
    :prepare(ballot, slot) => any State.prepare(_, its_ballot, its_slot) returned entry {
      (its_ballot, its_slot) == (ballot, slot)
        and sent == slot_lines(slot, entry) + "PROMISED {ballot} {slot}\n"
    }
    :prepare_from(ballot, first) => any State.prepare_from(_, its_ballot, its_first) returned step {
      step is :done(entries)
        and (its_ballot, its_first) == (ballot, first)
        and sent == report(entries, first, paxos.max_slot) + "PROMISED-FROM {ballot} {first}\n"
    }
    :accept(ballot, slot, value) =>
      State.accept(_, ballot, slot, value) returned _ and sent == "ACCEPTED {ballot} {slot}\n"
    :learn(slot, value) => State.learn(_, slot, value) returned _ and sent == "LEARNED {slot}\n"
    :read(first, last) => any State.entries_to_report(_, its_first) returned entries {
      its_first == first and sent == report(entries, first, last) + "END\n"
    }
    :holes(first) => any reports.add_holes(_, _, _, its_first) returned undecided {
      its_first == first
        and sent == hole_lines(undecided.holes) + "UNDECIDED-FROM {undecided.tail}\n"
    }
    :trim(end) => State.trim_toward(_, end) returned :done and sent == "TRIMMED {end}\n"
    :status => any Database<State>.state returned saved {
      sent == "STATUS {saved.first_kept} {saved.first_undecided}\n"
    }
    :put_part(id, index, value) => snapshots.put_part(_, id, index, value) returned _
      and sent == "STORED {id.slot} {id.name} {index}\n"
    :install(snapshot) => snapshots.install(_, snapshot) returned _
      and sent == "INSTALLED {snapshot.id.slot} {snapshot.id.name} {snapshot.count}\n"
    :snapshot => any Database<State>.state returned saved {
      match saved.installed {
        some(snapshot) =>
          sent == "SNAPSHOT {snapshot.id.slot} {snapshot.id.name} {snapshot.count}\n"
        none => sent == "NO-SNAPSHOT\n"
      }
    }
    :get_part(id, index) => any snapshots.get_part(_, its_id, its_index) returned value {
      (its_id, its_index) == (id, index) and sent == "PART {id.slot} {id.name} {index} {value}\n"
    }
    :drop(id) => snapshots.drop(_, id) returned _ and sent == "DROPPED {id.slot} {id.name}\n"
  }
}

pub spec fn refusal_line(refusal: Refusal) -> [u8] {
  match refusal {
    :trimmed(slot) => "REFUSED trimmed {slot}\n"
    :stale(ballot) => "REFUSED stale {ballot}\n"
    :decided => "REFUSED decided\n"
    :conflict => "REFUSED conflict\n"
    :undecided(slot) => "REFUSED undecided {slot}\n"
    :superseded(slot) => "REFUSED superseded {slot}\n"
    :missing(index) => "REFUSED missing {index}\n"
    :unknown => "REFUSED unknown\n"
    :uncovered(slot) => "REFUSED uncovered {slot}\n"
  }
}
