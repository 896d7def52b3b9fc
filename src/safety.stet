// What every change to the acceptor has to preserve, and what each refusal means, in terms of the
// stored rows alone. Only claims use these, and they call none of the code that they judge.
import ./paxos { Ballot, Hole, PartIndex, Refusal, Slot, Snapshot, SnapshotId, Value, Vote }
import ./state { State }

pub spec fn vote_in(state: State, slot: Slot) -> Vote? { state.entries.row(slot)?.vote }
pub spec fn decision_in(state: State, slot: Slot) -> Value? { state.entries.row(slot)?.decision }

// Whether no promise that covers the slot is higher than this ballot.
pub spec fn is_open(state: State, slot: Slot, ballot: Ballot) -> Bool {
  (state.entries.row(slot)?.promised else 0) <= ballot
    and standing_promises_allow(state, slot, ballot)
}

pub spec fn standing_promises_allow(state: State, slot: Slot, ballot: Ballot) -> Bool {
  every first: Slot {
    if first <= slot and state.standing_promises.row(first) is some(promised) { promised <= ballot }
  }
}

// Whether every lower ballot is shut out of the slot.
pub spec fn is_promised(state: State, slot: Slot, ballot: Ballot) -> Bool {
  every lower: Ballot {
    if lower < ballot { not is_open(state, slot, lower) }
  }
}

pub spec fn is_in_a_hole(holes: [Hole], slot: Slot) -> Bool {
  any hole in holes { hole.first <= slot <= hole.last }
}

// ## Snapshots

// How many parts this snapshot has, if it's the installed one.
pub spec fn installed_count(state: State, id: SnapshotId) -> Int? {
  if state.installed is some(installed) and installed.id == id { installed.count } else { none }
}

pub spec fn is_superseded(id: SnapshotId, by: Snapshot) -> Bool {
  id.slot < by.id.slot or (id.slot == by.id.slot and id.name != by.id.name)
}

pub spec fn is_wanted(state: State, id: SnapshotId) -> Bool {
  id.slot >= state.first_kept
    and if state.installed is some(installed) { not is_superseded(id, installed) }
}

// Whether an install would leave out a saved part, or change the installed snapshot's count.
pub spec fn is_in_conflict(state: State, snapshot: Snapshot, saved: Set<PartIndex>) -> Bool {
  (any index: PartIndex { saved.has(index) and index >= snapshot.count })
    or (installed_count(state, snapshot.id) is some(count) and count != snapshot.count)
}

pub spec fn has_parts_before(saved: Set<PartIndex>, end: Int) -> Bool {
  every index: PartIndex {
    if index < end { saved.has(index) }
  }
}

pub spec fn can_install(state: State, snapshot: Snapshot, saved: Set<PartIndex>) -> Bool {
  is_wanted(state, snapshot.id)
    and not is_in_conflict(state, snapshot, saved)
    and has_parts_before(saved, snapshot.count)
}

// ## Valid states

pub spec fn is_valid(state: State) -> Bool {
  standing_promises_rise(state) and boundaries_are_right(state) and leaves_no_gap(state)
}

// Once there's a snapshot, a newcomer can get every slot from it or from those that are kept.
pub spec fn leaves_no_gap(state: State) -> Bool {
  if state.installed is some(installed) { state.first_kept <= installed.id.slot }
}

// They rise as far as `outdated_after`, and none beyond it is higher than the one that's there.
pub spec fn standing_promises_rise(state: State) -> Bool {
  (every slot: Slot {
    if slot <= (state.outdated_after else slot)
        and state.standing_promises.row(slot) is some(ballot) {
      standing_promises_allow(state, slot, ballot)
    }
  })
    and if state.outdated_after is some(last_in_force) {
      state.standing_promises.row(last_in_force) is some(highest)
        and standing_promises_allow(state, paxos.max_slot, highest)
    }
}

pub spec fn boundaries_are_right(state: State) -> Bool {
  state.first_kept <= state.first_undecided and every slot: Slot {
    if state.first_kept <= slot <= state.first_undecided {
      (decision_in(state, slot) is none) == (slot == state.first_undecided)
    }
  }
}

pub proof fn a_new_state_is_valid() { claim is_valid(State.new()) }

// ## Safe changes

// A ballot that's shut out of a slot stays shut out, for as long as the slot is kept.
pub spec fn keeps_promises(before: State, after: State) -> Bool {
  every slot: Slot, ballot: Ballot {
    if slot >= after.first_kept and is_open(after, slot, ballot) { is_open(before, slot, ballot) }
  }
}

// A vote only gives way to one with a higher ballot, which no promise shuts out.
pub spec fn keeps_votes(before: State, after: State) -> Bool {
  every slot: Slot {
    if slot >= after.first_kept and vote_in(after, slot) != vote_in(before, slot) {
      vote_in(after, slot) is some(vote)
        and is_open(before, slot, vote.ballot)
        and if vote_in(before, slot) is some(earlier) { earlier.ballot < vote.ballot }
    }
  }
}

pub spec fn keeps_decisions(before: State, after: State) -> Bool {
  every slot: Slot {
    if slot >= after.first_kept and decision_in(before, slot) is some(value) {
      decision_in(after, slot) == value
    }
  }
}

// A slot is only trimmed if it's decided or the installed snapshot covers it. It never comes back.
pub spec fn trims_only_finished(before: State, after: State) -> Bool {
  before.first_kept <= after.first_kept and every slot: Slot {
    if before.first_kept <= slot < after.first_kept {
      decision_in(before, slot) is not none
        or (before.installed is some(installed) and slot < installed.id.slot)
    }
  }
}

// A snapshot only gives way to one for a later slot.
pub spec fn keeps_snapshot(before: State, after: State) -> Bool {
  if before.installed is some(earlier) {
    after.installed is some(later) and (later == earlier or later.id.slot > earlier.id.slot)
  }
}

// A trim may leave rows for its next step to free, but no change gives a trimmed slot a new one.
pub spec fn adds_no_trimmed_rows(before: State, after: State) -> Bool {
  every slot: Slot {
    if slot < before.first_kept and before.entries.row(slot) is none {
      after.entries.row(slot) is none
    }
  }
}

pub spec fn has_freed_trimmed_rows(state: State) -> Bool {
  every slot: Slot {
    if slot < state.first_kept {
      state.entries.row(slot) is none and state.standing_promises.row(slot) is none
    }
  }
}

pub spec fn is_safe_change(before: State, after: State) -> Bool {
  is_valid(after)
    and keeps_promises(before, after)
    and keeps_votes(before, after)
    and keeps_decisions(before, after)
    and trims_only_finished(before, after)
    and keeps_snapshot(before, after)
    and adds_no_trimmed_rows(before, after)
}

// The harm to rule out: discarding the parts of a snapshot that's installed, or ever will be.
pub proof fn superseded_is_for_good(before: State, after: State, id: SnapshotId) {
  require is_safe_change(before, after)
  require before.installed is some(installed) and is_superseded(id, installed)
  claim after.installed is some(installed) and is_superseded(id, installed) and installed.id != id
}

// ## Changing nothing else
// A safe change could still do more than it was asked to. These say what it leaves alone, among the
// slots that are kept.

pub spec fn same_promises(before: State, after: State) -> Bool {
  every slot: Slot, ballot: Ballot {
    if slot >= after.first_kept {
      is_open(after, slot, ballot) == is_open(before, slot, ballot)
    }
  }
}

// Lower ballots are shut out of the slots from `first` to `last`. No other ballot is, in any slot.
pub spec fn promises_just(
  before: State,
  after: State,
  promised: Ballot,
  first: Slot,
  last: Slot,
) -> Bool {
  every slot: Slot, ballot: Ballot {
    if first <= slot <= last {
      is_open(after, slot, ballot) == (ballot >= promised)
    } else {
      is_open(after, slot, ballot) == is_open(before, slot, ballot)
    }
  }
}

pub spec fn same_votes(before: State, after: State) -> Bool {
  every slot: Slot {
    if slot >= after.first_kept { vote_in(after, slot) == vote_in(before, slot) }
  }
}

pub spec fn votes_only_in(before: State, after: State, asked: Slot) -> Bool {
  every slot: Slot {
    if slot != asked { vote_in(after, slot) == vote_in(before, slot) }
  }
}

pub spec fn same_decisions(before: State, after: State) -> Bool {
  every slot: Slot {
    if slot >= after.first_kept { decision_in(after, slot) == decision_in(before, slot) }
  }
}

pub spec fn decides_only(before: State, after: State, asked: Slot) -> Bool {
  every slot: Slot {
    if slot != asked { decision_in(after, slot) == decision_in(before, slot) }
  }
}

// Nothing at all has changed, even among the trimmed slots.
pub spec fn same_rows(before: State, after: State) -> Bool {
  (every slot: Slot {
    after.entries.row(slot) == before.entries.row(slot)
      and after.standing_promises.row(slot) == before.standing_promises.row(slot)
  })
    and after.outdated_after == before.outdated_after
    and after.first_kept == before.first_kept
    and after.first_undecided == before.first_undecided
    and after.installed == before.installed
}

// ## Refusals
// A proposer acts on a refusal's number, so these say just what it is.

pub spec fn says_trimmed(state: State, refusal: Refusal) -> Bool {
  refusal is :trimmed(first_kept) and first_kept == state.first_kept
}

// The number is the lowest ballot that all the slots from `first` to `last` are open to. So a
// proposer that reaches it isn't refused as stale again, unless a rival has been there since.
pub spec fn says_stale(state: State, refusal: Refusal, first: Slot, last: Slot) -> Bool {
  refusal is :stale(promised)
    and (every slot: Slot {
      if first <= slot <= last { is_open(state, slot, promised) }
    })
    and any slot: Slot { first <= slot <= last and is_promised(state, slot, promised) }
}

// The number is the first slot that stands in the way of a trim up to `end`.
pub spec fn says_undecided(state: State, refusal: Refusal, end: Slot) -> Bool {
  refusal is :undecided(hole)
    and state.first_kept <= hole < end
    and decision_in(state, hole) is none
    and every slot: Slot {
      if state.first_kept <= slot < hole { decision_in(state, slot) is not none }
    }
}

// A snapshot that isn't wanted is told that it's trimmed, or else which slot supersedes it.
pub spec fn says_unwanted(state: State, refusal: Refusal, id: SnapshotId) -> Bool {
  if id.slot < state.first_kept {
    says_trimmed(state, refusal)
  } else {
    refusal is :superseded(slot) and state.installed?.id.slot == slot
  }
}

pub spec fn says_missing(refusal: Refusal, saved: Set<PartIndex>) -> Bool {
  refusal is :missing(index) and not saved.has(index) and has_parts_before(saved, index)
}

pub spec fn says_cannot_install(
  state: State,
  refusal: Refusal,
  snapshot: Snapshot,
  saved: Set<PartIndex>,
) -> Bool {
  if not is_wanted(state, snapshot.id) {
    says_unwanted(state, refusal, snapshot.id)
  } else if is_in_conflict(state, snapshot, saved) {
    refusal is :conflict
  } else {
    says_missing(refusal, saved)
  }
}
