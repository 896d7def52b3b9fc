import random

test "a long trim takes effect at once, and frees its rows in steps" {
  var state = State.new()
  for slot in 0..6 {
    _ = state.prepare_from(slot + 1, slot, max_rows: 3)
    state.learn(slot, "x")
  }

  expect state.trim_toward(5, max_rows: 3) is :call_again
  expect state.first_kept == 5 and state.entries.all().keys() == [3, 4, 5]
  expect state.prepare(9, 4) fails :trimmed(5)
  expect state.trim_toward(5, max_rows: 3) is :done
  expect state.first_kept == 5 and state.entries.all().keys() == [5]
  expect state.standing_promises.all().to_list() == [(5, 6)]
}

test "an install that comes between the steps of a trim can't stop it" {
  var state = State.new()
  for slot in 0..6 { state.learn(slot, "x") }
  expect state.trim_toward(5, max_rows: 3) is :call_again
  expect state.install(snapshot_at(4), Set.of([0])) fails :trimmed(5)
  state.install(snapshot_at(5), Set.of([0]))
  expect state.trim_toward(5, max_rows: 3) is :done
}

test "a trim up to a snapshot takes steps by its rows, however far apart they are" {
  var state = State.new()
  for number in 0..7 {
    _ = state.prepare_from(number, number * 1_000_000_000, max_rows: 3)
  }

  state.install(snapshot_at(paxos.max_slot), Set.of([0]))
  for _ in 0..2 {
    expect state.trim_toward(paxos.max_slot, max_rows: 3) is :call_again
  }

  expect state.trim_toward(paxos.max_slot, max_rows: 3) is :done
  expect state.standing_promises.all().to_list() == [(paxos.max_slot, 6)]
}

fn snapshot_at(slot: Slot) -> Snapshot { Snapshot { id: SnapshotId { slot, name: "s" }, count: 1 } }

test "any later trim frees the rows that an unfinished one left" {
  var state = State.new()
  for slot in 0..6 { state.learn(slot, "x") }
  expect state.trim_toward(5, max_rows: 3) is :call_again
  expect state.trim_toward(0, max_rows: 3) is :done
  expect state.first_kept == 5 and state.entries.all().keys() == [5]
}

test "a promise takes effect at once, and frees those that it outdates in steps" {
  var state = State.new()
  for slot in 0..8 { _ = state.prepare_from(slot + 1, slot, max_rows: 3) }
  expect state.prepare_from(20, 1, max_rows: 3) is :done(_)
  expect state.standing_promises.all().keys() == [0, 1, 5, 6, 7]
  expect state.accept(19, each(1, 4, 5, 7, paxos.max_slot), "x") fails :stale(20)

  // One that begins further on has to wait for that, unless it's refused.
  expect state.prepare_from(19, 6, max_rows: 3) fails :stale(20)
  expect state.prepare_from(21, 6, max_rows: 3) is :call_again
  while state.outdated_after is not none { state.free_outdated_promises(max_rows: 3) }
  expect state.prepare_from(21, 6, max_rows: 3) is :done(_)
  expect state.standing_promises.all().to_list() == [(0, 1), (1, 20), (6, 21)]
}

test "however promises, trims and their steps are mixed, each slot has its highest promise" (
  seed: u64,
) {
  var rng = random.new(seed), state = State.new(), highest: List<Ballot> = List.filled(40, 0)
  state.install(snapshot_at(39), Set.of([0]))
  var next: Slot = 0
  for ballot in 1..80 {
    // Most promises begin just after the one before, so that they pile up.
    first: Slot = if rng.below(6) == 0 { rng.below(40) } else { next }
    match rng.below(10) {
      0 => _ = state.trim_toward(rng.below(ballot / 2 + 1), max_rows: 2)
      1 | 2 => state.free_outdated_promises(max_rows: 2)
      else => if first >= state.first_kept
          and state.prepare_from(ballot, first, max_rows: 2) is :done(_) {
        for slot in first..40 { highest[slot] = ballot }
        next = (first + 1) % 40
      }
    }

    for slot in state.first_kept..40 {
      promised = state.prepare(0, slot).promised catch :stale(higher) { higher }
      expect promised == highest[slot]
    }
  }

  while state.trim_toward(39, max_rows: 2) is :call_again {}
  expect state.standing_promises.all().keys().all(slot => slot == 39)
}
