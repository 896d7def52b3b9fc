test "a long trim takes effect at once, and frees its rows in steps" {
  var state = State.new()
  for slot in 0..6 {
    _ = state.prepare_from(slot + 1, slot)
    state.learn(slot, "x")
  }

  expect not state.trim_toward(5, max_rows: 3)
  expect state.first_kept == 5 and state.entries.all().keys() == [3, 4, 5]
  expect state.prepare(9, 4) fails :trimmed(5)
  expect state.trim_toward(5, max_rows: 3)
  expect state.first_kept == 5 and state.entries.all().keys() == [5]
  expect state.standing_promises.all().to_list() == [(5, 6)]
}

test "an install that comes between the steps of a trim can't stop it" {
  var state = State.new()
  for slot in 0..6 { state.learn(slot, "x") }
  expect not state.trim_toward(5, max_rows: 3)
  expect state.install(snapshot_at(4), Set.of([0])) fails :trimmed(5)
  state.install(snapshot_at(5), Set.of([0]))
  expect state.trim_toward(5, max_rows: 3)
}

test "a trim up to a snapshot takes steps by its rows, however far apart they are" {
  var state = State.new()
  for number in 0..7 { _ = state.prepare_from(number, number * 1_000_000_000) }
  state.install(snapshot_at(paxos.max_slot), Set.of([0]))
  for _ in 0..2 { expect not state.trim_toward(paxos.max_slot, max_rows: 3) }
  expect state.trim_toward(paxos.max_slot, max_rows: 3)
  expect state.standing_promises.all().to_list() == [(paxos.max_slot, 6)]
}

fn snapshot_at(slot: Slot) -> Snapshot { Snapshot { id: SnapshotId { slot, name: "s" }, count: 1 } }

test "any later trim frees the rows that an unfinished one left" {
  var state = State.new()
  for slot in 0..6 { state.learn(slot, "x") }
  expect not state.trim_toward(5, max_rows: 3)
  expect state.trim_toward(0, max_rows: 3)
  expect state.first_kept == 5 and state.entries.all().keys() == [5]
}
