test "a long trim goes in steps, and frees the rows of each" {
  var state = State.new()
  for slot in 0..6 {
    _ = state.prepare_from(slot + 1, slot)
    state.learn(slot, "x")
  }

  expect not state.trim_toward(5, max_slots: 3)
  expect state.first_kept == 3 and state.entries.all().keys() == [3, 4, 5]
  expect state.trim_toward(5, max_slots: 3)
  expect state.first_kept == 5 and state.entries.all().keys() == [5]
  expect state.standing_promises.all().to_list() == [(5, 6)]
}
