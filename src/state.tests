test "a long trim takes effect at once, and frees its rows in steps" {
  var state = State.new()
  for slot in 0..6 {
    _ = state.prepare_from(slot + 1, slot)
    state.learn(slot, "x")
  }

  expect not state.trim_toward(5, max_rows: 3)
  expect state.first_kept == 5 and state.entries.all().keys() == [3, 4, 5]
  expect state.prepare(9, 4) fails :trimmed(5)
  expect state.trim_toward(5, max_rows: 3)
  expect state.first_kept == 5 and state.entries.all().keys() == [5]
  expect state.standing_promises.all().to_list() == [(5, 6)]
}

test "any later trim frees the rows that an unfinished one left" {
  var state = State.new()
  for slot in 0..6 { state.learn(slot, "x") }
  expect not state.trim_toward(5, max_rows: 3)
  expect state.trim_toward(0, max_rows: 3)
  expect state.first_kept == 5 and state.entries.all().keys() == [5]
}
