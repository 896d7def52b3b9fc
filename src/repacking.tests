test "a hold lasts until it's released, whatever other holds do" {
  first = put_on_hold()
  second = put_on_hold()
  first.release()
  expect SharedSchedule.current_holds().keys() == [second.id]
  second.release()
  expect SharedSchedule.current_holds().is_empty()
}

test "what's asked for during a run is left for the next" {
  var schedule = Schedule {}
  schedule.count_trimmed(5)
  first = schedule.ask_for_run()
  running = schedule.pending_bytes()

  schedule.count_trimmed(3)
  second = schedule.ask_for_run()
  schedule.count_trimmed(1)
  schedule.finish_run(running)
  expect schedule.has_finished(first) and not schedule.has_finished(second)
  expect schedule.pending_bytes() == 3 and schedule.bytes_since_last_ask() == 1
}
