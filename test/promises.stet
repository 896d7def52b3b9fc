// Checks that a promise is made, however many earlier ones it takes the place of.
import tasks
import ./harness {
  ask, crowd_size, expect_each, expect_lines, expect_reply, fill_memory, keep_memory_full,
  kill_server, max_value_size, start_server, stop_server, with_client,
}

fn check_a_full_server_makes_a_promise() {
  killed = start_server("data", limit: "64M")
  expect_each(60_000, slot => ("PREPARE-FROM 5 {slot}", "PROMISED-FROM 5 {slot}"))
  value = "x".repeat(max_value_size)
  end = keep_memory_full(:decisions, first: fill_memory(:decisions, value, first: 1))
  report = List.filled_by(end - 1, i => "DECIDED {i + 1} {value}")
  with_client(client => expect_reply(edit client, "PREPARE-FROM 7 1", ["ERROR full"]))
  _ = tasks.map_index(crowd_size, _ => with_client(client => {
    expect_reply(edit client, "PREPARE-FROM 6 0", report + ["PROMISED-FROM 6 0"])
  }))

  kill_server(killed)

  server = start_server("data", limit: "64M")
  with_client(
    client => for slot in [0, 59_999] {
      expect_reply(edit client, "ACCEPT 5 {slot} x", ["REFUSED stale 6"])
    }
  )

  stop_server(server)
}

// The second begins among the promises that the first is still freeing.
fn check_a_promise_follows_one_that_is_taking_steps() {
  killed = start_server("race")
  expect_each(30_000, slot => ("PREPARE-FROM 5 {slot}", "PROMISED-FROM 5 {slot}"))
  with_client(first => with_client(second => {
    first.send("PREPARE-FROM 6 0\n")
    first.flush()
    while ask(edit second, "PREPARE 0 0") != "REFUSED stale 6" {}
    expect_reply(edit second, "PREPARE-FROM 7 29000", ["PROMISED-FROM 7 29000"])
    expect_lines(edit first, ["PROMISED-FROM 6 0"])
  }))

  kill_server(killed)

  server = start_server("race")
  with_client(client => {
    expect_reply(edit client, "ACCEPT 5 28999 x", ["REFUSED stale 6"])
    expect_reply(edit client, "ACCEPT 6 29999 x", ["REFUSED stale 7"])
  })

  stop_server(server)
}

fn main() {
  check_a_full_server_makes_a_promise()
  check_a_promise_follows_one_that_is_taking_steps()
}
