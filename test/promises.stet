// Checks that a full server makes a promise, however many earlier ones it takes the place of.
import tasks
import ./harness {
  expect_each, expect_reply, fill_memory, kill_server, max_value_size, start_server, stop_server,
  with_client,
}

fn main() {
  killed = start_server("data", limit: "64M")
  expect_each(60_000, slot => ("PREPARE-FROM 5 {slot}", "PROMISED-FROM 5 {slot}"))
  value = "x".repeat(max_value_size)
  end = fill_memory(value)
  report = List.filled_by(end - 1, i => "DECIDED {i + 1} {value}")
  with_client(client => expect_reply(edit client, "PREPARE-FROM 7 1", ["ERROR full"]))
  _ = tasks.map_index(28, _ => with_client(client => {
    expect_reply(edit client, "PREPARE-FROM 6 0", report + ["PROMISED-FROM 6 0"])
  }))

  kill_server(killed)

  server = start_server("data", limit: "64M")
  with_client(
    client => for slot in [0, 59_999] {
      expect_reply(edit client, "ACCEPT 5 {slot} x", ["REFUSED stale 6"])
    }
  )

  stop_server(server)
}
