// Checks that a new leader gets its promise after hundreds of thousands of others. Each of those
// takes a sync, so test/promises.stet makes do with fewer, on a server that's full.
import /test/harness {
  expect_each, expect_lines, expect_reply, kill_server, start_server, stop_server, with_client,
}

fn check_a_new_leader_gets_its_promise() {
  killed = start_server("leader", limit: "64M")
  expect_each(200_000, slot => ("PREPARE-FROM 5 {slot}", "PROMISED-FROM 5 {slot}"))
  with_client(client => expect_reply(edit client, "PREPARE-FROM 6 0", ["PROMISED-FROM 6 0"]))
  kill_server(killed)

  server = start_server("leader", limit: "64M")
  with_client(client => {
    expect_reply(edit client, "ACCEPT 5 0 x", ["REFUSED stale 6"])
    expect_reply(edit client, "ACCEPT 5 199999 x", ["REFUSED stale 6"])
    expect_reply(edit client, "ACCEPT 6 199999 x", ["ACCEPTED 6 199999"])
  })

  stop_server(server)
}

fn check_a_leader_follows_one_that_ran_both_phases() {
  end = 100_000
  value = "v".repeat(100)
  server = start_server("phases", limit: "64M")
  expect_each(3 * end, number => {
    slot = number / 3
    ballot = slot + 1
    match number % 3 {
      0 => ("PREPARE-FROM {ballot} {slot}", "PROMISED-FROM {ballot} {slot}")
      1 => ("ACCEPT {ballot} {slot} {value}", "ACCEPTED {ballot} {slot}")
      else => ("LEARN {slot} {value}", "LEARNED {slot}")
    }
  })

  with_client(client => {
    client.send("PREPARE-FROM 200000 0\n")
    for slot in 0..end {
      expect_lines(edit client, ["VOTE {slot} {slot + 1} {value}", "DECIDED {slot} {value}"])
    }

    expect_lines(edit client, ["PROMISED-FROM 200000 0"])
    expect_reply(edit client, "PREPARE 199999 0", ["REFUSED stale 200000"])
    expect_reply(edit client, "ACCEPT 199999 100000 x", ["REFUSED stale 200000"])
  })

  stop_server(server)
}

fn main() {
  check_a_new_leader_gets_its_promise()
  check_a_leader_follows_one_that_ran_both_phases()
}
