// Checks logs of very many slots, whose reports are sent in pieces.
import tasks
import ./harness {
  expect_lines, expect_reply, fill_memory, kill_server, max_value_size, start_server, stop_server,
  with_client,
}

const client_count = 100

// Many clients decide every second slot of `0..end`, beginning with `first`.
fn learn_every_second_slot(first: Int, end: Int) {
  _ = tasks.map_index(client_count, number => with_client(client => {
    for slot in first + 2 * number..end by 2 * client_count {
      expect_reply(edit client, "LEARN {slot} v{slot}", ["LEARNED {slot}"])
    }
  }))
}

// The log is long enough that each listing is sent in several pieces, and the trim takes steps.
fn check_a_long_log_survives_a_kill() {
  end = 30_000
  killed = start_server("long")
  learn_every_second_slot(1, end)
  with_client(client => expect_reply(edit client, "PREPARE-FROM 7 {end}", [
    "PROMISED-FROM 7 {end}",
  ]))
  kill_server(killed)

  server = start_server("long")
  with_client(client => {
    expect_reply(edit client, "ACCEPT 6 {end} late", ["REFUSED stale 7"])
    expect_reply(edit client, "HOLES 0", List.filled_by(end / 2, i => "HOLE {2 * i} {2 * i}"))
    expect_lines(edit client, ["UNDECIDED-FROM {end}"])
  })

  learn_every_second_slot(0, end)
  with_client(client => {
    expect_reply(edit client, "READ 0 {end}", List.filled_by(end, slot => "DECIDED {slot} v{slot}"))
    expect_lines(edit client, ["END"])
    expect_reply(edit client, "TRIM {end}", ["TRIMMED {end}"])
    expect_reply(edit client, "STATUS", ["STATUS {end} {end}"])
  })

  stop_server(server)
}

// A list of this many holes takes more memory than a full server has to spare.
fn check_a_full_server_lists_every_hole() {
  end = 600_000
  roomy = start_server("holes")
  learn_every_second_slot(1, end)
  stop_server(roomy)

  server = start_server("holes", limit: "64M")
  tail = fill_memory(:decisions, "x".repeat(max_value_size), first: end)
  with_client(client => {
    expect_reply(edit client, "HOLES 0", List.filled_by(end / 2, i => "HOLE {2 * i} {2 * i}"))
    expect_lines(edit client, ["UNDECIDED-FROM {tail}"])
  })

  stop_server(server)
}

fn main() {
  check_a_long_log_survives_a_kill()
  check_a_full_server_lists_every_hole()
}
