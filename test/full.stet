// Checks what a server whose memory is full still answers, and that it can make room.
import tasks
import server/listener
import ./harness {
  crowd_size, expect_lines, expect_reply, fill_memory, keep_memory_full, max_value_size,
  start_server, stop_server, with_client,
}

const far_slot = 1_000_000  // beyond those that it takes to fill the memory

// The memory is full, slot 3 is decided, and `far_slot` has a vote for red in ballot 5.
fn check_refusals_come_before_full(edit client: listener.Connection) {
  largest = "y".repeat(max_value_size)
  for (request, reply) in [
    ("LEARN 3 y", "REFUSED decided"),
    ("LEARN 3 {largest}", "REFUSED decided"),
    ("ACCEPT 9 3 y", "REFUSED decided"),
    ("PREPARE 4 {far_slot}", "REFUSED stale 5"),
    ("PREPARE-FROM 4 3", "REFUSED stale 5"),
    ("ACCEPT 4 {far_slot} blue", "REFUSED stale 5"),
    ("ACCEPT 5 {far_slot} blue", "REFUSED conflict"),
    ("TRIM 3", "REFUSED undecided 0"),

    // Nothing else is wrong with these, and the promise and the report that follow show that they
    // left no trace.
    ("PREPARE 9 {far_slot}", "ERROR full"),
    ("PREPARE-FROM 9 3", "ERROR full"),
    ("ACCEPT 9 {far_slot} blue", "ERROR full"),
    ("LEARN {far_slot} red", "ERROR full"),
  ] {
    expect_reply(edit client, request, [reply])
  }
}

// There's no memory to spare for requests that wait with their values, so they mustn't queue up
// behind the changes to the oldest slot.
fn check_a_crowd_is_answered_when_full() {
  largest = "y".repeat(max_value_size)
  _ = tasks.map_index(crowd_size, number => with_client(client => {
    for _ in 0..40 {
      if number == 0 { expect_reply(edit client, "PREPARE 5 0", ["PROMISED 5 0"]) }
      expect_reply(edit client, "LEARN {far_slot} {largest}", ["ERROR full"])
      expect_reply(edit client, "LEARN 3 {largest}", ["REFUSED decided"])
    }
  }))
}

// Fills the memory with the largest values, behind a hole in the oldest slot.
fn check_a_full_server_can_make_room() {
  server = start_server("full", limit: "64M")
  value = "x".repeat(max_value_size)
  with_client(client => expect_reply(edit client, "ACCEPT 5 {far_slot} red", [
    "ACCEPTED 5 {far_slot}",
  ]))
  end = keep_memory_full(:decisions, first: fill_memory(:decisions, value, first: 1))
  with_client(client => check_refusals_come_before_full(edit client))
  check_a_crowd_is_answered_when_full()

  with_client(client => {
    client.send("PREPARE-FROM 5 0\n")
    for slot in 1..end { expect_lines(edit client, ["DECIDED {slot} {value}"]) }
    expect_lines(edit client, ["VOTE {far_slot} 5 red", "PROMISED-FROM 5 0"])
    expect_reply(edit client, "ACCEPT 5 0 {value}", ["ACCEPTED 5 0"])
    expect_reply(edit client, "LEARN 0 {value}", ["LEARNED 0"])
    expect_reply(edit client, "TRIM {end}", ["TRIMMED {end}"])
    for slot in end..end + 10 {
      expect_reply(edit client, "LEARN {slot} {value}", ["LEARNED {slot}"])
    }
  })

  stop_server(server)
}

// Slot 1 is a hole, and it can't become the oldest slot while the snapshot is for slot 0.
fn check_a_later_snapshot_lets_a_full_server_fill_a_later_hole() {
  server = start_server("later-hole", limit: "64M")
  with_client(client => {
    expect_reply(edit client, "PUT-PART 0 s 0 x", ["STORED 0 s 0"])
    expect_reply(edit client, "INSTALL 0 s 1", ["INSTALLED 0 s 1"])
    expect_reply(edit client, "LEARN 0 a", ["LEARNED 0"])
    _ = keep_memory_full(:votes, first: fill_memory(:votes, "v".repeat(1000), first: 2))

    expect_reply(edit client, "LEARN 1 b", ["ERROR full"])
    expect_reply(edit client, "TRIM 1", ["REFUSED uncovered 0"])
    expect_reply(edit client, "PUT-PART 1 t 0 x", ["STORED 1 t 0"])
    expect_reply(edit client, "INSTALL 1 t 1", ["INSTALLED 1 t 1"])
    expect_reply(edit client, "TRIM 1", ["TRIMMED 1"])
    expect_reply(edit client, "LEARN 1 b", ["LEARNED 1"])
    expect_reply(edit client, "STATUS", ["STATUS 1 2"])
  })

  stop_server(server)
}

// Many clients send the request at once, and each waits for `pause` before it reads.
fn expect_crowd_gets(request: Str, lines: [Text], pause: Duration = 0s) {
  _ = tasks.map_index(crowd_size, _ => with_client(client => {
    client.send("{request}\n")
    client.flush()
    _ = tasks.sleep(pause)
    expect_lines(edit client, lines)
  }))
}

// Every kind of request meets the largest entries. The clients are slow to read any reply that's
// too long for a socket's buffers.
fn check_a_full_server_answers_a_crowd_of_any_kind() {
  server = start_server("crowd", limit: "64M")
  value = "x".repeat(max_value_size)
  var report = List<Text>()
  with_client(
    client => for slot in 0..20 {
      decision = if slot == 1 { "short" } else { value }
      expect_reply(edit client, "ACCEPT 5 {slot} {value}", ["ACCEPTED 5 {slot}"])
      expect_reply(edit client, "LEARN {slot} {decision}", ["LEARNED {slot}"])
      report.extend(["VOTE {slot} 5 {value}", "DECIDED {slot} {decision}"])
    }
  )

  end = fill_memory(:decisions, value, first: 20)
  rest = List.filled_by(end - 20, i => "DECIDED {20 + i} {value}")
  expect_crowd_gets("READ 0 19", report + ["END"], pause: 500ms)
  expect_crowd_gets("PREPARE-FROM 5 0", report + rest + ["PROMISED-FROM 5 0"], pause: 500ms)
  expect_crowd_gets("PREPARE 5 0", report[..2] + ["PROMISED 5 0"])
  expect_crowd_gets("ACCEPT 5 0 {value}", ["ACCEPTED 5 0"])
  expect_crowd_gets("LEARN 0 {value}", ["LEARNED 0"])
  expect_crowd_gets("HOLES 0", ["UNDECIDED-FROM {end}"])
  expect_crowd_gets("DROP 9 s", ["DROPPED 9 s"])
  expect_crowd_gets("TRIM 1", ["TRIMMED 1"])
  expect_crowd_gets("LEARN 1 short", ["LEARNED 1"])  // It saves the slot's large vote again.
  expect_crowd_gets("STATUS", ["STATUS 1 {end}"])
  stop_server(server)
}

fn main() {
  check_a_full_server_can_make_room()
  check_a_later_snapshot_lets_a_full_server_fill_a_later_hole()
  check_a_full_server_answers_a_crowd_of_any_kind()
}
