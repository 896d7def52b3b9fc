// Checks the built server, for what a simulation can't show: real sockets, memory and sizes.
import exec
import io
import net
import tasks
import server/listener
import ./harness {
  crowd_size, expect_lines, expect_reply, fill_memory, keep_memory_full, kill_server, launch,
  max_value_size, port, receive, start_server, stop_server, with_client,
}

const client_count = 100
const far_slot = 1_000_000  // beyond those that it takes to fill the memory

// The memory is full, slot 3 is decided, and `far_slot` has a vote for red in ballot 5.
fn check_refusals_come_before_full(edit client: listener.Connection) {
  largest = "y".repeat(max_value_size)
  for (request, reply) in [
    ("LEARN 3 y", "REFUSED decided"),
    ("LEARN 3 {largest}", "REFUSED decided"),
    ("ACCEPT 9 3 y", "REFUSED decided"),
    ("PREPARE 4 {far_slot}", "REFUSED stale 5"),
    ("PREPARE-FROM 4 3", "REFUSED stale 5"),
    ("ACCEPT 4 {far_slot} blue", "REFUSED stale 5"),
    ("ACCEPT 5 {far_slot} blue", "REFUSED conflict"),
    ("TRIM 3", "REFUSED undecided 0"),

    // Nothing else is wrong with these, and the promise and the report that follow show that they
    // left no trace.
    ("PREPARE 9 {far_slot}", "ERROR full"),
    ("PREPARE-FROM 9 3", "ERROR full"),
    ("ACCEPT 9 {far_slot} blue", "ERROR full"),
    ("LEARN {far_slot} red", "ERROR full"),
  ] {
    expect_reply(edit client, request, [reply])
  }
}

// There's no memory to spare for requests that wait with their values, so they mustn't queue up
// behind the changes to the oldest slot.
fn check_a_crowd_is_answered_when_full() {
  largest = "y".repeat(max_value_size)
  _ = tasks.map_index(crowd_size, number => with_client(client => {
    for _ in 0..40 {
      if number == 0 { expect_reply(edit client, "PREPARE 5 0", ["PROMISED 5 0"]) }
      expect_reply(edit client, "LEARN {far_slot} {largest}", ["ERROR full"])
      expect_reply(edit client, "LEARN 3 {largest}", ["REFUSED decided"])
    }
  }))
}

// Fills the memory with the largest values, behind a hole in the oldest slot.
fn check_a_full_server_can_make_room() {
  server = start_server("full", limit: "64M")
  value = "x".repeat(max_value_size)
  with_client(client => expect_reply(edit client, "ACCEPT 5 {far_slot} red", [
    "ACCEPTED 5 {far_slot}",
  ]))
  end = keep_memory_full(:decisions, first: fill_memory(:decisions, value, first: 1))
  with_client(client => check_refusals_come_before_full(edit client))
  check_a_crowd_is_answered_when_full()

  with_client(client => {
    client.send("PREPARE-FROM 5 0\n")
    for slot in 1..end { expect_lines(edit client, ["DECIDED {slot} {value}"]) }
    expect_lines(edit client, ["VOTE {far_slot} 5 red", "PROMISED-FROM 5 0"])
    expect_reply(edit client, "ACCEPT 5 0 {value}", ["ACCEPTED 5 0"])
    expect_reply(edit client, "LEARN 0 {value}", ["LEARNED 0"])
    expect_reply(edit client, "TRIM {end}", ["TRIMMED {end}"])
    for slot in end..end + 10 {
      expect_reply(edit client, "LEARN {slot} {value}", ["LEARNED {slot}"])
    }
  })

  stop_server(server)
}

// Many clients decide every second slot of `0..end`, beginning with `first`.
fn learn_every_second_slot(first: Int, end: Int) {
  _ = tasks.map_index(client_count, number => with_client(client => {
    for slot in first + 2 * number..end by 2 * client_count {
      expect_reply(edit client, "LEARN {slot} v{slot}", ["LEARNED {slot}"])
    }
  }))
}

// The log is long enough that each listing is sent in several pieces, and the trim takes steps.
fn check_a_long_log_survives_a_kill() {
  end = 30_000
  killed = start_server("long")
  learn_every_second_slot(1, end)
  with_client(client => expect_reply(edit client, "PREPARE-FROM 7 {end}", [
    "PROMISED-FROM 7 {end}",
  ]))
  kill_server(killed)

  server = start_server("long")
  with_client(client => {
    expect_reply(edit client, "ACCEPT 6 {end} late", ["REFUSED stale 7"])
    expect_reply(edit client, "HOLES 0", List.filled_by(end / 2, i => "HOLE {2 * i} {2 * i}"))
    expect_lines(edit client, ["UNDECIDED-FROM {end}"])
  })

  learn_every_second_slot(0, end)
  with_client(client => {
    expect_reply(edit client, "READ 0 {end}", List.filled_by(end, slot => "DECIDED {slot} v{slot}"))
    expect_lines(edit client, ["END"])
    expect_reply(edit client, "TRIM {end}", ["TRIMMED {end}"])
    expect_reply(edit client, "STATUS", ["STATUS {end} {end}"])
  })

  stop_server(server)
}

// A list of this many holes takes more memory than a full server has to spare.
fn check_a_full_server_lists_every_hole() {
  end = 600_000
  roomy = start_server("holes")
  learn_every_second_slot(1, end)
  stop_server(roomy)

  server = start_server("holes", limit: "64M")
  tail = fill_memory(:decisions, "x".repeat(max_value_size), first: end)
  with_client(client => {
    expect_reply(edit client, "HOLES 0", List.filled_by(end / 2, i => "HOLE {2 * i} {2 * i}"))
    expect_lines(edit client, ["UNDECIDED-FROM {tail}"])
  })

  stop_server(server)
}

// Many clients send the request at once, and each waits for `pause` before it reads.
fn expect_crowd_gets(request: Str, lines: [Text], pause: Duration = 0s) {
  _ = tasks.map_index(crowd_size, _ => with_client(client => {
    client.send("{request}\n")
    client.flush()
    _ = tasks.sleep(pause)
    expect_lines(edit client, lines)
  }))
}

// Every kind of request meets the largest entries. The clients are slow to read any reply that's
// too long for a socket's buffers.
fn check_a_full_server_answers_a_crowd_of_any_kind() {
  server = start_server("crowd", limit: "64M")
  value = "x".repeat(max_value_size)
  var report = List<Text>()
  with_client(
    client => for slot in 0..20 {
      decision = if slot == 1 { "short" } else { value }
      expect_reply(edit client, "ACCEPT 5 {slot} {value}", ["ACCEPTED 5 {slot}"])
      expect_reply(edit client, "LEARN {slot} {decision}", ["LEARNED {slot}"])
      report.extend(["VOTE {slot} 5 {value}", "DECIDED {slot} {decision}"])
    }
  )

  end = fill_memory(:decisions, value, first: 20)
  rest = List.filled_by(end - 20, i => "DECIDED {20 + i} {value}")
  expect_crowd_gets("READ 0 19", report + ["END"], pause: 500ms)
  expect_crowd_gets("PREPARE-FROM 5 0", report + rest + ["PROMISED-FROM 5 0"], pause: 500ms)
  expect_crowd_gets("PREPARE 5 0", report[..2] + ["PROMISED 5 0"])
  expect_crowd_gets("ACCEPT 5 0 {value}", ["ACCEPTED 5 0"])
  expect_crowd_gets("LEARN 0 {value}", ["LEARNED 0"])
  expect_crowd_gets("HOLES 0", ["UNDECIDED-FROM {end}"])
  expect_crowd_gets("DROP 9 s", ["DROPPED 9 s"])
  expect_crowd_gets("TRIM 1", ["TRIMMED 1"])
  expect_crowd_gets("LEARN 1 short", ["LEARNED 1"])  // It saves the slot's large vote again.
  expect_crowd_gets("STATUS", ["STATUS 1 {end}"])
  stop_server(server)
}

fn part(index: Int, size: Int) -> Text { "{index}-".repeat(size).first_bytes(size) }

fn send_parts(id: Str, count: Int, size: Int, clients: Int) {
  _ = tasks.map_index(clients, number => with_client(client => {
    for index in number..count by clients {
      expect_reply(edit client, "PUT-PART {id} {index} {part(index, size)}", [
        "STORED {id} {index}",
      ])
    }
  }))
}

// That many clients send the parts of a snapshot, and then read them back once it's installed.
fn pass_snapshot(id: Str, count: Int, size: Int, clients: Int) {
  send_parts(id, count, size, clients)
  with_client(client => {
    expect_reply(edit client, "INSTALL {id} {count}", ["INSTALLED {id} {count}"])
  })

  _ = tasks.map_index(clients, number => with_client(client => {
    for index in number..count by clients {
      expect_reply(edit client, "GET-PART {id} {index}", ["PART {id} {index} {part(index, size)}"])
    }
  }))
}

// Waits for the background work to leave just this many snapshots in the folder.
fn expect_snapshot_folders(folder: Path, count: Int) {
  for _ in 0..300 {
    if io.list_names(folder).count(name => name.starts_with("snapshot-")) == count { return }
    _ = tasks.sleep(100ms)
  }

  panic("the superseded snapshots weren't discarded")
}

// The member's memory is full of votes behind a hole. One snapshot has the most parts, and the
// others are each larger than the memory limit.
fn check_a_full_member_rejoins() {
  server = start_server("rejoin", limit: "64M")
  value = "x".repeat(max_value_size)
  _ = keep_memory_full(:votes, first: fill_memory(:votes, value, first: 1))

  pass_snapshot("{far_slot} many", count: 4096, size: 4000, clients: crowd_size)
  pass_snapshot("{far_slot + 1} crowd", count: 280, size: max_value_size, clients: crowd_size)
  pass_snapshot("2000000000000000 big", count: 800, size: max_value_size, clients: 1)
  expect_snapshot_folders("rejoin", 1)

  last_part = "999999999999999999 {"n".repeat(64)} 4095"
  with_client(client => {
    expect_reply(edit client, "PUT-PART {last_part} {value}", ["STORED {last_part}"])
    expect_reply(edit client, "ACCEPT 5 2000000000000001 y", ["ERROR full"])
    expect_reply(edit client, "TRIM 2000000000000000", ["TRIMMED 2000000000000000"])
    expect_reply(edit client, "ACCEPT 5 2000000000000001 y", ["ACCEPTED 5 2000000000000001"])
  })

  for request in [
    "PUT-PART 7 s 4096 x",
    "INSTALL 7 s 0",
    "INSTALL 7 s 4097",
    "PUT-PART 7 {"n".repeat(65)} 0 x",
  ] {
    with_client(client => expect_reply(edit client, request, ["ERROR syntax"]))
  }

  stop_server(server)
}

// Counts the files in the data folder's subfolders, which leaves out the store's own.
fn count_part_files(folder: Path) -> Int {
  io.walk(folder, _ => true).count(entry => entry.name.contains("/"))
}

// This goes on with the folder of the member that rejoined.
fn check_a_full_server_drops_snapshots() {
  server = start_server("rejoin", limit: "64M")
  for request in ["DROP 5", "DROP 5 a 0", "DROP 1000000000000000000 a", "DROP 5 {"n".repeat(65)}"] {
    with_client(client => expect_reply(edit client, request, ["ERROR syntax"]))
  }

  _ = fill_memory(:votes, "x".repeat(max_value_size), first: 2_000_000_000_000_002)
  id = "4000000000000000 oops"
  others = count_part_files("rejoin")
  for (count, size) in [(200, max_value_size), (4096, 1)] {
    send_parts(id, count, size, clients: 1)
    if count_part_files("rejoin") != others + count { panic("the parts weren't found") }
    with_client(client => expect_reply(edit client, "DROP {id}", ["DROPPED {id}"]))
    if count_part_files("rejoin") != others { panic("the drop didn't free just its own parts") }
  }

  stop_server(server)
}

fn check_a_client_that_does_not_fit_is_told_so() {
  server = start_server("busy", limit: "64M")
  var sockets = List<net.Conn>()
  loop {
    socket = net.connect("127.0.0.1", port())
    socket.add("STATUS\n".bytes)
    reply = (socket.next() else []).utf8_lossy()
    if reply == "ERROR busy\n" { break }
    if reply != "STATUS 0 0\n" { panic("STATUS got {reply}") }
    sockets.push(socket)
    if sockets.size > 64 {
      panic("there are more connections than could each send a large value")
    }
  }

  stop_server(server)
}

fn check_two_servers_cannot_share_a_folder() {
  server = start_server("shared")
  if Exec.wait(launch("shared")) is not :exited(3) { panic("the second server didn't exit with 3") }
  stop_server(server)
}

fn main() {
  check_a_full_server_can_make_room()
  check_a_full_server_answers_a_crowd_of_any_kind()
  check_a_full_server_lists_every_hole()
  check_a_full_member_rejoins()
  check_a_full_server_drops_snapshots()
  check_a_long_log_survives_a_kill()
  check_a_client_that_does_not_fit_is_told_so()
  check_two_servers_cannot_share_a_folder()
}
