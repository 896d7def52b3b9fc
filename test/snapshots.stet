// Checks that a server whose memory is full takes, installs, serves and drops large snapshots.
import io
import tasks
import ./harness {
  crowd_size, expect_reply, fill_memory, keep_memory_full, max_value_size, start_server,
  stop_server, with_client,
}

const far_slot = 1_000_000  // beyond those that it takes to fill the memory

fn part(index: Int, size: Int) -> Text { "{index}-".repeat(size).first_bytes(size) }

fn send_parts(id: Str, count: Int, size: Int, clients: Int) {
  _ = tasks.map_index(clients, number => with_client(client => {
    for index in number..count by clients {
      expect_reply(edit client, "PUT-PART {id} {index} {part(index, size)}", [
        "STORED {id} {index}",
      ])
    }
  }))
}

// That many clients send the parts of a snapshot, and then read them back once it's installed.
fn pass_snapshot(id: Str, count: Int, size: Int, clients: Int) {
  send_parts(id, count, size, clients)
  with_client(client => {
    expect_reply(edit client, "INSTALL {id} {count}", ["INSTALLED {id} {count}"])
  })

  _ = tasks.map_index(clients, number => with_client(client => {
    for index in number..count by clients {
      expect_reply(edit client, "GET-PART {id} {index}", ["PART {id} {index} {part(index, size)}"])
    }
  }))
}

// Waits for the background work to leave just this many snapshots in the folder.
fn expect_snapshot_folders(folder: Path, count: Int) {
  for _ in 0..300 {
    if io.list_names(folder).count(name => name.starts_with("snapshot-")) == count { return }
    _ = tasks.sleep(100ms)
  }

  panic("the superseded snapshots weren't discarded")
}

// The member's memory is full of votes behind a hole. One snapshot has the most parts, and the
// others are each larger than the memory limit.
fn check_a_full_member_rejoins(vote_size: Int) {
  folder: Path = "rejoin-{vote_size}"
  server = start_server(folder.display(), limit: "64M")
  _ = keep_memory_full(:votes, first: fill_memory(:votes, "v".repeat(vote_size), first: 1))

  pass_snapshot("{far_slot} many", count: 4096, size: 4000, clients: crowd_size)
  pass_snapshot("{far_slot + 1} crowd", count: 280, size: max_value_size, clients: crowd_size)
  pass_snapshot("2000000000000000 big", count: 800, size: max_value_size, clients: 1)
  expect_snapshot_folders(folder, 1)

  value = "x".repeat(max_value_size)
  last_part = "999999999999999999 {"n".repeat(64)} 4095"
  with_client(client => {
    expect_reply(edit client, "PUT-PART {last_part} {value}", ["STORED {last_part}"])
    expect_reply(edit client, "ACCEPT 5 2000000000000001 y", ["ERROR full"])
    expect_reply(edit client, "TRIM 2000000000000000", ["TRIMMED 2000000000000000"])
    expect_reply(edit client, "ACCEPT 5 2000000000000001 y", ["ACCEPTED 5 2000000000000001"])
  })

  stop_server(server)

  restarted = start_server(folder.display(), limit: "64M")
  with_client(client => expect_reply(edit client, "SNAPSHOT", [
    "SNAPSHOT 2000000000000000 big 800",
  ]))
  stop_server(restarted)
}

// Counts the files in the data folder's subfolders, which leaves out the store's own.
fn count_part_files(folder: Path) -> Int {
  io.walk(folder, _ => true).count(entry => entry.name.contains("/"))
}

// Leaves an installed snapshot, a trim up to it and an unfinished snapshot in the folder.
fn save_other_snapshots(folder: Str) {
  server = start_server(folder, limit: "64M")
  pass_snapshot("{far_slot} installed", count: 10, size: max_value_size, clients: 1)
  with_client(client => expect_reply(edit client, "TRIM {far_slot}", ["TRIMMED {far_slot}"]))
  send_parts("999999999999999999 unfinished", count: 1, size: max_value_size, clients: 1)
  stop_server(server)
}

fn check_a_full_server_drops_snapshots() {
  save_other_snapshots("drop")
  server = start_server("drop", limit: "64M")
  _ = fill_memory(:votes, "x".repeat(max_value_size), first: far_slot + 1)
  id = "4000000000000000 oops"
  others = count_part_files("drop")
  for (count, size) in [(200, max_value_size), (4096, 1)] {
    send_parts(id, count, size, clients: 1)
    if count_part_files("drop") != others + count { panic("the parts weren't found") }
    with_client(client => expect_reply(edit client, "DROP {id}", ["DROPPED {id}"]))
    if count_part_files("drop") != others { panic("the drop didn't free just its own parts") }
  }

  stop_server(server)
}

fn check_malformed_requests_are_syntax_errors() {
  server = start_server("syntax", limit: "64M")
  for request in [
    "PUT-PART 7 s 4096 x",
    "INSTALL 7 s 0",
    "INSTALL 7 s 4097",
    "PUT-PART 7 {"n".repeat(65)} 0 x",
    "DROP 5",
    "DROP 5 a 0",
    "DROP 1000000000000000000 a",
    "DROP 5 {"n".repeat(65)}",
  ] {
    with_client(client => expect_reply(edit client, request, ["ERROR syntax"]))
  }

  stop_server(server)
}

fn main() {
  for vote_size in [max_value_size, 1000] { check_a_full_member_rejoins(vote_size) }
  check_a_full_server_drops_snapshots()
  check_malformed_requests_are_syntax_errors()
}
