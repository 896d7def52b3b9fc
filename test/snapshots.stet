// Checks that a server whose memory is full takes, installs, serves and drops large snapshots.
import io
import tasks
import ./harness {
  crowd_size, expect_reply, fill_memory, keep_memory_full, max_value_size, start_server,
  stop_server, with_client,
}

const far_slot = 1_000_000  // beyond those that it takes to fill the memory

fn part(index: Int, size: Int) -> Text { "{index}-".repeat(size).first_bytes(size) }

fn send_parts(id: Str, count: Int, size: Int, clients: Int) {
  _ = tasks.map_index(clients, number => with_client(client => {
    for index in number..count by clients {
      expect_reply(edit client, "PUT-PART {id} {index} {part(index, size)}", [
        "STORED {id} {index}",
      ])
    }
  }))
}

// That many clients send the parts of a snapshot, and then read them back once it's installed.
fn pass_snapshot(id: Str, count: Int, size: Int, clients: Int) {
  send_parts(id, count, size, clients)
  with_client(client => {
    expect_reply(edit client, "INSTALL {id} {count}", ["INSTALLED {id} {count}"])
  })

  _ = tasks.map_index(clients, number => with_client(client => {
    for index in number..count by clients {
      expect_reply(edit client, "GET-PART {id} {index}", ["PART {id} {index} {part(index, size)}"])
    }
  }))
}

// Waits for the background work to leave just this many snapshots in the folder.
fn expect_snapshot_folders(folder: Path, count: Int) {
  for _ in 0..300 {
    if io.list_names(folder).count(name => name.starts_with("snapshot-")) == count { return }
    _ = tasks.sleep(100ms)
  }

  panic("the superseded snapshots weren't discarded")
}

// The member's memory is full of votes behind a hole. One snapshot has the most parts, and the
// others are each larger than the memory limit.
fn check_a_full_member_rejoins() {
  server = start_server("rejoin", limit: "64M")
  value = "x".repeat(max_value_size)
  _ = keep_memory_full(:votes, first: fill_memory(:votes, value, first: 1))

  pass_snapshot("{far_slot} many", count: 4096, size: 4000, clients: crowd_size)
  pass_snapshot("{far_slot + 1} crowd", count: 280, size: max_value_size, clients: crowd_size)
  pass_snapshot("2000000000000000 big", count: 800, size: max_value_size, clients: 1)
  expect_snapshot_folders("rejoin", 1)

  last_part = "999999999999999999 {"n".repeat(64)} 4095"
  with_client(client => {
    expect_reply(edit client, "PUT-PART {last_part} {value}", ["STORED {last_part}"])
    expect_reply(edit client, "ACCEPT 5 2000000000000001 y", ["ERROR full"])
    expect_reply(edit client, "TRIM 2000000000000000", ["TRIMMED 2000000000000000"])
    expect_reply(edit client, "ACCEPT 5 2000000000000001 y", ["ACCEPTED 5 2000000000000001"])
  })

  for request in [
    "PUT-PART 7 s 4096 x",
    "INSTALL 7 s 0",
    "INSTALL 7 s 4097",
    "PUT-PART 7 {"n".repeat(65)} 0 x",
  ] {
    with_client(client => expect_reply(edit client, request, ["ERROR syntax"]))
  }

  stop_server(server)
}

// Counts the files in the data folder's subfolders, which leaves out the store's own.
fn count_part_files(folder: Path) -> Int {
  io.walk(folder, _ => true).count(entry => entry.name.contains("/"))
}

// This goes on with the folder of the member that rejoined.
fn check_a_full_server_drops_snapshots() {
  server = start_server("rejoin", limit: "64M")
  for request in ["DROP 5", "DROP 5 a 0", "DROP 1000000000000000000 a", "DROP 5 {"n".repeat(65)}"] {
    with_client(client => expect_reply(edit client, request, ["ERROR syntax"]))
  }

  _ = fill_memory(:votes, "x".repeat(max_value_size), first: 2_000_000_000_000_002)
  id = "4000000000000000 oops"
  others = count_part_files("rejoin")
  for (count, size) in [(200, max_value_size), (4096, 1)] {
    send_parts(id, count, size, clients: 1)
    if count_part_files("rejoin") != others + count { panic("the parts weren't found") }
    with_client(client => expect_reply(edit client, "DROP {id}", ["DROPPED {id}"]))
    if count_part_files("rejoin") != others { panic("the drop didn't free just its own parts") }
  }

  stop_server(server)
}

fn main() {
  check_a_full_member_rejoins()
  check_a_full_server_drops_snapshots()
}
