// Checks that what's confirmed is there after a restart, even if the data folder was renamed while
// the server ran.
import io
import tasks
import ./harness {
  ask, expect_reply, expect_soon, kill_server, receive, start_server, stop_server, with_client,
}

fn check_snapshots_hold_in_a_renamed_folder() {
  killed = start_server("d", limit: "64M")
  var replies = List<Text>()
  with_client(client => {
    expect_reply(edit client, "PUT-PART 5 a 0 x", ["STORED 5 a 0"])
    expect_reply(edit client, "INSTALL 5 a 1", ["INSTALLED 5 a 1"])
    expect_reply(edit client, "PUT-PART 9 bad 0 x", ["STORED 9 bad 0"])
    io.rename("d", "d2")
    client.send("DROP 9 bad\nPUT-PART 6 b 0 y\nINSTALL 6 b 1\nTRIM 6\n")
    for _ in 0..4 { replies.push(receive(edit client)) }
  })

  kill_server(killed)
  if io.exists("d") { panic("something was made under the old name") }

  server = start_server("d2", limit: "64M")
  with_client(client => {
    if not replies.has("INSTALLED 6 b 1") and ask(edit client, "SNAPSHOT") == "SNAPSHOT 5 a 1" {
      expect_reply(edit client, "GET-PART 5 a 0", ["PART 5 a 0 x"])
    } else {
      expect_reply(edit client, "SNAPSHOT", ["SNAPSHOT 6 b 1"])
      expect_reply(edit client, "GET-PART 6 b 0", ["PART 6 b 0 y"])
    }

    if replies.has("TRIMMED 6") { expect_reply(edit client, "STATUS", ["STATUS 6 6"]) }
    if replies.has("DROPPED 9 bad") {
      expect_reply(edit client, "INSTALL 9 bad 1", ["REFUSED missing 0"])
    }
  })

  stop_server(server)
}

fn names_in(folder: Path) -> List<Text> { io.walk(folder, _ => true).map(entry => entry.name) }

// Another member's folder takes the old name, and has snapshots that this one drops and discards.
fn check_a_folder_with_the_old_name_is_left_alone() {
  for folder in ["other", "first"] {
    server = start_server(folder)
    with_client(client => {
      for id in ["5 a", "6 b", "9 c"] {
        expect_reply(edit client, "PUT-PART {id} 0 {folder}", ["STORED {id} 0"])
      }
    })

    stop_server(server)
  }

  server = start_server("first")
  before = names_in("other")
  with_client(client => {
    expect_reply(edit client, "INSTALL 6 b 1", ["INSTALLED 6 b 1"])
    io.rename("first", "second")
    io.rename("other", "first")
    expect_reply(edit client, "GET-PART 6 b 0", ["PART 6 b 0 first"])
    for request in ["DROP 9 c", "PUT-PART 10 d 0 x"] { _ = ask(edit client, request) }
  })

  _ = tasks.sleep(2s)
  stop_server(server)
  if names_in("first") != before { panic("the other folder was changed") }
}

fn check_changes_stop_until_the_name_is_put_back() {
  killed = start_server("home")
  with_client(client => {
    io.rename("home", "away")
    var ballot = 0
    expect_soon("a storage error", () => {
      ballot += 1
      ask(edit client, "PREPARE {ballot} 0") == "ERROR storage"
    })

    io.rename("away", "home")
    expect_soon("a vote", () => ask(edit client, "ACCEPT 1000 0 x") == "ACCEPTED 1000 0")
  })

  kill_server(killed)

  server = start_server("home")
  with_client(client => expect_reply(edit client, "READ 0 0", ["VOTE 0 1000 x", "END"]))
  stop_server(server)
}

fn main() {
  check_snapshots_hold_in_a_renamed_folder()
  check_a_folder_with_the_old_name_is_left_alone()
  check_changes_stop_until_the_name_is_put_back()
}
