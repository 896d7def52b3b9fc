// Checks that the server only starts where it can work, and how it exits if it can't.
import exec
import io
import ./harness {
  expect_exit, expect_reply, fill_memory, launch, max_value_size, start_server, stop_server,
  with_client,
}

fn check_a_limit_is_refused(limit: Setting) {
  server = launch("refused", limit, log: :pipe)
  log = Exec.stream(server, :error) else panic("the log isn't piped")
  message = (log.next() else []).utf8_lossy()
  if not message.contains("64M") { panic("the server said {message}") }
  expect_exit(server, 2)
  if io.exists("refused") { panic("the data folder was made") }
}

// Wherever the least limit lies, a server that starts has to get out of being full.
fn check_a_server_that_starts_can_settle_its_oldest_slot(limit: Setting) {
  server = launch("{limit}", limit)
  if Exec.stream(server, :output)?.next() is none { return }

  _ = fill_memory(:votes, "v".repeat(4000), first: 1)
  value = "w".repeat(max_value_size)
  with_client(client => {
    expect_reply(edit client, "ACCEPT 6 0 {value}", ["ACCEPTED 6 0"])
    expect_reply(edit client, "LEARN 0 {value}", ["LEARNED 0"])
    for ballot in 7..107 {
      expect_reply(edit client, "PREPARE {ballot} 0", [
        "VOTE 0 6 {value}",
        "DECIDED 0 {value}",
        "PROMISED {ballot} 0",
      ])
    }

    expect_reply(edit client, "TRIM 1", ["TRIMMED 1"])
  })

  stop_server(server)
}

fn check_two_servers_cannot_share_a_folder() {
  server = start_server("shared")
  expect_exit(launch("shared"), 3)
  stop_server(server)
}

fn check_two_servers_cannot_share_a_port() {
  server = start_server("first")
  expect_exit(launch("second"), 1)
  stop_server(server)
}

fn check_a_bad_setting_makes_no_folder() {
  before = io.list_names(".")
  expect_exit(launch(folder: none), 2)
  expect_exit(launch("refused", limit: "8M"), 2)
  if io.list_names(".") != before { panic("a folder was made") }
}

fn main() {
  check_a_bad_setting_makes_no_folder()
  limits: List<Setting> = ["16M", "24M", "32M", "48M", "63M", "64M", "65M", "96M"]
  for limit in limits { check_a_server_that_starts_can_settle_its_oldest_slot(limit) }
  check_a_limit_is_refused("16M")
  check_a_limit_is_refused("32M")
  check_a_limit_is_refused("63M")
  stop_server(start_server("least", limit: "64M"))
  stop_server(start_server("unlimited", limit: "0"))
  check_two_servers_cannot_share_a_folder()
  check_two_servers_cannot_share_a_port()
}
