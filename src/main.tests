// These tests run the real main on a simulated network, disk and clock.
import tasks
import server/scenarios {
  checkpoint, power_loss, send_sigterm, set_disk_fault, start, wait, write_bytes,
}

with scenarios

fn with_server(scenario: fn()) {
  scenarios.run(main, settings: ["--listen", "127.0.0.1:8090", "--data", "data"], scenario)
}

// Sends a request on the named connection, which stays open. Returns the reply, which is empty if
// there wasn't one.
fn send(connection: Str, request: Str) -> Text {
  write_bytes(connection, "{request}\n", 10s).bytes().utf8_lossy().trim_end()
}

test "a promise shuts out lower ballots in its own slot, even after a power failure" {
  with_server(() => {
    expect send("ann", "PREPARE 5 0") == "PROMISED 5 0"

    power_loss()
    start([])
    expect send("bo", "PREPARE 4 0") == "REFUSED stale 5"
    expect send("bo", "PREPARE 4 1") == "PROMISED 4 1"
    expect send("bo", "PREPARE 5 0") == "PROMISED 5 0"
    expect send("bo", "PREPARE 6 0") == "PROMISED 6 0"
  })
}

test "a promise reports the latest vote, and a vote shuts out lower ballots" {
  with_server(() => {
    expect send("ann", "ACCEPT 1 0 red") == "ACCEPTED 1 0"
    expect send("ann", "ACCEPT 3 0 blue") == "ACCEPTED 3 0"
    expect send("ann", "ACCEPT 2 0 green") == "REFUSED stale 3"
    expect send("ann", "PREPARE 4 0") == "VOTE 0 3 blue\nPROMISED 4 0"
    expect send("ann", "ACCEPT 3 0 blue") == "REFUSED stale 4"
  })
}

test "a ballot may repeat its value, but not change it" {
  with_server(() => {
    expect send("ann", "ACCEPT 1 0 red") == "ACCEPTED 1 0"
    expect send("ann", "ACCEPT 1 0 red") == "ACCEPTED 1 0"
    expect send("ann", "ACCEPT 1 0 blue") == "REFUSED conflict"
  })
}

test "when a vote races a higher promise, it's either reported or refused" {
  with_server(() => {
    replies = simulate(only: [], () => {
      tasks.all(() => send("ann", "ACCEPT 1 0 red"), () => send("bo", "PREPARE 2 0"))
    })

    expect replies is ("ACCEPTED 1 0", "VOTE 0 1 red\nPROMISED 2 0")
      | ("REFUSED stale 2", "PROMISED 2 0")
  })
}

test "a repeated request isn't confirmed while the first is still on its way to the disk" {
  with_server(() => {
    set_disk_fault(:slow(2s))
    expect write_bytes("ann", "ACCEPT 1 0 red\n", 100ms).bytes() == ""
    expect write_bytes("bo", "ACCEPT 1 0 red\n", 1s).bytes() == ""

    wait(10s)
    expect write_bytes(each("ann", "bo"), "", 1s).bytes() == "ACCEPTED 1 0\n"
  })
}

test "a vote that can't be saved isn't confirmed or reported" {
  with_server(() => {
    set_disk_fault(:full)
    expect send("ann", "ACCEPT 1 0 red") == "ERROR full"

    set_disk_fault(:ok)
    expect send("ann", "PREPARE 2 0") == "PROMISED 2 0"
  })
}

// This runs many times, with a crash, a power loss, a full disk or a failed sync at each write.
test "whatever fails, a confirmed vote and a confirmed promise are kept" {
  with_server(() => {
    (vote, promise) = simulate(() => (send("ann", "ACCEPT 1 0 red"), send("bo", "PREPARE 5 1")))

    power_loss()
    start([])
    report = send("cy", "PREPARE 2 0")
    expect report == "VOTE 0 1 red\nPROMISED 2 0"
      or (report == "PROMISED 2 0" and vote != "ACCEPTED 1 0")

    late = send("cy", "ACCEPT 4 1 blue")
    expect late == "REFUSED stale 5" or (late == "ACCEPTED 4 1" and promise != "PROMISED 5 1")
  })
}

test "a line that isn't a request closes the connection, and the lines after it aren't run" {
  with_server(() => {
    reply = write_bytes("stranger", "HELLO\nPREPARE 9 0\n", 1s)
    expect reply.bytes() == "ERROR syntax\n"
    expect reply.is_closed()
    expect send("ann", "PREPARE 1 0") == "PROMISED 1 0"
  })
}

test "a shutdown doesn't wait for an idle client" {
  with_server(() => {
    expect send("ann", "PREPARE 1 0") == "PROMISED 1 0"
    since = checkpoint()
    send_sigterm()
    expect since.exit_codes() == [0]
    expect checkpoint().at - since.at < 1000
  })
}
