// These tests run the real main on a simulated network, disk and clock.
import server/scenarios { checkpoint, power_loss, send_sigterm, start, write_bytes }

with scenarios

fn with_server(scenario: fn()) {
  scenarios.run(main, settings: ["--listen", "127.0.0.1:8090", "--data", "data"], scenario)
}

// Sends a request on the named connection, which stays open. Returns the reply, which is empty if
// there wasn't one.
fn send(connection: Str, request: Str) -> Text {
  write_bytes(connection, "{request}\n", 10s).bytes().utf8_lossy().trim_end()
}

test "a promise shuts out lower ballots in its own slot, even after a power failure" {
  with_server(() => {
    expect send("ann", "PREPARE 5 0") == "PROMISED 5 0"

    power_loss()
    start([])
    expect send("bo", "PREPARE 4 0") == "REFUSED stale 5"
    expect send("bo", "PREPARE 4 1") == "PROMISED 4 1"
    expect send("bo", "PREPARE 5 0") == "PROMISED 5 0"
    expect send("bo", "PREPARE 6 0") == "PROMISED 6 0"
  })
}

test "a line that isn't a request closes the connection, and the lines after it aren't run" {
  with_server(() => {
    reply = write_bytes("stranger", "HELLO\nPREPARE 9 0\n", 1s)
    expect reply.bytes() == "ERROR syntax\n"
    expect reply.is_closed()
    expect send("ann", "PREPARE 1 0") == "PROMISED 1 0"
  })
}

test "a shutdown doesn't wait for an idle client" {
  with_server(() => {
    expect send("ann", "PREPARE 1 0") == "PROMISED 1 0"
    since = checkpoint()
    send_sigterm()
    expect since.exit_codes() == [0]
    expect checkpoint().at - since.at < 1000
  })
}
