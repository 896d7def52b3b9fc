// Helpers for the tests that run the real main on a simulated network, disk and clock.
import server/scenarios { close, kill, power_loss, start, wait, write_bytes }
import ./main

pub const flags: [Str] = ["--listen", "127.0.0.1:8090", "--data", "data"]

pub fn with_server(scenario: fn()) { scenarios.run(main.main, settings: flags, scenario) }

// Whatever wasn't synced is lost.
pub fn restart_after_power_loss() {
  power_loss()
  start([])
}

// Whatever was written stays, even if it wasn't synced.
pub fn restart_after_kill() {
  kill()
  start([])
}

// Sends a request on the named connection, which stays open. Returns the reply, which is empty if
// there wasn't one.
pub fn send(connection: Str, request: Str) -> Text {
  write_bytes(connection, "{request}\n", 10s).bytes().utf8_lossy().trim_end()
}

pub fn send_after(pause: Duration, connection: Str, request: Str) -> Text {
  wait(pause)
  send(connection, request)
}

// Sends each request in turn, on a new connection, and expects the reply that's beside it.
pub fn expect_replies(exchanges: [(Str, Str)]) {
  for (request, reply) in exchanges { expect send("member", request) == reply }
  close("member")
}
