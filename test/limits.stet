// Checks that the server only starts with a memory limit that it can work in.
import exec
import io
import ./harness { launch, start_server, stop_server }

fn check_a_limit_is_refused(limit: Setting) {
  server = launch("refused", limit, log: :pipe)
  log = Exec.stream(server, :error) else panic("the log isn't piped")
  message = (log.next() else []).utf8_lossy()
  if not message.contains("64M") { panic("the server said {message}") }
  if Exec.wait(server) is not :exited(2) { panic("the server didn't exit with 2") }
  if io.exists("refused") { panic("the data folder was made") }
}

fn main() {
  check_a_limit_is_refused("16M")
  check_a_limit_is_refused("32M")
  check_a_limit_is_refused("63M")
  stop_server(start_server("least", limit: "64M"))
  stop_server(start_server("unlimited", limit: "0"))
}
