// Starts the built server and talks to it, for the scripts in this folder.
//
// A script runs in an empty folder, with the program's path in PROGRAM and a free port in PORT.
import exec
import net
import settings
import server/listener

pub const max_value_size = 262_144

pub fn port() -> net.Port { settings.port("PORT") else panic("PORT isn't set") }

// Starts the server, and doesn't wait until it's ready.
pub fn launch(folder: Str, limit: Setting = "512M", log: exec.Stdio = :inherit) -> exec.Child {
  program = Env.get("PROGRAM") else panic("PROGRAM isn't set")
  command = exec.any_program(program, ["--listen", "127.0.0.1:{port()}", "--data", folder])
  memory = exec.EnvVar { name: "STET_MEMORY", value: limit }
  :started(server) = exec.start(command, exec.Start {
    output: :pipe,
    error: log,
    settings: [memory],
  }) else panic("the server didn't start")

  server
}

pub fn start_server(folder: Str, limit: Setting = "512M") -> exec.Child {
  server = launch(folder, limit)
  if Exec.stream(server, :output)?.next() is none { panic("the server didn't start") }
  server
}

pub fn stop_server(server: exec.Child) {
  if exec.stop(server, :term, 10s) is not :exited(0) { panic("the server didn't stop cleanly") }
}

pub fn kill_server(server: exec.Child) {
  if exec.stop(server, :kill, 10s) is not :killed(_) { panic("the server wasn't killed") }
}

pub fn with_client<E>(work: fn(edit listener.Connection) fails E) {
  socket = net.connect("127.0.0.1", port())
  var client = listener.wrap_outgoing(socket.id(), 60s)
  work(edit client)
}

pub fn receive(edit client: listener.Connection) -> Text {
  client.read_line(max_value_size + 128).utf8_lossy()
}

pub fn expect_lines(edit client: listener.Connection, lines: [Text]) {
  for expected in lines {
    line = receive(edit client)
    if line != expected {
      panic("expected {expected.first_bytes(50)}, got {line.first_bytes(50)}")
    }
  }
}

pub fn expect_reply(edit client: listener.Connection, request: Str, lines: [Text]) {
  client.send("{request}\n")
  expect_lines(edit client, lines)
}

// Decides the slots from `first` on until there's no room, and returns the first that didn't fit.
pub fn fill_memory(value: Str, first: Int = 1) -> Int {
  var end = first
  with_client(
    client => loop {
      client.send("LEARN {end} {value}\n")
      reply = receive(edit client)
      if reply == "ERROR full" { break }
      if reply != "LEARNED {end}" { panic("LEARN {end} got {reply}") }
      end += 1
    }
  )

  if end - first < 100 { panic("only {end - first} values fit") }
  end
}

// Sends the request for each number in order, a batch at a time, and expects the reply beside it.
pub fn expect_each(count: Int, exchange: fn(Int) -> (Text, Text)) {
  with_client(
    client => for first in 0..count by 100 {
      batch = List.filled_by(min(100, count - first), offset => exchange(first + offset))
      for (request, _) in batch { client.send("{request}\n") }
      expect_lines(edit client, batch.map(((_, reply)) => reply))
    }
  )
}

// Returns false if there's no room for the request. Otherwise it has to get this reply.
pub fn fits(edit client: listener.Connection, request: Str, reply: Str) -> Bool {
  client.send("{request}\n")
  line = receive(edit client)
  if line != reply and line != "ERROR full" {
    panic("expected {reply}, got {line.first_bytes(50)}")
  }

  line == reply
}

pub fn fill_memory_with_votes(value: Str, first: Int) {
  with_client(client => {
    var slot = first
    while fits(edit client, "ACCEPT 5 {slot} {value}", "ACCEPTED 5 {slot}") { slot += 1 }
  })
}
