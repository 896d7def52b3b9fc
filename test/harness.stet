// Starts the built server and talks to it, for the scripts in this folder.
//
// A script runs in an empty folder, with the program's path in PROGRAM and a free port in PORT.
import exec
import net
import settings
import tasks
import server/listener

pub const max_value_size = 262_144
pub const crowd_size = 28  // nearly as many clients as a limit of 64M lets in

// ## The server

pub fn port() -> net.Port { settings.port("PORT") else panic("PORT isn't set") }

// Starts the server, and doesn't wait until it's ready. With no folder, it leaves out --data.
pub fn launch(folder: Str?, limit: Setting = "512M", log: exec.Stdio = :inherit) -> exec.Child {
  program = Env.get("PROGRAM") else panic("PROGRAM isn't set")
  var flags: List<Text> = ["--listen", "127.0.0.1:{port()}"]
  if folder is some(name) { flags.extend(["--data", name]) }
  command = exec.any_program(program, flags)
  memory = exec.EnvVar { name: "STET_MEMORY", value: limit }
  :started(server) = exec.start(command, exec.Start {
    output: :pipe,
    error: log,
    settings: [memory],
  }) else panic("the server didn't start")

  server
}

pub fn start_server(folder: Str, limit: Setting = "512M") -> exec.Child {
  server = launch(folder, limit)
  if Exec.stream(server, :output)?.next() is none { panic("the server didn't start") }
  server
}

pub fn expect_exit(server: exec.Child, expected: Int) {
  if not (Exec.wait(server) is :exited(code) and code == expected) {
    panic("the server didn't exit with {expected}")
  }
}

pub fn stop_server(server: exec.Child) {
  if exec.stop(server, :term, 10s) is not :exited(0) { panic("the server didn't stop cleanly") }
}

pub fn kill_server(server: exec.Child) {
  if exec.stop(server, :kill, 10s) is not :killed(_) { panic("the server wasn't killed") }
}

// ## Clients

pub fn with_client<E>(work: fn(edit listener.Connection) fails E) {
  socket = net.connect("127.0.0.1", port())
  var client = listener.wrap_outgoing(socket.id(), 60s)
  work(edit client)
}

pub fn receive(edit client: listener.Connection) -> Text {
  client.read_line(max_value_size + 128).utf8_lossy()
}

// Sends a request, and returns the first line of its reply.
pub fn ask(edit client: listener.Connection, request: Str) -> Text {
  client.send("{request}\n")
  receive(edit client)
}

pub fn expect_lines(edit client: listener.Connection, lines: [Text]) {
  for expected in lines {
    line = receive(edit client)
    if line != expected {
      panic("expected {expected.first_bytes(50)}, got {line.first_bytes(50)}")
    }
  }
}

pub fn expect_reply(edit client: listener.Connection, request: Str, lines: [Text]) {
  client.send("{request}\n")
  expect_lines(edit client, lines)
}

// Sends the request for each number in order, a batch at a time, and expects the reply beside it.
pub fn expect_each(count: Int, exchange: fn(Int) -> (Text, Text)) {
  with_client(
    client => for first in 0..count by 100 {
      batch = List.filled_by(min(100, count - first), offset => exchange(first + offset))
      for (request, _) in batch { client.send("{request}\n") }
      expect_lines(edit client, batch.map(((_, reply)) => reply))
    }
  )
}

// Makes the attempt ten times a second, until it returns true. That has to be within 10 seconds.
pub fn expect_soon<E>(what: Str, attempt: fn() -> Bool fails E) {
  deadline = Clock.monotonic() + 10s
  while not attempt() {
    if Clock.monotonic() > deadline { panic("gave up waiting for {what}") }
    _ = tasks.sleep(100ms)
  }
}

// ## Filling the memory

// Returns false if there's no room for the request. Otherwise it has to get this reply.
pub fn fits(edit client: listener.Connection, request: Str, reply: Str) -> Bool {
  line = ask(edit client, request)
  if line != reply and line != "ERROR full" {
    panic("expected {reply}, got {line.first_bytes(50)}")
  }

  line == reply
}

// What the slots are filled with. The votes are in ballot 5.
pub type Filler = votes | decisions

// Gives the value to each slot from `first` on until there's no room, and returns the first slot
// that didn't fit.
pub fn fill_memory(filler: Filler, value: Str, first: Int) -> Int {
  end = add_until_full(filler, value, first)
  if end - first < 100 { panic("only {end - first} values fit") }
  end
}

// The store's own buffers count toward a full memory, and it frees them soon after it goes quiet.
// So a server that was just filled may have room a moment later. This uses that room up too, with
// the largest values, and returns the first slot that didn't fit.
pub fn keep_memory_full(filler: Filler, first: Int) -> Int {
  var end = first
  loop {
    _ = tasks.sleep(2s)
    next = add_until_full(filler, "x".repeat(max_value_size), end)
    if next == end { return end }
    end = next
  }
}

fn add_until_full(filler: Filler, value: Str, first: Int) -> Int {
  var slot = first
  with_client(
    client => loop {
      (request, reply) = match filler {
        :votes => ("ACCEPT 5 {slot} {value}", "ACCEPTED 5 {slot}")
        :decisions => ("LEARN {slot} {value}", "LEARNED {slot}")
      }

      if not fits(edit client, request, reply) { break }
      slot += 1
    }
  )

  slot
}
