// Handles one connection. A change gets its reply only once it's safely on disk, and a read sees
// only what's on disk.
import error
import net
import server/listener
import server/rules
import ./paxos { Hole, Refusal, Slot }
import ./protocol { Request }
import ./state { database, Entries }

const batch_size = 64 << 10    // A long reply is sent in pieces of about this many bytes.
const slots_per_trim = 10_000  // A long trim is made in steps, since other writers wait for each.

pub const options: listener.Options = listener.Options {
  idle_timeout: 10m,
  request_read_timeout: 60s,
  shutdown_timeout: 4s,
}

pub fn handle_connection(edit connection: listener.Connection) {
  loop {
    connection.mark_idle()  // A shutdown doesn't wait for a connection that is between requests.
    line = connection.read_line(protocol.max_line_size)

    // The client may be speaking another protocol, so its later lines mustn't run as requests.
    request = protocol.parse(line) else return connection.send("ERROR syntax\n")
    answer(edit connection, request) catch e {
      match e {
        Refusal(refusal) => connection.send(protocol.refusal_line(refusal))
        error.Error(failure) => connection.send(report_failure(failure))
        listener.EndReason(reason) => fail reason
      }
    }
  }
}

fn answer(edit connection: listener.Connection, request: Request) {
  match request {
    :prepare(ballot, slot) => {
      entry = database.change(rules.no_caller(), (state, _) => state.prepare(ballot, slot))
      connection.send("{protocol.entry_lines(slot, entry)}PROMISED {ballot} {slot}\n")
    }
    :prepare_from(ballot, first) => {
      entries = database.change(rules.no_caller(), (state, _) => state.prepare_from(ballot, first))
      send_entries(edit connection, entries, first, paxos.max_slot)
      connection.send("PROMISED-FROM {ballot} {first}\n")
    }
    :accept(ballot, slot, value) => {
      database.change(rules.no_caller(), (state, _) => state.accept(ballot, slot, value))
      connection.send("ACCEPTED {ballot} {slot}\n")
    }
    :learn(slot, value) => {
      database.change(rules.no_caller(), (state, _) => state.learn(slot, value))
      connection.send("LEARNED {slot}\n")
    }
    :list(first, last) => {
      send_entries(edit connection, database.state().snapshot_from(first), first, last)
      connection.send("END\n")
    }
    :holes(first) => {
      undecided = database.state().undecided_from(first)
      send_holes(edit connection, undecided.holes)
      connection.send("UNDECIDED-FROM {undecided.tail}\n")
    }
    :trim(end) => {
      while not database.change(
        rules.no_caller(),
        (state, _) => state.trim_toward(end, slots_per_trim),
      ) {}
      connection.send("TRIMMED {end}\n")
    }
    :status => {
      saved = database.state()
      connection.send("STATUS {saved.first_kept} {saved.first_undecided}\n")
    }
  }
}

fn send_entries(edit connection: listener.Connection, entries: Entries, first: Slot, last: Slot) {
  var batch = ""
  for row in entries.all().from(first).through(last) {
    batch.add(protocol.entry_lines(row.key(), row.value()))
    if batch.size >= batch_size { connection.send(replace(edit batch, "")) }
  }

  connection.send(batch)
}

fn send_holes(edit connection: listener.Connection, holes: [Hole]) {
  var batch = ""
  for hole in holes {
    batch.add("HOLE {hole.first} {hole.last}\n")
    if batch.size >= batch_size { connection.send(replace(edit batch, "")) }
  }

  connection.send(batch)
}

// Logs why a change wasn't confirmed, and returns the line that tells the client.
fn report_failure(failure: error.Error) -> Text {
  Log.line("can't save a change: {failure}")
  if failure.status == 507 { "ERROR full\n" } else { "ERROR storage\n" }
}

pub fn send_goodbye(socket: net.Conn, reason: listener.EndReason) {
  match reason {
    :too_long => _ = Net.write(socket, "ERROR syntax\n")
    :full => _ = Net.write(socket, "ERROR busy\n")
    :draining | :idle | :stopped(_) | :closed | :aborted => {}
  }
}
