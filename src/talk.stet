// Handles one connection: reads its requests, and tells it when one is refused or fails.
import error
import io
import net
import server/listener
import ./changes
import ./parts { Parts }
import ./paxos { Refusal }
import ./protocol { Request }
import ./requests { answer }
import ./state { database }
import ./wire

const short_line_size = 16 << 10

// The store's errors have HTTP statuses. It gives this one if memory or the disk has no room.
const store_is_full_status = 507

pub const options: listener.Options = listener.Options {
  idle_timeout: 10m,
  request_read_timeout: 60s,
  shutdown_timeout: 4s,
  memory_per_connection: 4 * paxos.max_value_size,  // a request and its copies, or an entry to send

  // Without this, a client that speaks HTTP or TLS is dropped with no line. A web page still can't
  // have a browser run requests here, since the first line that isn't one ends the connection.
  http: true,
}

pub fn handle_connection(edit connection: listener.Connection, files: Parts) {
  claim before respond(_, _, asked) {
    last protocol.parse returned some(asked) and protocol.parse never returned none
  }

  loop {
    connection.mark_idle()  // A shutdown doesn't wait for a connection that is between requests.
    line = read_request_line(edit connection)

    // The client may be speaking another protocol, so its later lines mustn't run as requests.
    request = protocol.parse(line) else return connection.send("ERROR syntax\n")
    wait_for_room_to_save(edit connection, request)
    wait_for_room_to_read(edit connection, request)
    respond(edit connection, files, request)

    // Otherwise the reply is held back while the requests that came with this one are synced.
    connection.flush()
  }
}

// A long line waits its turn for memory. A full server has little to spare, and if many were read
// at once, their connections would be ended with no reply.
fn read_request_line(edit connection: listener.Connection) -> List<u8> {
  connection.read_line(short_line_size) catch :too_long {
    connection.reserve_memory(options.memory_per_connection)
    connection.read_line(protocol.max_line_size)
  }
}

// A change saves its slot's whole entry again, so a short request can take as much memory as a
// long one. A long one has already had its turn, and mustn't wait again while it holds its value.
fn wait_for_room_to_save(edit connection: listener.Connection, request: Request) {
  slot = match request {
    :prepare(_, slot) => slot
    :accept(_, slot, value) | :learn(slot, value) if value.size <= short_line_size => slot
    else => return
  }

  if database.state().value_bytes_in(slot) > short_line_size {
    connection.reserve_memory(options.memory_per_connection)
  }
}

// A part is read whole from its file, so that none of it is sent if it's damaged.
fn wait_for_room_to_read(edit connection: listener.Connection, request: Request) {
  if request is :get_part(id, index) and database.state().has_installed_part(id, index) {
    connection.reserve_memory(options.memory_per_connection)
  }
}

// Sends the request's reply, or else the line that says why it has none.
fn respond(edit connection: listener.Connection, files: Parts, request: Request) {
  claim answer.calls.size == 1
  claim before listener.Connection.send(_, _) { answer never returned _ }
  claim after answer failed Refusal(refusal) {
    listener.Connection.send(_, wire.refusal_line(refusal)) called
  }

  _ = answer(edit connection, files, request) catch e {
    return match e {
      Refusal(refusal) => connection.send(protocol.refusal_line(refusal))
      changes.MemoryFull(_) => send_error(
        edit connection,
        is_full: true,
        log: "can't carry out a request: memory is full, except for the oldest slot",
      )
      error.Error(failure) => send_error(
        edit connection,
        is_full: failure.status == store_is_full_status,
        log: "can't carry out a request: {failure}",
      )
      io.Error(failure) => send_error(
        edit connection,
        is_full: failure.reason is :full,
        log: "can't use a snapshot's files: {failure}",
      )
      listener.EndReason(reason) => fail reason
    }
  }
}

// The client is only told whether there was a lack of room, and the log gets the rest.
fn send_error(edit connection: listener.Connection, is_full: Bool, log: LogLine) {
  Log.line(log)
  connection.send(if is_full { "ERROR full\n" } else { "ERROR storage\n" })
}

pub fn send_goodbye(socket: net.Conn, reason: listener.EndReason) {
  match reason {
    :too_long => _ = Net.write(socket, "ERROR syntax\n")
    :full => _ = Net.write(socket, "ERROR busy\n")
    :draining | :idle | :stopped(_) | :closed | :aborted => {}
  }
}
