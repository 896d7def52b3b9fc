// Handles one connection. A change gets its reply only once it's safely on disk, and a read sees
// only what's on disk.
import error
import io
import net
import server/listener
import server/rules
import server/saved_state { Database }
import ./memory
import ./parts { Parts }
import ./paxos { Ballot, Boundary, Entry, Hole, Refusal, Slot, Undecided }
import ./protocol { Request }
import ./reply { Reply }
import ./safety { decision_in, is_in_a_hole, is_valid, says_trimmed }
import ./snapshots
import ./state { database, Entries, rows_per_step, State }
import ./wire

const short_line_size = 16 << 10

pub const options: listener.Options = listener.Options {
  idle_timeout: 10m,
  request_read_timeout: 60s,
  shutdown_timeout: 4s,
  memory_per_connection: 4 * paxos.max_value_size,  // a request and its copies, or an entry to send

  // Without this, a client that speaks HTTP or TLS is dropped with no line. A web page still can't
  // have a browser run requests here, since the first line that isn't one ends the connection.
  http: true,
}

pub fn handle_connection(edit connection: listener.Connection, files: Parts) {
  claim before respond(_, _, asked) {
    last protocol.parse returned some(asked) and protocol.parse never returned none
  }

  loop {
    connection.mark_idle()  // A shutdown doesn't wait for a connection that is between requests.
    line = read_request_line(edit connection)

    // The client may be speaking another protocol, so its later lines mustn't run as requests.
    request = protocol.parse(line) else return connection.send("ERROR syntax\n")
    wait_for_room_to_save(edit connection, request)
    wait_for_room_to_read(edit connection, request)
    respond(edit connection, files, request)

    // Otherwise the reply is held back while the requests that came with this one are synced.
    connection.flush()
  }
}

// A long line waits its turn for memory. A full server has little to spare, and if many were read
// at once, their connections would be ended with no reply.
fn read_request_line(edit connection: listener.Connection) -> List<u8> {
  connection.read_line(short_line_size) catch :too_long {
    connection.reserve_memory(options.memory_per_connection)
    connection.read_line(protocol.max_line_size)
  }
}

// A change saves its slot's whole entry again, so a short request can take as much memory as a
// long one. A long one has already had its turn, and mustn't wait again while it holds its value.
fn wait_for_room_to_save(edit connection: listener.Connection, request: Request) {
  slot = match request {
    :prepare(_, slot) => slot
    :accept(_, slot, value) | :learn(slot, value) if value.size <= short_line_size => slot
    else => return
  }

  if database.state().value_bytes_in(slot) > short_line_size {
    connection.reserve_memory(options.memory_per_connection)
  }
}

// A part is read whole from its file, so that none of it is sent if it's damaged.
fn wait_for_room_to_read(edit connection: listener.Connection, request: Request) {
  if request is :get_part(id, index) and database.state().has_installed_part(id, index) {
    connection.reserve_memory(options.memory_per_connection)
  }
}

// Sends the request's reply, or else the line that says why it has none.
fn respond(edit connection: listener.Connection, files: Parts, request: Request) {
  claim answer.calls.size == 1
  claim before listener.Connection.send(_, _) { answer never returned _ }
  claim after answer failed Refusal(refusal) {
    listener.Connection.send(_, wire.refusal_line(refusal)) called
  }

  _ = answer(edit connection, files, request) catch e {
    return match e {
      Refusal(refusal) => connection.send(protocol.refusal_line(refusal))
      error.Error(failure) => connection.send(report_failure(failure))
      io.Error(failure) => connection.send(report_file_failure(failure))
      listener.EndReason(reason) => fail reason
    }
  }
}

// Carries out the request and sends its reply, which is returned only for the claims to read.
fn answer(edit connection: listener.Connection, files: Parts, request: Request) -> Reply {
  claim if succeeds { wire.confirms(result.sent, request) }
  claim if fails Refusal(_) { listener.Connection.send never called }

  // There's no way to send bytes that `result.sent` leaves out.
  claim never uses network except [Reply.flush]
  claim Reply.new.calls.size <= 1

  // Nothing is sent about a change until the store has said that it's on disk.
  claim before listener.Connection.send(_, _) {
    match request {
      :list(_, _) | :holes(_) | :status | :snapshot | :get_part(_, _) =>
        Database.change never called
      :prepare_from(_, _) => last Database<State>.change<Entries?> returned some(_)
      :trim(_) => last Database<State>.change<Bool> returned true
      :put_part(_, _, _) => snapshots.put_part returned _
      :install(_) => snapshots.install returned _
      :drop(_) => snapshots.drop returned _
      else => Database.change returned _
    }
  }

  // The state is asked for no change but the one in the request.
  claim before State.prepare(_, ballot, slot) { request == :prepare(ballot, slot) }
  claim before State.prepare_from(_, ballot, first, _) { request == :prepare_from(ballot, first) }
  claim before State.accept(_, ballot, slot, value) { request == :accept(ballot, slot, value) }
  claim before State.learn(_, slot, value) { request == :learn(slot, value) }
  claim before State.trim_toward(_, end, _) { request == :trim(end) }
  claim before snapshots.install(_, snapshot) { request == :install(snapshot) }
  claim before snapshots.put_part(_, id, index, value) { request == :put_part(id, index, value) }
  claim before snapshots.drop(_, id) { request == :drop(id) }

  var reply = Reply()
  last_line = match request {
    :prepare(ballot, slot) => {
      entry = change_at(slot, state => state.prepare(ballot, slot))
      add_entry(edit connection, edit reply, slot, entry)
      "PROMISED {ballot} {slot}\n"
    }
    :prepare_from(ballot, first) => {
      entries = promise_from(ballot, first)
      add_entries(edit connection, edit reply, entries, first, paxos.max_slot)
      "PROMISED-FROM {ballot} {first}\n"
    }
    :accept(ballot, slot, value) => {
      change_at(slot, state => state.accept(ballot, slot, value))
      "ACCEPTED {ballot} {slot}\n"
    }
    :learn(slot, value) => {
      change_at(slot, state => state.learn(slot, value))
      "LEARNED {slot}\n"
    }
    :list(first, last) => {
      add_entries(edit connection, edit reply, database.state().snapshot_from(first), first, last)
      "END\n"
    }
    :holes(first) => {
      undecided = add_holes(edit connection, edit reply, database.state(), first)
      "UNDECIDED-FROM {undecided.tail}\n"
    }
    :trim(end) => {
      while not trim_one_step(end) {}
      memory.repack_after_trim()
      "TRIMMED {end}\n"
    }
    :status => {
      saved = database.state()
      "STATUS {saved.first_kept} {saved.first_undecided}\n"
    }
    :put_part(id, index, value) => {
      snapshots.put_part(files, id, index, value)
      "STORED {id.slot} {id.name} {index}\n"
    }
    :install(snapshot) => {
      snapshots.install(files, snapshot)
      "INSTALLED {snapshot.id.slot} {snapshot.id.name} {snapshot.count}\n"
    }
    :snapshot => match database.state().installed {
      some(snapshot) => "SNAPSHOT {snapshot.id.slot} {snapshot.id.name} {snapshot.count}\n"
      none => "NO-SNAPSHOT\n"
    }
    :get_part(id, index) => {
      value = snapshots.get_part(files, id, index)
      reply.add(edit connection, "PART {id.slot} {id.name} {index} ")
      reply.add(edit connection, value)
      "\n"
    }
    :drop(id) => {
      snapshots.drop(files, id)
      "DROPPED {id.slot} {id.name}\n"
    }
  }

  reply.end(edit connection, last_line)
  reply
}

// Runs `apply` as one change, and waits until it's on disk. Later slots run out of room before the
// oldest one does, or else a hole there would block the trim that makes more.
fn change_at<T: Copy + Owned>(
  slot: Slot,
  apply: pure fn(edit State) -> T fails Refusal uses nothing,
) -> T {
  if slot > database.state().first_kept and memory.is_full() {
    // A refusal comes before a lack of room, so try the request on a copy, which shares its rows.
    // Trying it in a change would make it wait, and many waiting values would use up the rest.
    var scratch = copy database.state().value

    // allow(lost-edit): only its refusal is wanted
    _ = apply(edit scratch)
    fail error.new(507, "memory is full, except for the oldest slot")
  }

  database.change(rules.no_caller(), (state, tx) => {
    if slot == state.first_kept { tx.allow_when_full() }
    apply(edit state)
  })
}

// Returns the entries to report, once the promise is on disk and those that it outdates are freed.
fn promise_from(ballot: Ballot, first: Slot) -> Entries {
  loop {
    entries = change_at(first, state => state.prepare_from(ballot, first, rows_per_step)) else {
      free_outdated_promises()
      continue
    }

    // The promise holds either way, so the proposer should hear of it.
    free_outdated_promises() catch e { Log.line("can't free the outdated promises yet: {e}") }
    return entries
  }
}

fn free_outdated_promises() {
  while database.state().outdated_after is not none {
    database.change(rules.no_caller(), (state, tx) => {
      tx.allow_when_full()
      state.free_outdated_promises(rows_per_step)
    })
  }
}

// Returns true once every slot before `end` is trimmed, and its memory is free.
fn trim_one_step(end: Slot) -> Bool {
  bytes = memory.bytes_in_trim_step(end)
  is_done = database.change(rules.no_caller(), (state, tx) => {
    tx.allow_when_full()
    state.trim_toward(end, rows_per_step)
  })

  memory.count_trimmed(bytes)
  is_done
}

// The values are added from where they are, since a copy would be held until the client had read
// it.
fn add_entry(edit connection: listener.Connection, edit reply: Reply, slot: Slot, entry: Entry) {
  claim if succeeds {
    reply.written() == old reply.written() + wire.slot_lines(slot, entry)
  }

  if entry.vote is some(vote) {
    reply.add_line(edit connection, "VOTE {slot} {vote.ballot} ", vote.value)
  }

  if entry.decision is some(value) { reply.add_line(edit connection, "DECIDED {slot} ", value) }
}

fn add_entries(
  edit connection: listener.Connection,
  edit reply: Reply,
  entries: Entries,
  first: Slot,
  last: Slot,
) {
  claim if succeeds {
    reply.written() == old reply.written() + wire.report(entries, first, last)
  }

  _report = memory.Report()
  spec var done: Int = first - 1
  for row in entries.all().from(first).through(last) {
    invariant done == first - 1 or first <= done <= last
    invariant reply.written() == old reply.written() + wire.report(entries, first, done)
    invariant every slot: Slot {
      identical(
        _rest.rows_left().get(slot),
        if done < slot <= last { entries.row(slot) } else { none },
      )
    }

    slot = row.key()
    proof wire.empty_slots_add_nothing(entries, first, done, slot - 1)
    _ = entries.read(slot, entry => add_entry(edit connection, edit reply, slot, entry))
    spec done = slot
  }

  if first <= last {
    proof wire.empty_slots_add_nothing(entries, first, done, last)
  }
}

// Adds the line of each hole from `first` on, as it's found.
fn add_holes(
  edit connection: listener.Connection,
  edit reply: Reply,
  saved: State,
  first: Slot,
) -> Undecided {
  claim (fails Refusal(_)) == (first < saved.first_kept)
  claim if fails Refusal(refusal) {
    says_trimmed(saved, refusal) and listener.Connection.send never called
  }

  claim if succeeds {
    reply.written() == old reply.written() + wire.hole_lines(result.holes)
  }

  claim if succeeds and is_valid(saved) {
    every slot: Slot {
      (slot >= result.tail or is_in_a_hole(result.holes, slot))
        == (slot >= first and decision_in(saved, slot) is none)
    }
  }

  entries = saved.snapshot_from(first)
  _report = memory.Report()
  spec var holes = List<Hole>()
  var next: Boundary = max(first, saved.first_undecided)
  for row in entries.all().from(next) {
    invariant next >= first
    invariant reply.written() == old reply.written() + wire.hole_lines(holes)
    invariant if is_valid(saved) {
      every slot: Slot {
        is_in_a_hole(holes, slot) == (first <= slot < next and decision_in(saved, slot) is none)
      }
    }

    invariant every slot: Slot {
      if slot >= next and decision_in(saved, slot) is not none {
        _rest.rows_left().get(slot) is not none
      }
    }

    invariant every slot: Slot {
      if _rest.rows_left().get(slot) is not none { slot >= next }
    }

    if row.read(entry => entry.decision is none) { continue }
    slot = row.key()
    if next < slot {
      reply.add(edit connection, "HOLE {next} {slot - 1}\n")
      spec holes = holes + [Hole { first: next, last: slot - 1 }]
    }

    next = slot + 1
  }

  Undecided { holes: proof_only(holes), tail: next }
}

// Logs why a request failed, and returns the line that tells the client.
fn report_failure(failure: error.Error) -> Text {
  Log.line("can't carry out a request: {failure}")
  if failure.status == 507 { "ERROR full\n" } else { "ERROR storage\n" }
}

fn report_file_failure(failure: io.Error) -> Text {
  Log.line("can't use a snapshot's files: {failure}")
  if failure.reason is :full { "ERROR full\n" } else { "ERROR storage\n" }
}

pub fn send_goodbye(socket: net.Conn, reason: listener.EndReason) {
  match reason {
    :too_long => _ = Net.write(socket, "ERROR syntax\n")
    :full => _ = Net.write(socket, "ERROR busy\n")
    :draining | :idle | :stopped(_) | :closed | :aborted => {}
  }
}
