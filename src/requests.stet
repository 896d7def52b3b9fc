// Picks each request's reply. A change gets its reply only once it's safely on disk, and a read
// sees only what's on disk.
import server/listener
import server/saved_state { Database }
import ./changes
import ./parts { Parts }
import ./paxos { Refusal }
import ./protocol { Request }
import ./reply { Reply }
import ./reports
import ./snapshots
import ./state { database, PromiseStep, State, TrimStep }
import ./wire

// Carries out the request and sends its reply, which is returned only for the claims to read.
pub fn answer(edit connection: listener.Connection, files: Parts, request: Request) -> Reply {
  claim if succeeds { wire.confirms(result.sent, request) }
  claim if fails Refusal(_) { listener.Connection.send never called }

  // There's no way to send bytes that `result.sent` leaves out.
  claim never uses network except [Reply.flush]
  claim Reply.new.calls.size <= 1

  // Nothing is sent about a change until the store has said that it's on disk.
  claim before listener.Connection.send(_, _) {
    match request {
      :read(_, _) | :holes(_) | :status | :snapshot | :get_part(_, _) =>
        Database.change never called
      :prepare_from(_, _) => last Database<State>.change<PromiseStep> returned :done(_)
      :trim(_) => last Database<State>.change<TrimStep> returned :done
      :put_part(_, _, _) => snapshots.put_part returned _
      :install(_) => snapshots.install returned _
      :drop(_) => snapshots.drop returned _
      else => Database.change returned _
    }
  }

  // The state is asked for no change but the one in the request.
  claim before State.prepare(_, ballot, slot) { request == :prepare(ballot, slot) }
  claim before State.prepare_from(_, ballot, first, _) { request == :prepare_from(ballot, first) }
  claim before State.accept(_, ballot, slot, value) { request == :accept(ballot, slot, value) }
  claim before State.learn(_, slot, value) { request == :learn(slot, value) }
  claim before State.trim_toward(_, end, _) { request == :trim(end) }
  claim before snapshots.install(_, snapshot) { request == :install(snapshot) }
  claim before snapshots.put_part(_, id, index, value) { request == :put_part(id, index, value) }
  claim before snapshots.drop(_, id) { request == :drop(id) }

  var reply = Reply()
  last_line = match request {
    :prepare(ballot, slot) => {
      entry = changes.run_at(slot, state => state.prepare(ballot, slot))
      reports.add_entry(edit connection, edit reply, slot, entry)
      "PROMISED {ballot} {slot}\n"
    }
    :prepare_from(ballot, first) => {
      entries = changes.promise_from(ballot, first)
      reports.add_entries(edit connection, edit reply, entries, first, paxos.max_slot)
      "PROMISED-FROM {ballot} {first}\n"
    }
    :accept(ballot, slot, value) => {
      changes.run_at(slot, state => state.accept(ballot, slot, value))
      "ACCEPTED {ballot} {slot}\n"
    }
    :learn(slot, value) => {
      changes.run_at(slot, state => state.learn(slot, value))
      "LEARNED {slot}\n"
    }
    :read(first, last) => {
      reports.add_entries(
        edit connection,
        edit reply,
        database.state().entries_to_report(first),
        first,
        last,
      )
      "END\n"
    }
    :holes(first) => {
      undecided = reports.add_holes(edit connection, edit reply, database.state(), first)
      "UNDECIDED-FROM {undecided.tail}\n"
    }
    :trim(end) => {
      changes.trim(end)
      "TRIMMED {end}\n"
    }
    :status => {
      saved = database.state()
      "STATUS {saved.first_kept} {saved.first_undecided}\n"
    }
    :put_part(id, index, value) => {
      snapshots.put_part(files, id, index, value)
      "STORED {id.slot} {id.name} {index}\n"
    }
    :install(snapshot) => {
      snapshots.install(files, snapshot)
      "INSTALLED {snapshot.id.slot} {snapshot.id.name} {snapshot.count}\n"
    }
    :snapshot => match database.state().installed {
      some(snapshot) => "SNAPSHOT {snapshot.id.slot} {snapshot.id.name} {snapshot.count}\n"
      none => "NO-SNAPSHOT\n"
    }
    :get_part(id, index) => {
      value = snapshots.get_part(files, id, index)
      reply.add(edit connection, "PART {id.slot} {id.name} {index} ")
      reply.add(edit connection, value)
      "\n"
    }
    :drop(id) => {
      snapshots.drop(files, id)
      "DROPPED {id.slot} {id.name}\n"
    }
  }

  reply.end(edit connection, last_line)
  reply
}
