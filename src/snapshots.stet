// Carries out the requests that involve both the store and the files of a snapshot's parts.
import error
import tasks
import server/saved_state { Database }
import server/slots
import ./changes
import ./parts { Parts }
import ./paxos { PartIndex, Refusal, Snapshot, SnapshotId, Value }
import ./state { database, State }

// Returns once the part is on disk.
pub fn put_part(files: Parts, id: SnapshotId, index: PartIndex, value: Value) {
  claim if succeeds {
    State.admit_part(_, id, index) returned _
      and (Parts.save(_, id, index, value) returned _
        or (Parts.read(_, id, index) returned some(value) and Parts.sync(_, id) returned _))
  }

  // Nothing else is saved, and nothing is ever added to the installed snapshot.
  claim before Parts.save(_, its_id, its_index, its_value) {
    (its_id, its_index, its_value) == (id, index, value)
      and State.admit_part(_, id, index) returned :not_installed
  }

  one_at_a_time(() => {
    // This edits nothing, but as a change it waits for the earlier ones to reach the disk.
    admission = changes.run_even_if_full(state => state.admit_part(id, index))

    saved = files.read(id, index) else {
      if admission is :already_installed { fail lost_part(id, index) }
      return files.save(id, index, value)
    }

    files.sync(id)
    if saved != value { fail Refusal.conflict }
  })
}

// One change to the store installs it, so a crash leaves the old snapshot or the new.
pub fn install(files: Parts, snapshot: Snapshot) {
  claim if succeeds { Database.change returned _ and Database.change never failed }
  claim if succeeds {
    State.install(_, snapshot, _) returned _
      or State.admit_install(_, snapshot, _) returned :already_installed
  }

  claim before State.admit_install(_, its_snapshot, saved) {
    its_snapshot == snapshot
      and Parts.sync(_, snapshot.id) returned _
      and any Parts.indexes(_, id) returned listed {
        id == snapshot.id and identical(listed, saved)
      }
  }

  // The harm to rule out: installing a snapshot that couldn't then be handed out whole.
  claim before State.install(_, _, _) {
    every index: PartIndex {
      if index < snapshot.count { Parts.read(_, snapshot.id, index) returned some(_) }
    }
  }

  one_at_a_time(() => {
    saved = files.indexes(snapshot.id)
    files.sync(snapshot.id)

    // A refusal comes before any damage, and a repeat has no good snapshot to replace.
    admission = changes.run_even_if_full(state => state.admit_install(snapshot, saved))
    if admission is :already_installed { return }

    check_parts(files, snapshot)
    changes.run_even_if_full(state => state.install(snapshot, saved))
  })
}

// Fails if any part is damaged. They're read one at a time, since they may not all fit in memory.
fn check_parts(files: Parts, snapshot: Snapshot) {
  claim if succeeds {
    every index: PartIndex {
      if index < snapshot.count { Parts.read(_, snapshot.id, index) returned some(_) }
    }
  }

  for next in 0..snapshot.count {
    if not tasks.yield_now() { fail error.new(503, "the install was canceled") }
    if files.read(snapshot.id, next) is none { fail lost_part(snapshot.id, next) }
  }
}

// Returns once no crash can bring the snapshot's parts back.
pub fn drop(files: Parts, id: SnapshotId) {
  claim if succeeds {
    Database.change returned _
      and (Parts.drop(_, id) returned _ or State.admit_drop(_, id) returned :already_superseded)
  }

  claim before Parts.drop(_, its_id) {
    its_id == id and Database.change returned _ and State.admit_drop(_, id) returned :not_superseded
  }

  one_at_a_time(() => {
    // A plain read could miss an install that wasn't confirmed, but may yet prove to be on disk.
    admission = changes.run_even_if_full(state => {
      claim identical(state, old state)

      state.admit_drop(id)
    })

    // A superseded snapshot is already gone for good, and `keep_discarding` may be at its files.
    if admission is :not_superseded { files.drop(id) }
  })
}

// Frees the disk space of a drop that the last run didn't finish.
pub fn finish_dropping(files: Parts) {
  one_at_a_time(() => files.finish_dropping()) catch e {
    Log.line("can't free a dropped snapshot, so the next drop will try again: {e}")
  }
}

// An installed part never changes, so this needn't wait its turn.
pub fn get_part(files: Parts, id: SnapshotId, index: PartIndex) -> Value {
  claim if succeeds {
    State.has_installed_part(_, id, index) returned true
      and Parts.read(_, id, index) returned some(result)
  }

  check_installed(id, index)
  files.read(id, index) else {
    check_installed(id, index)  // It may have just been replaced and discarded.
    fail lost_part(id, index)
  }
}

fn check_installed(id: SnapshotId, index: PartIndex) {
  if not database.state().has_installed_part(id, index) { fail Refusal.unknown }
}

fn lost_part(id: SnapshotId, index: PartIndex) -> error.Error {
  error.new(500, "part {index} of a snapshot for slot {id.slot} is missing")
}

// Frees the disk space of superseded snapshots, after each install and each start, until it's
// canceled. No request writes to those again, so this needn't wait its turn.
pub fn keep_discarding(files: Parts) {
  claim before Parts.discard_superseded(_, installed) {
    any Database<State>.state returned saved { saved.installed == installed }
  }

  var done: Snapshot? = none
  while tasks.sleep(1s) is :woke {
    installed = database.state().installed else continue
    if done == installed { continue }
    files.discard_superseded(installed) catch e {
      Log.line("can't discard a snapshot, and will try again in a minute: {e}")
      _ = tasks.sleep(1m)
      continue
    }

    done = installed
  }
}

// The files aren't part of the store's changes, so this keeps them as `work` finds them.
fn one_at_a_time<E>(work: fn() fails E) {
  slots.run_when_free("parts", () => 1, forever, work)
    else fail error.new(503, "the request was canceled before its turn")
}
