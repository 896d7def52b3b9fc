// Wins back the memory that trims leave unused.
//
// A page of memory is only free once every row in it has gone. So if the slots that a trim keeps
// arrived among those that it frees, it makes little room until they're repacked, by saving them
// again side by side. Trims ask for a run of that, a background task makes it, and reports put it
// on hold.
import runtime
import tasks
import server/config
import server/rules
import ./memory
import ./paxos { Boundary, Entry, Slot }
import ./safety
import ./state { database, rows_per_step, State }

// ## The schedule

type Schedule {
  unasked_bytes: Int = 0,   // trimmed since a run was last asked for
  asked_bytes: Int = 0,     // the total that runs have been asked to win back
  finished_bytes: Int = 0,  // how much of that total they have dealt with
  holds: Set<Int> = Set(),  // the id of each Hold that's in force
  last_hold: Int = 0,
}

shared port SharedSchedule = Schedule {
  count_trimmed,
  bytes_since_last_ask,
  ask_for_run,
  pending_bytes,
  finish_run,
  has_finished,
  add_hold,
  remove_hold,
  current_holds,
}

default SharedSchedule = Schedule {}

// Wakes the tasks that are waiting for a run to be asked for or finished, or for a hold to end.
const schedule_waiters = tasks.Notify.new()

fn Schedule.count_trimmed(edit self, bytes: Int) { @unasked_bytes += bytes }
fn Schedule.bytes_since_last_ask(self) -> Int { @unasked_bytes }

// Returns the total to give to `has_finished`.
fn Schedule.ask_for_run(edit self) -> Int {
  @asked_bytes += @unasked_bytes
  @unasked_bytes = 0
  schedule_waiters.wake_all()
  @asked_bytes
}

fn Schedule.pending_bytes(self) -> Int { @asked_bytes - @finished_bytes }

fn Schedule.finish_run(edit self, bytes: Int) {
  @finished_bytes += bytes
  schedule_waiters.wake_all()
}

fn Schedule.has_finished(self, total: Int) -> Bool { @finished_bytes >= total }

fn Schedule.add_hold(edit self) -> Int {
  @last_hold += 1
  @holds.add(@last_hold)
  @last_hold
}

fn Schedule.remove_hold(edit self, id: Int) {
  _ = @holds.swap_remove(id)
  schedule_waiters.wake_all()
}

fn Schedule.current_holds(self) -> Set<Int> { @holds }

// ## Holds

// Repacking pauses until this is released or dropped. A report takes one, since it keeps the rows
// as they were, and repacking them meanwhile would put a second copy of each in memory.
pub unique type Hold { id: Int } cleanup SharedSchedule.remove_hold(id)

pub fn put_on_hold() -> Hold { Hold { id: SharedSchedule.add_hold() } }

// Taking the hold drops it, which runs its cleanup.
pub fn Hold.release(take self) {}

// Waits for those that are in force now, and not for any that begin later.
fn wait_for_holds() {
  earlier = SharedSchedule.current_holds()
  _ = schedule_waiters.wait_until(
    forever,
    () => not SharedSchedule.current_holds().has_any(earlier),
  )
}

// ## Sizes

// Much smaller steps would put the rows back in the gaps that they left.
const bytes_per_step = 1 << 20
const bytes_per_row = 18  // besides its values

fn row_bytes(entry: Entry) -> Int { bytes_per_row + entry.value_bytes() }

// About how much the next step of a trim up to `end` would free.
pub fn bytes_in_trim_step(end: Slot) -> Int {
  saved = database.state()
  promises = saved.standing_promises.all().before(end).limit(rows_per_step).keys()
  var bytes = bytes_per_row * promises.size
  for row in saved.entries.all().before(end).limit(rows_per_step) { bytes += row.read(row_bytes) }
  bytes
}

// The rows of both tables from `first` up to `end`.
data Batch { first: Slot, end: Boundary, bytes: Int }

// Returns the last rows before `end`, as many as one step can repack.
fn batch_before(end: Boundary) -> Batch {
  saved = database.state()
  promises = saved.standing_promises.all().before(end).reversed().limit(rows_per_step).keys()
  var first = promises.get(rows_per_step - 1) else 0
  var bytes = 0
  for number, row in saved.entries.all().from(first).before(end).reversed() {
    bytes += row.read(row_bytes)
    if bytes >= bytes_per_step or number + 1 == rows_per_step {
      first = row.key()
      break
    }
  }

  Batch { first, end, bytes: bytes + bytes_per_row * promises.count(slot => slot >= first) }
}

// This goes backward, or else it could follow the log for as long as that grows.
fn each_batch<E>(work: fn(Batch) fails E) {
  var end: Boundary = paxos.max_slot + 1
  while end > database.state().first_kept and tasks.yield_now() {
    batch = batch_before(end)
    work(batch)
    end = batch.first
  }
}

// About how much less memory would be in use after a restart.
fn wasted_bytes() -> Int {
  var held = 0
  each_batch(batch => { held += batch.bytes })
  used = runtime.read(:memory_long_lived) else return 0
  used - held * 4 / 3  // Even when they're packed, rows may take about a third more than they hold.
}

// ## Runs

// A run writes every row again, which may be most of the memory limit, so it has to stand to gain a
// fair share of that. A full server is turning changes away, so it settles for a quarter as much.
fn is_worth_a_run(bytes: Int) -> Bool {
  limit = runtime.read(:memory_limit) else return false
  bytes >= if memory.is_full() { limit / 64 } else { limit / 16 }
}

pub fn count_trimmed(bytes: Int) { SharedSchedule.count_trimmed(bytes) }

// Asks for a run if the trims so far may call for one. Waits a little for it, unless it's on hold,
// so that a client seldom finds the server full after its trim.
pub fn run_after_trim() {
  if not is_worth_a_run(SharedSchedule.bytes_since_last_ask()) { return }
  total = SharedSchedule.ask_for_run()
  _ = schedule_waiters.wait_until(2s, () => {
    SharedSchedule.has_finished(total) or not SharedSchedule.current_holds().is_empty()
  })
}

// Makes the runs that trims ask for, until it's canceled.
pub fn keep_repacking() {
  while schedule_waiters.wait_until(forever, () => SharedSchedule.pending_bytes() > 0) {
    trimmed = SharedSchedule.pending_bytes()
    tasks.isolated(() => win_back(trimmed)) catch e {
      Log.line("can't repack the slots, and will try again: {e}")
      if tasks.sleep(5s) is :woke { continue }
      return
    }

    SharedSchedule.finish_run(trimmed)
  }
}

// Repacks the rows, unless trimming that many bytes has made about as much room as it should.
fn win_back(trimmed: Int) {
  wait_for_holds()

  // Only half is looked for, since `trimmed` is an estimate, and new slots may have used some of
  // the room already. A server that was far from full has that much room anyway, so the waste is
  // measured too.
  if memory.has_room_for(trimmed / 2) and not is_worth_a_run(wasted_bytes()) { return }
  each_batch(batch => {
    repack(batch)
    wait_for_holds()
  })
}

// This is the only code outside a request that may make a change to the store (main.stet).
pub fn repack(batch: Batch) {
  // The store gives `rules` the state before and after each change, so this covers all that any
  // change here does, and not just its call of `State.repack`.
  claim before State.rules(earlier, later, _) { safety.same_rows(earlier, later) }

  // The store also holds on to the old rows, for as long as it takes to rewrite its log.
  while not config.has_memory_for_growth(bytes_per_step) and tasks.sleep(100ms) is :woke {}
  database.change(rules.no_caller(), (state, _) => state.repack(batch.first, batch.end))
}
