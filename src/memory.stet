// Says when memory is full, and wins back what trims leave unused.
//
// A page of memory is only free once every row in it has gone. So if the slots that a trim keeps
// arrived among those that it frees, it makes little room until they're repacked, by saving them
// again side by side.
import runtime
import tasks
import server/config
import server/rules
import ./paxos { Boundary, Entry, Slot }
import ./state { database, rows_per_step }

// Enough for a vote and a decision, and for the copies that are made while they're saved.
const room_for_oldest_slot = 8 * paxos.max_value_size

// Enough for a part to pass through a full server, while a crowd of others wait their turn.
const room_for_parts = 8 * paxos.max_value_size

// With less, the runtime resets requests before they've used that room.
const least_limit = 64 << 20

pub fn check_limit() {
  if runtime.read(:memory_limit) is some(limit) and limit < least_limit {
    fail config.invalid("STET_MEMORY", "the memory limit has to be at least 64M, or 0 for none")
  }
}

fn has_room_for(bytes: Int) -> Bool {
  config.has_memory_for_growth(bytes + room_for_oldest_slot + room_for_parts)
}

pub fn is_full() -> Bool { not has_room_for(0) }

// ## What the tasks share

const changed = tasks.Notify.new()

shared port Repacking = Progress {
  totals,
  add_trimmed,
  ask,
  finish,
  reports,
  open_report,
  close_report,
}

default Repacking = Progress {}

// How many bytes have been trimmed, how many of those `keep_repacking` was asked to win back, and
// how many it has dealt with.
data Totals { trimmed: Int = 0, asked: Int = 0, finished: Int = 0 }

type Progress { bytes: Totals = Totals {}, open_reports: Set<Int> = Set(), last_report: Int = 0 }

fn Progress.totals(self) -> Totals { @bytes }
fn Progress.reports(self) -> Set<Int> { @open_reports }

fn Progress.add_trimmed(edit self, bytes: Int) { @bytes.trimmed += bytes }

fn Progress.ask(edit self) {
  @bytes.asked = @bytes.trimmed
  changed.wake_all()
}

fn Progress.finish(edit self, asked: Int) {
  @bytes.finished = asked
  changed.wake_all()
}

fn Progress.open_report(edit self) -> Int {
  @last_report += 1
  @open_reports.add(@last_report)
  @last_report
}

fn Progress.close_report(edit self, id: Int) {
  _ = @open_reports.swap_remove(id)
  changed.wake_all()
}

// A report holds on to the rows as they were, so repacking them meanwhile would take more memory.
// Keep one of these for as long as a report is being sent.
pub unique type Report { id: Int } cleanup Repacking.close_report(id)

pub fn Report.new() -> Report { Report { id: Repacking.open_report() } }

// ## Sizes

// Much smaller steps would put the rows back in the gaps that they left.
const bytes_per_step = 1 << 20
const bytes_per_row = 18  // besides its values

fn row_bytes(entry: Entry) -> Int { bytes_per_row + entry.value_bytes() }

// About how much the next step of a trim up to `end` would free.
pub fn bytes_in_trim_step(end: Slot) -> Int {
  saved = database.state()
  promises = saved.standing_promises.all().before(end).limit(rows_per_step).keys()
  var bytes = bytes_per_row * promises.size
  for row in saved.entries.all().before(end).limit(rows_per_step) { bytes += row.read(row_bytes) }
  bytes
}

// The rows of both tables from `first` up to `end`.
data Batch { first: Slot, end: Boundary, bytes: Int }

// Returns the last rows before `end`, as many as one step can repack.
fn batch_before(end: Boundary) -> Batch {
  saved = database.state()
  promises = saved.standing_promises.all().before(end).reversed().limit(rows_per_step).keys()
  var first = promises.get(rows_per_step - 1) else 0
  var bytes = 0
  for number, row in saved.entries.all().from(first).before(end).reversed() {
    bytes += row.read(row_bytes)
    if bytes >= bytes_per_step or number + 1 == rows_per_step {
      first = row.key()
      break
    }
  }

  Batch { first, end, bytes: bytes + bytes_per_row * promises.count(slot => slot >= first) }
}

// This goes backward, or else it could follow the log for as long as that grows.
fn each_batch<E>(work: fn(Batch) fails E) {
  var end: Boundary = paxos.max_slot + 1
  while end > database.state().first_kept and tasks.yield_now() {
    batch = batch_before(end)
    work(batch)
    end = batch.first
  }
}

// About how much less memory would be in use after a restart.
fn wasted_bytes() -> Int {
  var held = 0
  each_batch(batch => { held += batch.bytes })
  used = runtime.read(:memory_long_lived) else return 0
  used - held * 4 / 3  // Even when they're packed, rows may take about a third more than they hold.
}

// ## Repacking

// A run of repacking writes every row again, so it's only made if there's this much to gain.
fn is_worth_a_run(bytes: Int) -> Bool {
  limit = runtime.read(:memory_limit) else return false
  bytes >= if is_full() { limit / 64 } else { limit / 16 }
}

pub fn count_trimmed(bytes: Int) { Repacking.add_trimmed(bytes) }

// Asks for a run if the trims so far may call for one. Waits a little for it, unless a report is in
// its way, so that a client seldom finds the server full after its trim.
pub fn repack_after_trim() {
  totals = Repacking.totals()
  if not is_worth_a_run(totals.trimmed - totals.asked) { return }
  Repacking.ask()
  _ = changed.wait_until(2s, () => {
    Repacking.totals().finished >= totals.trimmed or not Repacking.reports().is_empty()
  })
}

// Makes the runs that trims ask for, until it's canceled.
pub fn keep_repacking() {
  while changed.wait_until(forever, () => Repacking.totals().asked > Repacking.totals().finished) {
    totals = Repacking.totals()
    tasks.isolated(() => win_back(totals.asked - totals.finished)) catch e {
      Log.line("can't repack the slots, and will try again: {e}")
      if tasks.sleep(5s) is :woke { continue }
      return
    }

    Repacking.finish(totals.asked)
  }
}

// Repacks the rows, unless trimming that many bytes has made about as much room as it should.
fn win_back(trimmed: Int) {
  wait_for_reports()
  if has_room_for(trimmed / 2) and not is_worth_a_run(wasted_bytes()) { return }
  each_batch(batch => {
    repack(batch)
    wait_for_reports()
  })
}

pub fn repack(batch: Batch) {
  // The store also holds on to the old rows, for as long as it takes to rewrite its log.
  while not config.has_memory_for_growth(bytes_per_step) and tasks.sleep(100ms) is :woke {}
  database.change(rules.no_caller(), (state, _) => state.repack(batch.first, batch.end))
}

// Waits for those that are being sent now, and not for any that begin later.
fn wait_for_reports() {
  earlier = Repacking.reports()
  _ = changed.wait_until(forever, () => not Repacking.reports().has_any(earlier))
}
