// Keeps the parts of snapshots in files, with a folder for each snapshot. A table on disk would be
// simpler, but its cache takes an eighth of the memory limit, which a full server doesn't have.
//
// A part's file appears whole or not at all, and is never changed.
import codec
import crc
import error
import io
import tasks
import unix { FileControl }
import ./paxos { Name, PartIndex, Slot, Snapshot, SnapshotId, Value }
import ./safety

const checksum_size = 8

// Where a dropped snapshot's folder goes while its files are removed.
const dropped_folder = "dropped"

// The folder that holds the snapshots' folders, beside the store's files. It's kept open, as they
// are, so that the two stay together if it's renamed.
pub type Parts { data: io.Folder }

pub fn Parts.open(data: Path) -> Parts { Parts { data: io.Folder.open_to_edit(data) } }

// A name may have a slash in it, or differ from another only in its case, so it's written in hex.
fn folder_of(id: SnapshotId) -> Text { "snapshot-{id.slot}-{codec.hex(id.name)}" }

fn id_of_folder(folder_name: Str) -> SnapshotId? {
  ["snapshot", slot, hex] = folder_name.split('-').list() else return none
  name = try (try codec.from_hex(hex)).into_text()
  SnapshotId { slot: try Slot.of(try slot.parse_digits(10)), name: try Name.of(name) }
}

fn checksum(id: SnapshotId, index: PartIndex, value: [u8]) -> Text {
  codec.hex(crc.crc32c(crc.crc32c(0, "{id.slot} {id.name} {index} "), value).be_bytes())
}

// Returns once the part is on disk. It fails if the part is already there.
pub fn Parts.save(self, id: SnapshotId, index: PartIndex, value: Value) {
  claim if succeeds {
    io.Folder.make_folders returned _ and io.Folder.save_new returned _
  }

  @data.make_folders(folder_of(id))
  @data.save_new("{folder_of(id)}/{index}", concat([checksum(id, index, value), value]))
}

// Returns none if the part isn't there, and fails if it's damaged.
pub fn Parts.read(self, id: SnapshotId, index: PartIndex) -> Value? {
  contents = @data.read(
    "{folder_of(id)}/{index}",
    checksum_size + paxos.max_value_size,
  ) catch io.Error { reason: :missing, .. } {
    return none
  }

  if contents.slice(checksum_size, contents.size)?.utf8() is some(text)
      and contents.starts_with(checksum(id, index, text))
      and Value.of(text) is some(value) {
    return value
  }

  fail error.new(500, "part {index} of a snapshot for slot {id.slot} is damaged")
}

// Lists the snapshot's parts, and not the temporary files of saves that were cut short.
pub fn Parts.indexes(self, id: SnapshotId) -> Set<PartIndex> {
  names = @data.list_names(folder_of(id)) catch io.Error { reason: :missing, .. } { return Set() }
  Set.of(names.filter_map(name => PartIndex.of(try name.parse_digits(10))))
}

// A save that was killed, or that failed, may leave a part that a power loss would take back. So
// call this before you rely on a part that you found.
pub fn Parts.sync(self, id: SnapshotId) {
  claim if succeeds { io.Folder.sync returned _ }

  @data.sync(folder_of(id))
}

// Syncs the data folder itself. It takes a new handle, since one whose sync fails is of no more
// use.
fn Parts.sync_names(self) {
  claim if succeeds { io.File.sync returned _ }

  match FileControl.reopen(@data.handle) {
    :ok(handle) => io.File.of(handle, @data.name).sync()
    :failed(reason) => fail @data.error("", reason)
  }
}

// Removes the snapshot's parts, and returns once that's on disk. They all go in one move, since if
// a crash left just the first few, those could be installed as if they were the whole snapshot.
pub fn Parts.drop(self, id: SnapshotId) {
  claim if succeeds { Parts.sync_names returned _ }
  claim if succeeds {
    after io.Folder.rename returned _ { Parts.sync_names returned _ }
  }

  @finish_dropping()
  if @data.exists(folder_of(id)) {
    @data.rename(folder_of(id), dropped_folder, durable: false)
    @remove_dropped()
  } else {
    @sync_names()  // An earlier drop may have stopped just short of its last sync.
  }
}

// Finishes a drop that was cut short after its move, if there was one.
pub fn Parts.finish_dropping(self) {
  if @data.exists(dropped_folder) { @remove_dropped() }
}

fn Parts.remove_dropped(self) {
  claim before io.Folder.remove_tree(_, _, _) { Parts.sync_names returned _ }
  claim if succeeds { Parts.sync_names returned _ }

  @sync_names()  // Otherwise a power loss could undo the move after some of the parts had gone.
  @remove_folder(dropped_folder)
  @sync_names()
}

// Removes every snapshot, finished or not, that the installed one supersedes.
pub fn Parts.discard_superseded(self, installed: Snapshot) {
  claim before Parts.discard(_, id) { safety.is_superseded(id, installed) }

  for name in @data.list_names() {
    if id_of_folder(name) is some(id) and installed.supersedes(id) { @discard(id) }
  }

  @sync_names()  // This also covers what an earlier call removed before it failed.
}

fn Parts.discard(self, id: SnapshotId) { @remove_folder(folder_of(id)) }

// Removes the files one at a time, since nothing else runs during `remove_tree`. It doesn't sync.
fn Parts.remove_folder(self, folder: Str) {
  names = @data.list_names(folder) catch io.Error { reason: :missing | :not_folder | :link, .. } {
    []
  }

  for name in names {
    if not tasks.yield_now() { fail @data.error(folder, :canceled) }
    @data.remove_tree("{folder}/{name}", durable: false)
  }

  @data.remove_tree(folder, durable: false)
}
