// Keeps the parts of snapshots in files, with a folder for each snapshot. A table on disk would be
// simpler, but its cache takes an eighth of the memory limit, which a full server doesn't have.
//
// A part's file appears whole or not at all, and is never changed.
import codec
import crc
import error
import io
import ./paxos { Name, PartIndex, Slot, Snapshot, SnapshotId, Value }
import ./safety

const checksum_size = 8

// The folder that holds the snapshots' folders, beside the store's files.
pub type Parts { data: Path }

pub fn Parts.new(take data: Path) -> Parts { Parts { data } }

// A name may have a slash in it, or differ from another only in its case, so it's written in hex.
fn Parts.folder(self, id: SnapshotId) -> Path { "{@data}/snapshot-{id.slot}-{codec.hex(id.name)}" }

// Where a dropped snapshot's folder goes while its files are removed.
fn Parts.dropped_folder(self) -> Path { "{@data}/dropped" }

fn id_of_folder(folder_name: Str) -> SnapshotId? {
  ["snapshot", slot, hex] = folder_name.split('-').list() else return none
  name = try (try codec.from_hex(hex)).into_text()
  SnapshotId { slot: try Slot.of(try slot.parse_digits(10)), name: try Name.of(name) }
}

fn checksum(id: SnapshotId, index: PartIndex, value: [u8]) -> Text {
  codec.hex(crc.crc32c(crc.crc32c(0, "{id.slot} {id.name} {index} "), value).be_bytes())
}

// Returns once the part is on disk. It fails if the part is already there.
pub fn Parts.save(self, id: SnapshotId, index: PartIndex, value: Value) {
  claim if succeeds { io.make_folders returned _ and io.save_new returned _ }

  io.make_folders(@folder(id))
  io.save_new("{@folder(id)}/{index}", concat([checksum(id, index, value), value]))
}

// Returns none if the part isn't there, and fails if it's damaged.
pub fn Parts.read(self, id: SnapshotId, index: PartIndex) -> Value? {
  file: Path = "{@folder(id)}/{index}"
  contents = io.read(
    file,
    checksum_size + paxos.max_value_size,
  ) catch io.Error { reason: :missing, .. } {
    return none
  }

  if contents.slice(checksum_size, contents.size)?.utf8() is some(text)
      and contents.starts_with(checksum(id, index, text))
      and Value.of(text) is some(value) {
    return value
  }

  fail error.new(500, "part {index} of a snapshot for slot {id.slot} is damaged")
}

// Lists the snapshot's parts, and not the temporary files of saves that were cut short.
pub fn Parts.indexes(self, id: SnapshotId) -> Set<PartIndex> {
  names = io.list_names(@folder(id)) catch io.Error { reason: :missing, .. } { return Set() }
  Set.of(names.filter_map(name => PartIndex.of(try name.parse_digits(10))))
}

// A save that was killed, or that failed, may leave a part that a power loss would take back. So
// call this before you rely on a part that you found.
pub fn Parts.sync(self, id: SnapshotId) {
  claim if succeeds { io.sync returned _ }

  io.sync(@folder(id))
}

// Removes the snapshot's parts, and returns once that's on disk. They all go in one move, since if
// a crash left just the first few, those could be installed as if they were the whole snapshot.
pub fn Parts.drop(self, id: SnapshotId) {
  claim if succeeds { io.sync(@data) returned _ }
  claim if succeeds {
    after io.rename returned _ { io.sync(@data) returned _ }
  }

  @finish_dropping()
  if io.exists(@folder(id)) {
    io.rename(@folder(id), @dropped_folder(), durable: false)
    @remove_dropped()
  } else {
    io.sync(@data)  // An earlier drop may have stopped just short of its last sync.
  }
}

// Finishes a drop that was cut short after its move, if there was one.
pub fn Parts.finish_dropping(self) {
  if io.exists(@dropped_folder()) { @remove_dropped() }
}

fn Parts.remove_dropped(self) {
  claim before io.remove_tree(_, _) { io.sync(@data) returned _ }
  claim if succeeds { io.sync(@data) returned _ }

  io.sync(@data)  // Otherwise a power loss could undo the move after some of the parts had gone.
  io.remove_tree(@dropped_folder())
}

// Removes every snapshot, finished or not, that the installed one supersedes.
pub fn Parts.discard_superseded(self, installed: Snapshot) {
  claim before Parts.discard(_, id) { safety.is_superseded(id, installed) }

  for name in io.list_names(@data) {
    if id_of_folder(name) is some(id) and installed.supersedes(id) { @discard(id) }
  }

  io.sync(@data)  // This also covers what an earlier call removed before it failed.
}

fn Parts.discard(self, id: SnapshotId) { io.remove_tree(@folder(id), durable: false) }
