// acceptor --listen HOST:PORT --data DIR
//
// A durable Paxos acceptor for a log of decisions. README.md describes its protocol.
import cli
import io
import net
import runtime
import system
import tasks
import unix
import server/config
import server/listener
import server/saved_state
import server/store
import ./parts { Parts }
import ./repacking
import ./requests
import ./snapshots
import ./state { database, State }
import ./talk

// Only a request changes what's stored. `repack` claims that it leaves every row as it was.
claim never uses saved_state.Database.change except [requests.answer, repacking.repack]

// However many rows are stored, they're only removed a step at a time.
claim before store.Table.remove_range(_, _, limit) { limit <= state.rows_per_step }
claim never uses store.Table.clear

// There's just one way to save a part, to install a snapshot, to drop one and to discard one.
claim never uses Parts.save except [snapshots.put_part]
claim never uses State.install except [snapshots.install]
claim never uses Parts.drop except [snapshots.drop]
claim never uses Parts.discard_superseded except [snapshots.keep_discarding]

// The folder has no default, since an acceptor that starts on another one has lost its promises.
data Options is cli.Cli {
  listen: net.Address,  // where proposers connect
  data: cli.File,       // the folder that holds the promises, votes and snapshots
}

// With less, the runtime resets requests before they've used the room that memory.stet keeps.
const least_memory_limit = 64 << 20

fn check_memory_limit() {
  if runtime.read(:memory_limit) is some(limit) and limit < least_memory_limit {
    fail config.invalid("STET_MEMORY", "the memory limit has to be at least 64M, or 0 for none")
  }
}

fn run_listener(address: net.Address, files: Parts) {
  // The data folder's name may come to mean another folder, or none. So once the server has
  // started, files are only reached through the store, or a folder that's already open.
  claim never uses files except [
    saved_state.Store,
    io.Folder.exists,
    io.Folder.list_names,
    io.Folder.make_folders,
    io.Folder.read,
    io.Folder.remove_tree,
    io.Folder.rename,
    io.Folder.save_new,
    io.Folder.sync,
    unix.FileControl.reopen,
    io.File.sync,
  ]

  has_listened = listener.serve(
    address.host,
    address.port,
    talk.options,
    port => Console.line("listening on {address.line_with_port(port)}"),
    connection => talk.handle_connection(edit connection, files),
    talk.send_goodbye,
    background: () => {
      snapshots.finish_dropping(files)
      _ = tasks.all(() => snapshots.keep_discarding(files), repacking.keep_repacking)
    },
  )
  if not has_listened { tasks.quit(1) }
}

// The exit code is 2 for a bad option or setting, 3 if the data is in use, 4 if it's damaged, and 1
// for any other failure.
fn main() {
  system.private_file_modes()  // so that this machine's other users can't read what it saves
  options = cli.read<Options>("acceptor")
  check_memory_limit()
  folder = options.data.path()

  // The folder could be renamed while the store loads, so open it first if it's there.
  existing: Parts? = Parts.open(folder) catch io.Error { reason: :missing, .. } { none }
  with saved_state.Store = database.open_in(folder) {
    files = existing else Parts.open(folder)
    database.upkeep().run(() => run_listener(options.listen, files))
  }
}
