// Sends one reply, in pieces if it's long.
import server/listener

const batch_size = 64 << 10  // A piece is sent once it has this many bytes.

pub unique type Reply {
  batch: Text = "",
  // all that the connection has been given
  pub readonly sent: ProofOnly<List<u8>> = proof_only([]),
}

pub spec fn Reply.written(self) -> [u8] { @sent + @batch.bytes }

pub fn Reply.new() -> Reply {
  claim result.written() == []

  Reply {}
}

pub fn Reply.add(edit self, edit connection: listener.Connection, lines: Str) {
  claim if succeeds { @written() == old @written() + lines }

  @batch.add(lines)
  if @batch.size >= batch_size { @flush(edit connection) }
}

pub fn Reply.end(edit self, edit connection: listener.Connection, last_line: Str) {
  claim if succeeds { @sent == old @written() + last_line }

  @batch.add(last_line)
  @flush(edit connection)
}

fn Reply.flush(edit self, edit connection: listener.Connection) {
  // These tie `sent` to the real connection.
  claim before listener.Connection.send(_, bytes) { bytes == old @batch }
  claim listener.Connection.send.calls.size == 1
  claim if succeeds {
    listener.Connection.send returned _ and @sent == old @sent + old @batch and @batch == ""
  }

  connection.send(@batch)
  @sent = proof_only(@written())
  @batch = ""
}
