// Sends one reply, in pieces if it's long.
import server/listener

const batch_size = 64 << 10  // No piece is longer, so a slow reader ties up little memory.

pub unique type Reply {
  batch: List<u8> = [],
  // all that the connection has been given
  pub readonly sent: ProofOnly<List<u8>> = proof_only([]),
}
  claim @batch.size <= batch_size

pub spec fn Reply.written(self) -> [u8] { @sent + @batch }

pub fn Reply.new() -> Reply {
  claim result.written() == []

  Reply {}
}

pub fn Reply.add(edit self, edit connection: listener.Connection, bytes: [u8]) {
  claim if succeeds { @written() == old @written() + bytes }

  var done = 0
  while done < bytes.size {
    invariant 0 <= done <= bytes.size and @written() == old @written() + bytes[..done]

    if @batch.size == batch_size { @flush(edit connection) }
    end = min(bytes.size, done + batch_size - @batch.size)
    @batch.extend(bytes[done..end])
    done = end
  }
}

pub fn Reply.add_line(edit self, edit connection: listener.Connection, start: Str, value: Str) {
  claim if succeeds { @written() == old @written() + start + value + "\n" }

  @add(edit connection, start)
  @add(edit connection, value)
  @add(edit connection, "\n")
}

pub fn Reply.end(edit self, edit connection: listener.Connection, last_line: Str) {
  claim if succeeds { @sent == old @written() + last_line }

  @add(edit connection, last_line)
  @flush(edit connection)
}

fn Reply.flush(edit self, edit connection: listener.Connection) {
  // These tie `sent` to the real connection.
  claim before listener.Connection.send(_, bytes) { bytes == old @batch }
  claim listener.Connection.send.calls.size == 1
  claim if succeeds {
    listener.Connection.send returned _ and @sent == old @sent + old @batch and @batch.is_empty()
  }

  connection.send(@batch)
  @sent = proof_only(@written())
  @batch.clear()
}
