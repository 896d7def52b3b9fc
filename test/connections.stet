// Checks how the server treats real sockets.
import net
import ./harness { expect_reply, port, start_server, stop_server, with_client }

fn check_a_client_that_does_not_fit_is_told_so() {
  server = start_server("busy", limit: "64M")
  var sockets = List<net.Conn>()
  loop {
    socket = net.connect("127.0.0.1", port())
    socket.add("STATUS\n".bytes)
    reply = (socket.next() else []).utf8_lossy()
    if reply == "ERROR busy\n" { break }
    if reply != "STATUS 0 0\n" { panic("STATUS got {reply}") }
    sockets.push(socket)
    if sockets.size > 64 {
      panic("there are more connections than could each send a large value")
    }
  }

  stop_server(server)
}

fn check_a_client_that_stops_sending_is_answered_for_its_whole_lines() {
  server = start_server("half-closed")
  socket = net.connect("127.0.0.1", port())
  socket.add("ACCEPT 1 0 a\nREAD 0 9\nACCEPT 1 1 b".bytes)
  Net.shutdown(socket)
  var replies = ""
  while socket.next() is some(bytes) { replies.add(bytes.utf8_lossy()) }
  if replies != "ACCEPTED 1 0\nVOTE 0 1 a\nEND\n" { panic("the client got {replies}") }

  with_client(client => expect_reply(edit client, "READ 1 1", ["END"]))
  stop_server(server)
}

fn main() {
  check_a_client_that_does_not_fit_is_told_so()
  check_a_client_that_stops_sending_is_answered_for_its_whole_lines()
}
