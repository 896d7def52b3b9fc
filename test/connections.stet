// Checks how the server treats real sockets.
import net
import ./harness { port, start_server, stop_server }

fn check_a_client_that_does_not_fit_is_told_so() {
  server = start_server("busy", limit: "64M")
  var sockets = List<net.Conn>()
  loop {
    socket = net.connect("127.0.0.1", port())
    socket.add("STATUS\n".bytes)
    reply = (socket.next() else []).utf8_lossy()
    if reply == "ERROR busy\n" { break }
    if reply != "STATUS 0 0\n" { panic("STATUS got {reply}") }
    sockets.push(socket)
    if sockets.size > 64 {
      panic("there are more connections than could each send a large value")
    }
  }

  stop_server(server)
}

fn main() { check_a_client_that_does_not_fit_is_told_so() }
