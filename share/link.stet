// A client's socket to the server.
import error
import net
import settings
import tasks

const max_reply_size = 1_024

pub fn connect(server: settings.Peer) -> net.Socket {
  match Udp.connect(server.host, server.port) {
    :ok(socket) => socket
    :refused(reason) => fail error.other("can't reach the server: {reason}")
    else => fail error.other("can't open a socket")
  }
}

// Sends a datagram. If that fails, it's as good as lost, and the caller's next try covers it.
pub fn send(socket: net.Socket, datagram: [u8]) { _ = Udp.write(socket, datagram) }

// Returns the first datagram that `open` accepts, or none if there isn't one in time.
pub fn receive<T: Owned>(socket: net.Socket, limit: Duration, open: fn([u8]) -> T?) -> T? {
  tasks.limit_waits(limit, () => {
    loop {
      var bytes = List<u8>()
      match Udp.receive(socket, edit bytes, max_reply_size) {
        :ok(_, _) => if open(bytes) is some(value) { return value }
        :refused => {}  // The server may be restarting.
        :timed_out | :closed | :canceled | :malformed => return none
      }
    }
  })
}
