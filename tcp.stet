// Carries lines to and from a real reader, over TCP.

part of platereader

pub data Tcp {}

pub unique type Socket { connection: net.Conn, unread: List<u8> }

const read_bytes = 4096
const max_bytes_with_ending = protocol.max_line_bytes + "\r\n".size

pub Tcp is Reader {
  fn dial(self, instrument: grants.Peer) -> Reader.dial uses network {
    connection = instrument.connect() catch e { return :unreachable(e) }
    :connected(:tcp(Socket { connection, unread: [] }))
  }

  fn send(self, link: Link, line: Str) -> Reader.send uses network.io, tasks {
    :tcp(socket) = link else panic("another provider dialed this link")

    // A command moves the plate or fires the lamp, so a caller's retry mustn't think it did
    // nothing.
    tasks.mark_side_effect()
    match Net.write(socket.connection, "{line}\n") {
      :sent => :sent
      :closed | :malformed => :closed
      :timed_out => :timed_out
      :canceled => :canceled
    }
  }

  fn receive(self, edit link: Link) -> Reader.receive uses network.io {
    if edit link is not :tcp(socket) { panic("another provider dialed this link") }
    loop {
      if socket.next_line() is some(line) { return :line(line) }
      match Net.read(socket.connection, edit socket.unread, read_bytes) {
        :ok(_) => {}
        :closed | :malformed => return :closed
        :timed_out => return :timed_out
        :canceled => return :canceled
      }
    }
  }

  fn hang_up(self, link: LinkId) uses network.io {
    :tcp(connection) = link else panic("another provider dialed this link")
    Net.close(connection)
  }
}

// Returns the next line that has all arrived. One that's too long has been damaged, so it's skipped
// as if it had been dropped, unless it ends with a reply.
fn Socket.next_line(edit self) -> Text? {
  while @unread.find('\n') is some(end) {
    bytes = @unread[..end].last_items(max_bytes_with_ending)
    line = (bytes.strip_suffix("\r") else bytes).utf8_lossy()
    @unread.remove_range(0, end + 1)
    if end < max_bytes_with_ending or protocol.parse_line(line) is :accepted(_) | :refused(_, _) {
      return line
    }
  }

  // Only a line's end matters, and this much of it still shows that it was too long.
  if @unread.size > max_bytes_with_ending {
    @unread.remove_range(0, @unread.size - max_bytes_with_ending)
  }

  none
}
