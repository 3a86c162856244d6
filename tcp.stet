// Carries lines to and from a real reader, over TCP.

part of platereader

pub data Tcp {}

pub unique type Socket { connection: net.Conn, unread: List<u8> }

const read_bytes = 4096

// A line may have 257 bytes before its LF, to leave room for a CR. So one with no CR gets through
// even if it's a byte longer than PROTOCOL.md allows.
const max_bytes_before_lf = protocol.max_line_bytes + "\r".size

pub Tcp is Reader {
  fn dial(self, instrument: grants.Peer) -> Reader.dial uses network {
    connection = instrument.connect() catch e { return :unreachable(e) }
    :connected(:tcp(Socket { connection, unread: [] }))
  }

  fn send(self, link: Link, line: Str) -> Reader.send uses network.io, tasks {
    :tcp(socket) = link else panic("another provider dialed this link")

    // A command moves the plate or fires the lamp, so a caller's retry mustn't think it did
    // nothing.
    tasks.mark_side_effect()
    match Net.write(socket.connection, "{line}\n") {
      :sent => :sent
      :closed | :malformed => :closed
      :timed_out => :timed_out
      :canceled => :canceled
    }
  }

  fn receive(self, edit link: Link) -> Reader.receive uses network.io {
    if edit link is not :tcp(socket) { panic("another provider dialed this link") }
    loop {
      if socket.next_line() is some(line) { return :line(line) }
      match Net.read(socket.connection, edit socket.unread, read_bytes) {
        :ok(_) => {}
        :closed | :malformed => return :closed
        :timed_out => return :timed_out
        :canceled => return :canceled
      }
    }
  }

  fn hang_up(self, link: LinkId) uses network.io {
    :tcp(connection) = link else panic("another provider dialed this link")
    Net.close(connection)
  }
}

// Returns the next usable line that has all arrived.
fn Socket.next_line(edit self) -> Text? {
  while @unread.find('\n') is some(end) {
    line = usable_line(@unread[..end])
    @unread.remove_range(0, end + 1)
    if line is not none { return line }
  }

  // The rest is one unfinished line, which mustn't fill the memory.
  surplus = @unread.size - tail_of(@unread).size
  if surplus > 0 { @unread.remove_range(0, surplus) }
  none
}

// Returns the line that's in the bytes before an LF. One that's too long has been damaged, so it's
// skipped as if it had been dropped, unless it ends with a reply.
fn usable_line(bytes: [u8]) -> Text? {
  if not is_too_long(bytes) { return decode(bytes) }
  tail = decode(tail_of(bytes))
  if protocol.parse_line(tail) is :accepted(_) | :refused(_, _) { tail } else { none }
}

fn is_too_long(bytes: [u8]) -> Bool { bytes.size > max_bytes_before_lf }

// Returns all that matters of a line, which is enough to hold any reply that it ends with, and one
// byte more to show that it's too long.
fn tail_of(bytes: [u8]) -> [u8] {
  claim is_too_long(result) == is_too_long(bytes)

  bytes.last_items(max_bytes_before_lf + 1)
}

fn decode(bytes: [u8]) -> Text { (bytes.strip_suffix("\r") else bytes).utf8_lossy() }
