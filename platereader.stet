// Drives a plate reader over TCP, for absorbance and fluorescence reads.
//
// This file names the types that a script uses, and declares the port that leads to the reader. The
// calls that drive the reader are in session.stet and cycles.stet.

pub module

part session, cycles

must only panic explicitly

import grants
import net
import tasks
import ./channel { Channel }
import ./errors
import ./plate
import ./protocol
import ./results { Received }
import ./selection
import ./series

pub type Format = plate.Format
pub type Row = plate.Row
pub type Column = plate.Column
pub type Well = plate.Well
pub type NoSuchWell = plate.NoSuchWell
pub type Selection = selection.Selection
pub type Nanometers = protocol.Nanometers
pub type Gain = protocol.Gain
pub type Measurement = protocol.Measurement
pub type Value = protocol.Value
pub type Reading = protocol.Reading
pub type Results = results.Results
pub type Series = series.Series
pub type SeriesTable = series.SeriesTable
pub type SeriesResults = series.SeriesResults
pub type TimedReading = series.TimedReading
pub type SeriesError = series.SeriesError
pub type Error = errors.Error

// There's one place that sends, and its claims say that it waits for each reply.
claim never uses Reader.send except [Channel.ask]

// Carries lines to and from a reader. A script provides it with Tcp, and a test with FakeReader.
//
// The script makes the call to `dial`, so the package never chooses a host, and its users needn't
// trust it with their program's rights. The waits have no limit here, since a session sets its own.
pub port Reader {
  dial(instrument: grants.Peer) dials instrument within forever
    -> connected(Link) | unreachable(grants.ConnectError)

  send(link: Link, line: Str) within forever -> sent | closed
  receive(edit link: Link) within forever -> line(Text) | closed
  hang_up(link: LinkId)
}

// One connection to a reader. A provider that has no socket numbers its connections instead.
pub unique type Link = tcp(Socket) | numbered(Int)
pub type LinkId = tcp(net.ConnId) | numbered(Int)

pub unique type Socket { connection: net.Conn, unread: List<u8> }

pub fn Link.id(self) -> LinkId {
  match self {
    :tcp(socket) => :tcp(socket.connection.id())
    :numbered(number) => :numbered(number)
  }
}

// Reaches a real reader.
pub data Tcp {}

const read_bytes = 4096
const max_bytes_with_ending = protocol.max_line_bytes + "\r\n".size

pub Tcp is Reader {
  fn dial(self, instrument: grants.Peer) -> Reader.dial uses network {
    connection = instrument.connect() catch e { return :unreachable(e) }
    :connected(:tcp(Socket { connection, unread: [] }))
  }

  fn send(self, link: Link, line: Str) -> Reader.send uses network.io, tasks {
    :tcp(socket) = link else panic("another provider dialed this link")

    // A command moves the plate or fires the lamp, so a caller's retry mustn't think it did
    // nothing.
    tasks.mark_side_effect()
    match Net.write(socket.connection, "{line}\n") {
      :sent => :sent
      :closed | :malformed => :closed
      :timed_out => :timed_out
      :canceled => :canceled
    }
  }

  fn receive(self, edit link: Link) -> Reader.receive uses network.io {
    if edit link is not :tcp(socket) { panic("another provider dialed this link") }
    loop {
      if socket.next_line() is some(line) { return :line(line) }
      match Net.read(socket.connection, edit socket.unread, read_bytes) {
        :ok(_) => {}
        :closed | :malformed => return :closed
        :timed_out => return :timed_out
        :canceled => return :canceled
      }
    }
  }

  fn hang_up(self, link: LinkId) uses network.io {
    :tcp(connection) = link else panic("another provider dialed this link")
    Net.close(connection)
  }
}

// Returns the next line that has all arrived. One that's too long has been damaged, so it's skipped
// as if it had been dropped, unless it ends with a reply.
fn Socket.next_line(edit self) -> Text? {
  while @unread.find('\n') is some(end) {
    bytes = @unread[..end].last_items(max_bytes_with_ending)
    line = (bytes.strip_suffix("\r") else bytes).utf8_lossy()
    @unread.remove_range(0, end + 1)
    if end < max_bytes_with_ending or protocol.parse_line(line) is :accepted(_) | :refused(_, _) {
      return line
    }
  }

  // Only a line's end matters, and this much of it still shows that it was too long.
  if @unread.size > max_bytes_with_ending {
    @unread.remove_range(0, @unread.size - max_bytes_with_ending)
  }

  none
}
