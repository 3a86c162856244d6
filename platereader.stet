// Drives a plate reader over TCP, for absorbance and fluorescence reads.
//
// This file names the types that a script uses, and declares the port that leads to the reader. The
// calls that drive the reader are in session.stet and cycles.stet, and the port's real provider is
// in tcp.stet.

pub module

part session, cycles, tcp

must only panic explicitly

import grants
import net
import tasks
import ./channel { Channel }
import ./errors
import ./gathering { gather, is_sound, was_refused_with }
import ./plate
import ./protocol
import ./results
import ./selection
import ./series
import ./tries { Received }

pub type Format = plate.Format
pub type Row = plate.Row
pub type Column = plate.Column
pub type Well = plate.Well
pub type NoSuchWell = plate.NoSuchWell
pub type Selection = selection.Selection
pub type Nanometers = protocol.Nanometers
pub type Gain = protocol.Gain
pub type Measurement = protocol.Measurement
pub type Value = protocol.Value
pub type Reading = protocol.Reading
pub type Results = results.Results
pub type Series = series.Series
pub type SeriesTable = series.SeriesTable
pub type SeriesResults = series.SeriesResults
pub type TimedReading = series.TimedReading
pub type SeriesError = series.SeriesError
pub type Error = errors.Error

// There's one place that sends, and its claims say that it waits for each reply.
claim never uses Reader.send except [Channel.ask]

// Carries lines to and from a reader. A script provides it with Tcp, and a test with FakeReader.
//
// The script makes the call to `dial`, so the package never chooses a host, and its users needn't
// trust it with their program's rights. The waits have no limit here, since a session sets its own.
pub port Reader {
  dial(instrument: grants.Peer) dials instrument within forever
    -> connected(Link) | unreachable(grants.ConnectError)

  send(link: Link, line: Str) within forever -> sent | closed
  receive(edit link: Link) within forever -> line(Text) | closed
  hang_up(link: LinkId)
}

// One connection to a reader. A provider that has no socket numbers its connections instead.
pub unique type Link = tcp(Socket) | numbered(Int)
pub type LinkId = tcp(net.ConnId) | numbered(Int)

pub fn Link.id(self) -> LinkId {
  match self {
    :tcp(socket) => :tcp(socket.connection.id())
    :numbered(number) => :numbered(number)
  }
}
