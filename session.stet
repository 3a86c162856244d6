// A script's session with one reader.

part of platereader

pub data Options {
  // How long to wait for a reply.
  timeout: Duration = 30s,
}

type Tray = empty | loaded(Format)

// Dropping a session hangs up, which makes the reader eject any plate.
pub unique type Session { channel: Channel, tray: Tray }

// Starts a session, as in `Session.open(Reader.dial(instrument))`.
pub fn Session.open(take dialed: Reader.dial, options: Options = Options {}) -> Session fails Error
    uses Reader, tasks {
  link = match take dialed {
    :connected(link) => link
    :unreachable(reason) => fail Error.unreachable(reason)
    :timed_out => fail Error.unreachable(:timed_out)
    :canceled => fail Error.canceled
    :malformed => fail Error.disconnected
  }

  var session = Session { channel: Channel.new(link, options.timeout), tray: :empty }
  session.channel.ask(:hello)
  session
}

// Returns false once the driver has hung up, or has found that the reader did.
pub fn Session.is_open(self) -> Bool { @channel.is_open() }

pub fn Session.load(edit self, format: Format) fails Error uses Reader, tasks {
  if not @is_open() { fail Error.disconnected }
  if @tray is :loaded(_) { fail Error.plate_already_loaded }
  @channel.ask(:load(format))
  @tray = :loaded(format)
}

// Ejects a plate without reading it.
pub fn Session.eject(edit self) fails Error uses Reader, tasks {
  if not @is_open() { fail Error.disconnected }
  if @tray is :empty { fail Error.no_plate }
  @channel.ask(:eject)
  @tray = :empty
}

pub fn Session.close(take self) uses Reader { _ = take self }
