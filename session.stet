// A script's session with one reader.

part of platereader

pub data Options {
  // How long to wait for a reply, or for the next line of a read.
  timeout: Duration = 30s,
  // How many times in a row to ask for missing lines and get none of them. It's also how many times
  // to ask for the whole read again if it doesn't match its checksum.
  retries: Size = 3,
}

type Tray = empty | loaded(Format) | reading

// The ways to end a read, each with its command. Only the first leaves a plate in.
type Ending = keep(Format) | eject | abort

fn Ending.command(self) -> protocol.Command {
  match self {
    :keep(_) => :keep
    :eject => :eject
    :abort => :abort
  }
}

// Dropping a session hangs up, which makes the reader eject any plate.
pub unique type Session {
  link: LinkId,
  channel: Channel,
  retries: Size,
  tray: Tray,
  // The measurement of the last read that the reader accepted.
  last_read: Measurement? = none,
}
  claim every method { @link == old @link and @retries == old @retries }
  // It never closes without hanging up.
  claim every method {
    if (old self).is_open() { @is_open() or Reader.hang_up called }
  }
  // Only starting a read changes what's remembered of measurements.
  claim every method except [start, read_series, run_cycles, read_next] {
    @has_measurements_of(old self)
  }

// A read that's under way. It has to be given back to its session's `collect` or `abort`.
pub unique type Read { link: LinkId, pub readonly wells: Selection } must finish

// Starts a session, as in `Session.open(Reader.dial(instrument))`.
pub fn Session.open(take dialed: Reader.dial, options: Options = Options {}) -> Session fails Error
    uses Reader, tasks {
  claim if succeeds {
    old dialed is :connected(dialed_link)
      and result.link == dialed_link.id()
      and result.retries == options.retries
      and result.is_ready(:empty)
      and Channel.ask(command: :hello) returned _
  }

  // A new session takes nothing for granted, so its first read sends MODE.
  claim if succeeds {
    result.last_read is none and result.channel.measurement is none
  }

  link = match take dialed {
    :connected(link) => link
    :canceled | :unreachable(:canceled) => fail Error.canceled
    // The script's own deadline looks like any other timeout.
    :timed_out | :unreachable(:timed_out) if tasks.is_canceled() => fail Error.canceled
    :timed_out => fail Error.unreachable(:timed_out)
    :unreachable(reason) => fail Error.unreachable(reason)
    :malformed => fail Error.disconnected
  }

  var session = Session {
    link: link.id(),
    channel: Channel.new(link, options.timeout),
    retries: options.retries,
    tray: :empty,
  }

  session.channel.ask(:hello)
  session
}

// Returns false once the driver has hung up, or has found that the reader did.
pub fn Session.is_open(self) -> Bool { @channel.is_open() }

pub fn Session.load(edit self, format: Format) fails Error uses Reader, tasks {
  claim before Channel.ask(_, command) { command == :load(format) and (old self).is_ready(:empty) }
  claim succeeds == Channel.ask returned _
  claim if (old self).is_ready(:empty) { Channel.ask called }
  claim @tray == if succeeds { :loaded(format) } else { old @tray }
  claim if fails error {
    @is_open() == not (error is :stalled | :disconnected | :canceled)
  }

  if @idle_plate() is not none { fail Error.plate_already_loaded }
  @channel.ask(:load(format))
  @tray = :loaded(format)
}

// Ejects a plate without reading it.
pub fn Session.eject(edit self) fails Error uses Reader, tasks {
  spec has_plate = (old self).is_open() and old @tray is :loaded(_)
  claim before Channel.ask(_, command) { command == :eject and has_plate }
  claim if has_plate { Channel.ask called }

  // The plate is only forgotten once the reader has agreed to eject it.
  claim succeeds == Channel.ask returned _
  claim @tray == if succeeds { :empty } else { old @tray }
  claim if fails error {
    @is_open() == not (error is :stalled | :disconnected | :canceled)
  }

  if @idle_plate() is none { fail Error.no_plate }
  @channel.ask(:eject)
  @tray = :empty
}

// Starts to read some wells of the plate that's loaded. If that's refused, the plate stays in.
pub fn Session.start(edit self, wells: Selection, measurement: Measurement) -> Read fails Error
    uses Reader, tasks {
  claim if succeeds {
    identical(result.wells, wells) and (old self).is_ready(:loaded(wells.format))
  }

  // These wells are read only once the reader has accepted these settings.
  claim before Channel.ask(_, command) {
    (old self).is_ready(:loaded(wells.format))
      and (command == :mode(measurement)
        or (command == :read(wells.wells())
          and ((old self).would_repeat(measurement)
            or Channel.ask(command: :mode(measurement)) returned _)))
  }

  // Whatever came before, no plate is read while the reader holds some other measurement.
  claim before Channel.ask(channel, command) {
    if command is :read(_) { channel.measurement == measurement }
  }

  // A repeat sends no MODE, and no read sends a second.
  claim before Channel.ask(_, command) {
    if command is :mode(_) {
      not (old self).would_repeat(measurement) and Channel.ask never called
    }
  }

  claim if succeeds { @would_repeat(measurement) } else { @last_read == old @last_read }

  // The script gets a read to finish exactly when the reader has agreed to one.
  claim succeeds == Channel.ask(command: :read(wells.wells())) returned _
  claim if (old self).is_ready(:loaded(wells.format)) { succeeds or Channel.ask failed _ }
  claim @tray == if succeeds { :reading } else { old @tray }
  claim if fails error {
    @is_open() == not (error is :stalled | :disconnected | :canceled)
  }

  // The read belongs to this session, and to none that's on another connection.
  claim if succeeds {
    every session: Session { session.owns(result) == (session.link == @link) }
  }

  format = @idle_plate() else fail Error.no_plate
  if wells.format != format {
    fail Error.wrong_format(loaded: format, selected: wells.format)
  }

  // Since the last read, the reader may have accepted another MODE and then refused its READ.
  is_repeat = @last_read == measurement and @channel.measurement == measurement
  if not is_repeat { @channel.ask(:mode(measurement)) }
  @channel.ask(:read(wells.wells()))
  @last_read = measurement
  @tray = :reading
  Read { link: @link, wells }
}

// Waits for a read's results, and ejects the plate unless it's to be kept for another read. A read
// that fails is aborted, which always ejects it.
pub fn Session.collect(edit self, take started: Read, keep_plate: Bool = false) -> Results
    fails Error uses Reader, tasks {
  require @owns(started)

  // The table has every well that was requested, and no other.
  spec requested = (old started).wells
  claim if succeeds {
    every well: Well { result.readings.has(well) == requested.has(well) }
  }

  // Each of its values came from the reader, and so did a checksum that matches them all.
  claim if succeeds { is_sound(result, requested) }
  claim if fails :not_ejected(table) | :not_kept(table) { is_sound(table, requested) }

  // Once a try has given a table, the script gets one.
  claim if Received.results returned some(_) { succeeds or fails :not_ejected(_) | :not_kept(_) }

  // The table that it gives, in a result or a failure, is the one that was gathered.
  claim gather.calls.size == 1
  claim if last gather returned gathered {
    if fails :not_ejected(table) | :not_kept(table) {
      identical(table, gathered)
    } else {
      succeeds and identical(result, gathered)
    }
  } else {
    fails and not fails :not_ejected(_) | :not_kept(_)
  }

  // A code that it reports came in a reply, since a stream's lines may be damaged.
  claim if fails :refused(code) { was_refused_with(code) }

  // The plate stays in only if the script asked for that, and the read worked. However else it
  // ends, the reader has agreed to eject the plate, or else the driver has hung up.
  claim if succeeds and keep_plate {
    @is_ready(:loaded(requested.format)) and Channel.ask(command: :keep) returned _
  } else {
    @has_let_plate_go()
  }

  claim before Channel.ask(_, command) {
    command is not :mode(_) and command != if keep_plate { :eject } else { :keep }
  }

  claim if fails :not_kept(_) { keep_plate }
  claim if fails :not_ejected(_) { not keep_plate }
  claim if fails :stalled | :disconnected | :not_ejected(_) | :not_kept(_) { not @is_open() }

  table = @gather_or_abort(take started)
  @keep_or_eject(table, keep_plate)
  table
}

// Gives up a read, and ejects the plate.
pub fn Session.abort(edit self, take started: Read) fails Error uses Reader, tasks {
  require @owns(started)
  claim if succeeds { Channel.ask(command: :abort) returned _ } else { not @is_open() }
  claim @tray == :empty

  Read { .. } = take started
  @end_with(:abort)
}

// Returns whether this is the session that started a read.
pub fn Session.owns(self, started: Read) -> Bool { started.link == @link }

pub fn Session.close(take self) uses Reader {
  claim if (old self).is_open() { Reader.hang_up called }

  _ = take self
}

// Returns the format of the plate that's loaded, if any. It fails unless a command may be sent.
fn Session.idle_plate(self) -> Format? {
  if not @is_open() { fail Error.disconnected }
  match @tray {
    :empty => none
    :loaded(format) => format
    :reading => fail Error.read_in_progress
  }
}

// Returns a read's table, and leaves the read to be ended. If there's no table, it aborts the read.
fn Session.gather_or_abort(edit self, take started: Read) -> Results {
  proved require @owns(started)
  claim if succeeds { is_sound(result, (old started).wells) } else { @has_let_plate_go() }
  claim gather.calls.size == 1
  claim if last gather returned gathered { succeeds and identical(result, gathered) } else { fails }
  claim before Channel.ask(_, command) { command is :resend(_) | :abort }
  claim never fails :not_ejected(_) | :not_kept(_)

  Read { wells, .. } = take started
  gather(edit @channel, wells, @retries) catch e {
    // If the abort fails too, that closes the session. It's `e` that says what went wrong.
    @end_with(:abort) catch _ {}
    fail e
  }
}

// Ends a read that gave this table. A failure holds the table, so that the script still gets it.
fn Session.keep_or_eject(edit self, table: Results, keep_plate: Bool) {
  claim if succeeds and keep_plate {
    @is_ready(:loaded(table.format)) and Channel.ask(command: :keep) returned _
  } else {
    @has_let_plate_go()
  }

  claim before Channel.ask(_, command) {
    command == if keep_plate { :keep } else { :eject }
  }

  claim if fails error {
    not @is_open()
      and identical(error, if keep_plate { :not_kept(table) } else { :not_ejected(table) })
  }

  if keep_plate {
    @end_with(:keep(table.format)) catch _ { fail Error.not_kept(table) }
  } else {
    @end_with(:eject) catch _ { fail Error.not_ejected(table) }
  }
}

// Ends a read or a series, even in a task that's been canceled. If the reader doesn't agree to,
// hanging up is the only way left, and that ejects the plate.
fn Session.end_with(edit self, ending: Ending) {
  claim @tray == if succeeds and ending is :keep(format) { :loaded(format) } else { :empty }
  claim succeeds == @is_open()
  claim succeeds == Channel.ask(command: ending.command()) returned _

  as_cleanup(() => @channel.ask(ending.command())) catch e {
    @channel.close()
    @tray = :empty
    fail e
  }

  @tray = if ending is :keep(format) { :loaded(format) } else { :empty }
}

// Whether a command that needs the tray to be like this may be sent.
spec fn Session.is_ready(self, tray: Tray) -> Bool { @is_open() and @tray == tray }

// Whether the reader's last accepted read had this measurement, and the reader still holds it.
spec fn Session.would_repeat(self, measurement: Measurement) -> Bool {
  @last_read == measurement and @channel.measurement == measurement
}

spec fn Session.has_measurements_of(self, other: Session) -> Bool {
  @last_read == other.last_read and @channel.measurement == other.channel.measurement
}

// Whether the reader has agreed to eject the plate, or else the driver has hung up.
spec fn Session.has_let_plate_go(self) -> Bool {
  @tray == :empty
    and (not @is_open()
      or Channel.ask(command: :eject) returned _
      or Channel.ask(command: :abort) returned _)
}
