// A fake reader, for testing scripts without hardware. A test that says `with platereader` gets a
// new one, and sets it up through the port's name, as in `Reader.open_lid()`.

import crc
import grants
import sim

with Reader = replaceable(FakeReader.new())

// It has its own code for the reader's side of PROTOCOL.md, so that it checks the driver's.
pub shared type FakeReader {
  // Every command that it has been sent, oldest first.
  pub readonly commands: List<Text> = [],
  // The format of the plate that's inside, if there is one.
  pub readonly plate: Format? = none,
  // What each well has yet to read, for one mode or for any. A list's last reading is never
  // removed.
  readings: Map<(Well, Mode?), Deque<Reading>> = Map(),
  // The code that each of these modes is refused with.
  refusals: Map<Mode, Text> = Map(),
  // How many more times each of these lines is to be dropped, or damaged.
  drops: Map<Target, Int> = Map(),
  damage: Map<Target, Int> = Map(),
  // The reply that each open connection has yet to receive.
  replies: Map<Int, Text> = Map(),
  latest_connection: Int,
  open_connections: Set<Int> = Set(),
  session: Int? = none,
  mode: Mode? = none,
  reads_accepted: Int = 0,
  run: Run? = none,
  is_lid_open: Bool = false,
  // This is in Sim's time, because users would have to grant Clock to the whole package.
  silent_until_ms: Int = 0,
  // What's to happen once each of these wells' lines has been streamed.
  lid_opens_after: Set<Target> = Set(),
  stalls_after: Map<Target, Duration> = Map(),
}

// A measurement as the reader sees it, which is the words that follow MODE.
type Mode = Text

// A read that's under way: each well's line, and what's left of the latest stream.
type Run { lines: Map<Well, Text>, stream: Deque<StreamItem> = Deque(), is_spoiled: Bool = false }
type StreamItem = well(Well) | end | lid_fault

// Counts from 1 the reads that the fake has accepted. A fault that's given one as its `in_read`
// happens only in that read.
pub type ReadNumber = Int where it >= 1

// The line that a fault is set for, in one read or in any.
type Target { item: StreamItem, in_read: Int? }

pub fn FakeReader.new() -> FakeReader {
  // Fakes know nothing of each other, so each numbers its connections from a random start.
  FakeReader { latest_connection: Sim.below(1 << 60) }
}

// Returns an instrument for a test to dial. The fake answers at any address.
pub fn fake_instrument() -> grants.Peer { grants.fake_peer() }

// Sets what a well reads. Any other well reads as its row and column, so B7 reads 0.0207.
pub fn FakeReader.set_reading(edit self, name: Str, reading: Reading) {
  @set_readings(name, [reading])
}

// Sets what a well reads in each of its reads from now on. The last reading repeats. A list for one
// measurement outranks a list for any.
pub fn FakeReader.set_readings(
  edit self,
  name: Str,
  readings: [Reading],
  measurement: Measurement? = none,
) {
  require not readings.is_empty()

  var remaining = Deque<Reading>()
  for reading in readings { remaining.push_back(reading) }
  @readings[(well_named(name), measurement.map(mode_of))] = remaining
}

// Refuses a measurement from now on, with a code of one word, such as "RANGE".
pub fn FakeReader.refuse_measurement(edit self, measurement: Measurement, code: Str) {
  require code.words().count() == 1

  @refusals[mode_of(measurement)] = code
}

// Drops a well's line the next so many times that it's due.
pub fn FakeReader.drop_line(edit self, name: Str, times: Size = 1, in_read: ReadNumber? = none) {
  @drops[well_target(name, in_read)] = times
}

pub fn FakeReader.drop_checksum(edit self, times: Size = 1, in_read: ReadNumber? = none) {
  @drops[Target { item: :end, in_read }] = times
}

// Sends a wrong value for a well, in a line that looks sound, the next so many times.
pub fn FakeReader.damage_line(edit self, name: Str, times: Size = 1, in_read: ReadNumber? = none) {
  @damage[well_target(name, in_read)] = times
}

pub fn FakeReader.damage_checksum(edit self, times: Size = 1, in_read: ReadNumber? = none) {
  @damage[Target { item: :end, in_read }] = times
}

// Opens the lid now, which breaks off any read that's under way.
pub fn FakeReader.open_lid(edit self) {
  @is_lid_open = true
  edit run = @run else return
  run.is_spoiled = true
  run.stream = Deque()
  run.stream.push_back(:lid_fault)
}

// Opens the lid in the middle of a read, just after this well's line.
pub fn FakeReader.open_lid_after(edit self, name: Str, in_read: ReadNumber? = none) {
  _ = @lid_opens_after.add(well_target(name, in_read))
}

pub fn FakeReader.close_lid(edit self) { @is_lid_open = false }

// Sends nothing for this long, starting now.
pub fn FakeReader.stall(edit self, duration: Duration = forever) {
  @silent_until_ms = Sim.now() + duration.ms()
}

// Stalls in the middle of a read, just after this well's line.
pub fn FakeReader.stall_after(
  edit self,
  name: Str,
  duration: Duration = forever,
  in_read: ReadNumber? = none,
) {
  @stalls_after[well_target(name, in_read)] = duration
}

pub FakeReader is Reader {
  fn dial(edit self, _instrument: grants.Peer) -> Reader.dial {
    if sim.should_fail("dial") { return :unreachable(:refused(:not_listening)) }
    @latest_connection += 1
    _ = @open_connections.add(@latest_connection)
    :connected(:numbered(@latest_connection))
  }

  fn send(edit self, link: Link, line: Str) -> Reader.send {
    connection = number_of(link.id())
    if @replies.has(connection) {
      Sim.fail("{line} was sent while another command awaited its reply")
    }

    if @has_lost(connection) { return :closed }
    @commands.push(line)
    words = line.words().list()
    verb = words.first() else panic("a command isn't blank")
    refusal = @obey(connection, words)
    @replies[connection] = if refusal is some(code) { "ERR {verb} {code}" } else { "OK {verb}" }
    :sent
  }

  // To the simulator, :timed_out means that there's nothing yet.
  fn receive(edit self, edit link: Link) -> Reader.receive {
    connection = number_of(link.id())
    if @has_lost(connection) { return :closed }
    loop {
      if Sim.now() < @silent_until_ms {
        Sim.delay(@silent_until_ms - Sim.now())
        return :timed_out
      }

      if @replies.swap_remove(connection) is some(reply) { return :line(reply) }
      if @session != connection { return :timed_out }
      item = @next_stream_item() else return :timed_out
      if @stream(item) is some(line) { return :line(line) }
    }
  }

  fn hang_up(edit self, link: LinkId) { @disconnect(number_of(link)) }
}

// In a simulation, a connection may break at any call.
fn FakeReader.has_lost(edit self, connection: Int) -> Bool {
  if sim.should_fail("connection") { @disconnect(connection) }
  not @open_connections.has(connection)
}

fn FakeReader.disconnect(edit self, connection: Int) {
  _ = @open_connections.swap_remove(connection)
  if @session == connection {
    @session = none
    @mode = none
    @eject()
  }
}

fn number_of(link: LinkId) -> Int {
  :numbered(number) = link else panic("another provider dialed this link")
  number
}

fn well_named(name: Str) -> Well {
  Format.wells_1536.well(name) catch e { panic("{e}") }
}

fn well_target(name: Str, in_read: ReadNumber?) -> Target {
  Target { item: :well(well_named(name)), in_read }
}

fn mode_of(measurement: Measurement) -> Mode {
  match measurement {
    :absorbance(wavelength) => "ABS {wavelength}"
    :fluorescence(excitation, emission, gain) => "FLUOR {excitation} {emission} {gain}"
  }
}

// Carries out a command, or returns the code that it's refused with.
fn FakeReader.obey(edit self, connection: Int, words: [Str]) -> Text? {
  if words is ["HELLO", "1"] {
    if @session is not none { return "BUSY" }
    @session = connection
    return none
  }

  if @session != connection { return "STATE" }
  match words {
    ["LOAD", count] => {
      format =
        Format.all.first_where(format => "{format.well_count()}" == count) else return "SYNTAX"
      if @plate is not none { return "STATE" }
      if @is_lid_open { return "LID_OPEN" }
      @plate = format
    }
    ["MODE", "ABS", _] | ["MODE", "FLUOR", _, _, _] => {
      mode = words[1..].join(" ")
      if @refusals.get(mode) is some(code) { return code }
      @mode = mode
    }
    ["READ", ..] => return @start_run(words[1..])
    ["RESEND", ..] => return @resend(words[1..])
    ["KEEP"] => {
      if @run is none { return "STATE" }
      @run = none
    }
    ["EJECT"] | ["ABORT"] => {
      if @plate is none { return "STATE" }
      @eject()
    }
    else => return "SYNTAX"
  }

  none
}

fn FakeReader.eject(edit self) {
  @plate = none
  @run = none
}

fn FakeReader.start_run(edit self, names: [Str]) -> Text? {
  format = @plate else return "STATE"
  mode = @mode else return "STATE"
  if @run is not none { return "STATE" }
  if @is_lid_open { return "LID_OPEN" }

  // Every name is checked first, since a read that's refused mustn't use up a reading.
  var wells = Set<Well>()
  for name in names {
    well = format.well(name) catch _ { return "SYNTAX" }
    _ = wells.add(well)
  }

  var run = Run { lines: Map() }
  for well in wells {
    run.lines[well] = match @measure(well, mode) {
      :value(value) => "WELL {well} {value}"
      :over_range => "WELL {well} OVER"
    }
  }

  run.start_stream(run.lines.keys())
  @run = run
  @reads_accepted += 1
  none
}

fn FakeReader.measure(edit self, well: Well, mode: Mode) -> Reading {
  @next_reading(well, mode)
    else @next_reading(well, none)
    else :value(Value.units(well.row * 100 + well.column))
}

fn FakeReader.next_reading(edit self, well: Well, mode: Mode?) -> Reading? {
  edit remaining = try @readings.get((well, mode))
  if remaining.size > 1 { remaining.pop_front() } else { remaining.first() }
}

fn FakeReader.resend(edit self, names: [Str]) -> Text? {
  edit run = @run else return "STATE"
  if run.is_spoiled { return "LID_OPEN" }
  var wells = List<Well>()
  for name in names {
    well = Format.wells_1536.well(name) catch _ { return "SYNTAX" }
    if not run.lines.has(well) { return "STATE" }
    wells.push(well)
  }

  run.start_stream(wells)
  none
}

fn Run.start_stream(edit self, wells: [Well]) {
  @stream = Deque()
  for well in wells { @stream.push_back(:well(well)) }
  @stream.push_back(:end)
}

fn Run.line_for(self, item: StreamItem) -> Text {
  match item {
    :well(well) => @lines.get(well) else panic("only the read's wells are streamed")
    :end => "END {crc.crc32(0, @lines.map((_, line) => "{line}\n").join("")).hex(8)}"
    :lid_fault => "FAULT LID_OPEN"
  }
}

fn FakeReader.next_stream_item(edit self) -> StreamItem? {
  edit run = try @run
  run.stream.pop_front()
}

// Returns the line that the driver gets for an item, or none if it's dropped.
fn FakeReader.stream(edit self, item: StreamItem) -> Text? {
  line = (try @run).line_for(item)

  // A fault that's aimed at this read is used up first, since it can't carry over to the next.
  targets = [Target { item, in_read: @reads_accepted }, Target { item, in_read: none }]
  var silence = 0s
  for target in targets {
    if @lid_opens_after.swap_remove(target) { @open_lid() }
    if @stalls_after.swap_remove(target) is some(duration) {
      silence += duration
      @stall(silence)
    }
  }

  if use_one(edit @drops, targets) { return none }
  if use_one(edit @damage, targets) { damaged(line) } else { line }
}

fn use_one(edit counts: Map<Target, Int>, targets: [Target]) -> Bool {
  for target in targets {
    if edit counts.get(target) is some(count) and count > 0 {
      count -= 1
      return true
    }
  }

  false
}

// Changes a line's last digit, or puts a value in place of its flag.
fn damaged(line: Str) -> Text {
  if line.strip_suffix("OVER") is some(start) { return "{start}0.0000" }
  "{line.first_bytes(line.size - 1)}{if line.ends_with("0") { 1 } else { 0 }}"
}
