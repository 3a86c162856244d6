// A fake reader, for testing scripts without hardware. A test that says `with platereader` gets a
// new one, and sets it up through the port's name, as in `Reader.open_lid()`.

import grants
import sim

with Reader = replaceable(FakeReader.new())

// It has its own code for the reader's side of PROTOCOL.md, so that it checks the driver's.
pub shared type FakeReader {
  // Every command that it has been sent, oldest first.
  pub readonly commands: List<Text> = [],
  // The format of the plate that's inside, if there is one.
  pub readonly plate: Format? = none,
  // The reply that each open connection has yet to receive.
  replies: Map<Int, Text> = Map(),
  connections_dialed: Int = 0,
  session: Int? = none,
  is_lid_open: Bool = false,
  silent_until: MonotonicTime? = none,
}

pub fn FakeReader.new() -> FakeReader { FakeReader {} }

// Returns an instrument for a test to dial. The fake answers at any address.
pub fn fake_instrument() -> grants.Peer { grants.fake_peer() }

pub fn FakeReader.open_lid(edit self) { @is_lid_open = true }

pub fn FakeReader.close_lid(edit self) { @is_lid_open = false }

// Sends nothing for this long, starting now.
pub fn FakeReader.stall(edit self, duration: Duration = forever) {
  @silent_until = Clock.monotonic() + duration
}

pub FakeReader is Reader {
  fn dial(edit self, _instrument: grants.Peer) -> Reader.dial {
    @connections_dialed += 1
    :connected(:numbered(@connections_dialed))
  }

  fn send(edit self, link: Link, line: Str) -> Reader.send {
    connection = number_of(link.id())
    if @replies.has(connection) {
      Sim.fail("{line} was sent while another command awaited its reply")
    }

    @commands.push(line)
    words = line.words().list()
    verb = words.first() else panic("a command isn't blank")
    refusal = @obey(connection, words)
    @replies[connection] = if refusal is some(code) { "ERR {verb} {code}" } else { "OK {verb}" }
    :sent
  }

  // To the simulator, :timed_out means that there's nothing yet.
  fn receive(edit self, edit link: Link) -> Reader.receive {
    if @silent_until is some(end) and Clock.monotonic() < end {
      Sim.delay((end - Clock.monotonic()).ms())
      return :timed_out
    }

    :line(@replies.swap_remove(number_of(link.id())) else return :timed_out)
  }

  fn hang_up(edit self, link: LinkId) {
    if @session == number_of(link) {
      @session = none
      @plate = none
    }
  }
}

fn number_of(link: LinkId) -> Int {
  :numbered(number) = link else panic("another provider dialed this link")
  number
}

// Carries out a command, or returns the code that it's refused with.
fn FakeReader.obey(edit self, connection: Int, words: [Str]) -> Text? {
  if words is ["HELLO", "1"] {
    if @session is not none { return "BUSY" }
    @session = connection
    return none
  }

  if @session != connection { return "STATE" }
  match words {
    ["LOAD", count] => {
      format =
        Format.all.first_where(format => "{format.well_count()}" == count) else return "SYNTAX"
      if @plate is not none { return "STATE" }
      if @is_lid_open { return "LID_OPEN" }
      @plate = format
    }
    ["EJECT"] => {
      if @plate is none { return "STATE" }
      @plate = none
    }
    else => return "SYNTAX"
  }

  none
}
