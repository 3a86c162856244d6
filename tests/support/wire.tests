// A reader at the far end of a fake network. FakeReader hands over whole lines, but this one sends
// bytes, so it can test Tcp and a demo's `main`.

import crc
import grants { FakePeer }
import net
import sim
import tasks

// It serves one connection at a time. Well B7 reads 0.0207, and so on.
pub type Wire {
  // Every command that it has been sent, oldest first.
  pub readonly commands: List<Text> = [],
  // How long each line takes to come.
  pub pace: Duration = 0s,
  // The commands that never get a reply, by their verbs.
  pub ignored: List<Text> = [],
  // The commands at which the connection is lost, by their verbs.
  lost_at: List<Text> = [],
  // The code that each of these commands is refused with, by its verb.
  pub refusals: Map<Text, Text> = Map(),
  // What it writes for these wells, in place of their usual lines.
  pub written: Map<Text, Text> = Map(),
  pub line_ending: Text = "\n",
  // What comes before each reply, on the same line.
  pub noise: List<u8> = [],
  // The lid opens just after this well's line.
  pub lid_opens_after: Text? = none,
  // What's to go wrong, each with the number of its stream, counting from 1.
  pub damage: List<(Int, Damage)> = [],
  // This only opens and closes the connection.
  pub readonly peer: FakePeer = FakePeer {},
  streams_sent: Int = 0,
  // The line of each well in the latest read.
  lines: Map<Text, Text> = Map(),
  // What the driver has yet to read, and how much of that it needs to have the latest reply.
  unread: List<u8> = [],
  reply_bytes_unread: Int = 0,
}

pub type Damage =
  // 0 is the stream's last LF, and the count wraps around. With no new value, the byte is lost.
  | byte(from_end: Int, becomes: u8?)
  | text(sent: Text, becomes: Text)
  // These bits of the checksum are flipped.
  | checksum(flipped: u32)

pub table Ending | bytes: Str {
  lf             | "\n"
  cr_lf          | "\r\n"
}

pub fn Wire.new() -> Wire { Wire {} }

// The ways in which a reader can fail to carry out a command.
pub type Mishap = jammed | lid_open | unanswered | disconnected

// Has each command with this verb fail, from now on.
pub fn Wire.fail_at(edit self, verb: Str, mishap: Mishap) {
  match mishap {
    :jammed => @refusals[verb] = "JAMMED"
    :lid_open => @refusals[verb] = "LID_OPEN"
    :unanswered => @ignored.push(verb)
    :disconnected => @lost_at.push(verb)
  }
}

pub Wire is Net {
  forward listen,
    listen_as,
    accept,
    connect_public,
    write_pieces,
    write_counted,
    read_some,
    peek,
    write_some,
    wait_for_any,
    wait_for_close,
    bytes_written,
    unacked_bytes,
    peer_key,
    cancel_on_close,
    shutdown,
    cancel_holder,
    reset_on_close,
    is_open,
    keep_open,
    attach_to_task

  fn connect(edit self, host: net.Host, port: net.Port) -> Net.connect {
    with Net = edit @peer { Net.connect(host, port) }
  }

  fn close(edit self, connection: net.Conn) {
    with Net = edit @peer { Net.close(connection) }
  }

  fn write(edit self, _connection: net.Conn, bytes: [u8]) -> Net.write {
    command = bytes.utf8_lossy().trim_suffix("\n")
    if @reply_bytes_unread > 0 {
      Sim.fail("{command} was sent while another awaited its reply")
    }

    words = command.words().list()
    if @lost_at.has(words[0]) { return :closed }
    @commands.push(command)
    @answer(words)
    :sent
  }

  // To the simulator, :timed_out means that there's nothing yet.
  fn read(edit self, _connection: net.Conn, edit into: List<u8>, max_bytes: Int) -> Net.read {
    if @unread.is_empty() { return :timed_out }
    if @pace > 0s and tasks.sleep(@pace) is not :woke { return :canceled }
    count = min(@unread.find_or_end('\n') + 1, min(@unread.size, max_bytes))
    into.extend(@unread[..count])
    @unread.remove_range(0, count)
    @reply_bytes_unread -= count
    :ok(count)
  }
}

fn Wire.answer(edit self, words: [Str]) {
  (verb, names) = (words[0], words[1..])
  if @ignored.has(verb) { return }
  reply: Text = if @refusals.get(verb) is some(code) { "ERR {verb} {code}" } else { "OK {verb}" }
  @unread.extend(concat([@noise, reply, @line_ending]))
  @reply_bytes_unread = @unread.size
  if @refusals.has(verb) { return }
  if verb == "READ" {
    @lines = Map.of(names, name => (name, (@written.get(name) else usual_line(name)) + "\n"))
  }

  if verb == "READ" or verb == "RESEND" { @send_stream(names) }
}

fn Wire.send_stream(edit self, names: [Str]) {
  @streams_sent += 1
  var bytes = @sound_stream(names).replace("\n", @line_ending).into_bytes()
  for (stream, damage) in @damage {
    if stream != @streams_sent { continue }
    match damage {
      :byte(from_end, some(byte)) => bytes[bytes.size - 1 - from_end % bytes.size] = byte
      :byte(from_end, none) => _ = bytes.remove(bytes.size - 1 - from_end % bytes.size)
      :text(sent, becomes) => {
        if not bytes.contains(sent) { Sim.fail("stream {stream} doesn't have {sent}") }
        bytes = bytes.replace(sent, becomes)
      }
      :checksum(flipped) =>
        bytes = bytes.replace(@checksum().hex(8), (@checksum() ^ flipped).hex(8))
    }
  }

  @unread.extend(bytes)
}

fn Wire.sound_stream(edit self, names: [Str]) -> Text {
  var stream = ""
  for name in names {
    stream.add(@lines.get(name) else panic("{name} isn't being read"))
    if @lid_opens_after == name {
      @refusals["RESEND"] = "LID_OPEN"
      return "{stream}FAULT LID_OPEN\n"
    }
  }

  "{stream}END {@checksum().hex(8)}\n"
}

pub fn Wire.checksum(self) -> u32 { crc.crc32(0, @lines.values().join("")) }

fn usual_line(name: Str) -> Text {
  letters = name.bytes.count(byte => byte.is_letter())
  row = 26 * (letters - 1) + Int(name[letters - 1] - 'A') + 1
  "WELL {name} 0.{row.zero_pad(2)}{name[letters..].pad_start(2, '0')}"
}
