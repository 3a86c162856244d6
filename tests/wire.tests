// A reader at the far end of a fake network. FakeReader hands over whole lines, but this one sends
// bytes, so it can test Tcp and a demo's `main`.

import crc
import net
import sim
import tasks

// It serves one connection. Well B7 reads 0.0207, and so on.
pub type Wire {
  // Every command that it has been sent, oldest first.
  pub readonly commands: List<Text> = [],
  // How long each line takes to come.
  pub pace: Duration = 0s,
  // The commands that never get a reply, by their verbs.
  pub ignored: List<Text> = [],
  // The line of each well in the latest read.
  lines: Map<Text, Text> = Map(),
  // What the driver has yet to read, and how much of that it needs to have the latest reply.
  unread: List<u8> = [],
  reply_bytes_unread: Int = 0,
}

pub fn Wire.new() -> Wire { Wire {} }

pub Wire is Net {
  forward connect, close, listen, listen_as, accept, connect_public, write_pieces, write_counted,
    read_some, peek, write_some, wait_for_any, wait_for_close, bytes_written, unacked_bytes,
    peer_key, cancel_on_close, shutdown, cancel_holder, reset_on_close, is_open, keep_open,
    attach_to_task

  fn write(edit self, _connection: net.Conn, bytes: [u8]) -> Net.write {
    command = bytes.utf8_lossy().trim_suffix("\n")
    if @reply_bytes_unread > 0 { Sim.fail("{command} was sent while another awaited its reply") }
    @commands.push(command)
    @answer(command.words().list())
    :sent
  }

  // To the simulator, :timed_out means that there's nothing yet.
  fn read(edit self, _connection: net.Conn, edit into: List<u8>, max_bytes: Int) -> Net.read {
    if @unread.is_empty() { return :timed_out }
    if @pace > 0s and tasks.sleep(@pace) is not :woke { return :canceled }
    count = min(@unread.find_or_end('\n') + 1, min(@unread.size, max_bytes))
    into.extend(@unread[..count])
    @unread.remove_range(0, count)
    @reply_bytes_unread -= count
    :ok(count)
  }
}

fn Wire.answer(edit self, words: [Str]) {
  (verb, names) = (words[0], words[1..])
  if @ignored.has(verb) { return }
  @unread.extend("OK {verb}\n")
  @reply_bytes_unread = @unread.size
  if verb == "READ" { @lines = Map.of(names, name => (name, usual_line(name))) }
  if verb == "READ" or verb == "RESEND" { @stream(names) }
}

fn Wire.stream(edit self, names: [Str]) {
  for name in names { @unread.extend(@lines.get(name) else panic("{name} isn't being read")) }
  @unread.extend("END {crc.crc32(0, @lines.values().join("")).hex(8)}\n")
}

fn usual_line(name: Str) -> Text {
  letters = name.bytes.count(byte => byte.is_letter())
  row = 26 * (letters - 1) + Int(name[letters - 1] - 'A') + 1
  "WELL {name} 0.{row.zero_pad(2)}{name[letters..].pad_start(2, '0')}\n"
}
