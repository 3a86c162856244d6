// Which line counts as a command's reply, and what happens if none comes.

import platereader { Options, Reader }
import tasks
import tls
import ./support/helpers { expect_three_right_tables, loaded, open }
import ./support/stubs { Clog }
import ./support/wire { Ending, Wire }

with platereader

test "a slow reply is waited for" {
  var session = open()
  Reader.stall(29s)
  expect session.load(:wells_96) succeeds
}

test "nothing more is sent once a reply is overdue, and the plate is ejected" {
  var session = open(Options { timeout: 2s })
  Reader.stall(3s)
  expect session.load(:wells_96) fails :stalled
  expect not session.is_open() and Reader.plate is none
  _ = tasks.sleep(5s)
  expect session.load(:wells_96) fails :disconnected
  expect session.eject() fails :disconnected
  expect Reader.commands == ["HELLO 1", "LOAD 96"]
}

test "a command that can't be sent is given up after `timeout`" {
  var session = loaded(options: Options { timeout: 2s })
  began = Clock.monotonic()
  with Reader = (Clog {}) { expect session.eject() fails :stalled }
  expect 2s <= Clock.monotonic() - began < 3s
  expect not session.is_open() and Reader.plate is none
}

test "noise and another command's reply aren't taken for the reply" {
  var session = open()
  for line in ["", "~#?", "OK HELLO", "WELL A1 0.5000"] { Reader.receive.answer_next(:line(line)) }
  Reader.open_lid()
  expect session.load(:wells_96) fails :lid_open
}

test "a line that doesn't end with the whole reply isn't taken for it" {
  var session = open()
  line = each("OK LOAD*", "*0K LOAD", "OK LOAD*OK HELLO", "*ERR LOAD", "*ERR MODE LOAD")
  Reader.receive.answer_next(:line(line))
  Reader.stall()
  expect session.load(:wells_96) fails :stalled
}

test "a reply counts whatever comes before it on its line, and however much" (
  noise: List<u8>,
  ending: Ending,
) with Net = Wire.new(), Tls = tls.Off {}, Reader = platereader.Tcp {} {
  Net.line_ending = ending.bytes
  Net.noise = List.filled(each(0, 250, 5000), u8('0')) + noise.filter(byte => byte != '\n')
  expect_three_right_tables()

  // This makes the longest reply that there can be.
  code = "X".repeat(256 - "ERR LOAD ".size)
  Net.refusals["LOAD"] = code
  expect loaded() fails platereader.Error(:refused(given)) and given == code
}
