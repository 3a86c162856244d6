// A read whose stream is slow, or stops. For a slow reply, see replies.tests.

import platereader { Options, Reader }
import ./support/helpers { a1_to_a3, after_read, describe, loaded, read_wells, select }
import ./support/stubs { Babbler }

with platereader

test "a slow read may take longer than `timeout`, if each line comes in time" {
  for name in ["A1", "A2", "A3"] { Reader.stall_after(name, 9s) }
  var session = loaded(options: Options { timeout: 10s })
  expect describe(read_wells(edit session, select("A1:A3"))) == a1_to_a3
  expect after_read(Reader.commands) == "EJECT"
}

test "a stream that falls silent is asked for again after `timeout`" {
  Reader.drop_checksum()
  var session = loaded(options: Options { timeout: 10s })
  began = Clock.monotonic()
  expect describe(read_wells(edit session, select("A1:A3"))) == a1_to_a3
  expect 10s <= Clock.monotonic() - began < 11s
}

test "a read outlasts a short stall" {
  Reader.stall_after("A1", 45s)
  var session = loaded()
  expect describe(read_wells(edit session, select("A1:A3"))) == a1_to_a3
  expect after_read(Reader.commands) == "RESEND A2 A3, EJECT"
}

test "a long stall ends in hanging up, with no abort sent behind the unanswered command" {
  Reader.stall_after("A1")
  var session = loaded()
  began = Clock.monotonic()
  expect read_wells(edit session, select("A1:A3")) fails :stalled
  expect 60s <= Clock.monotonic() - began < 61s
  expect after_read(Reader.commands) == "RESEND A2 A3"
  expect not session.is_open() and Reader.plate is none
}

test "a reader that never stops talking doesn't hold a read for ever" {
  line = each("~#?", "WELL A1 0.0101", "WELL H12 0.0812", "OK READ")
  var session = loaded()
  started = session.start(select("A1:A3"), :absorbance(450))
  with Reader = (Babbler { line }) { expect session.collect(take started) fails :stalled }
}
