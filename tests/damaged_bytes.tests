// One changed or lost byte in a stream never fails a read. Wire fails any test in which a command
// is sent while another awaits its reply.

import platereader { Reader }
import tls
import ./support/helpers { after_load, expect_three_right_tables, loaded, read_wells, select }
import ./support/wire { Damage, Ending, Wire }

with Net = Wire.new(), Tls = tls.Off {}, Reader = platereader.Tcp {}

test "a series goes on if the LF after its first stream's END is changed or lost" {
  Net.damage = [(1, :byte(from_end: 0, becomes: each(some(u8('*')), none)))]
  expect_three_right_tables()
  expect after_load(Net.commands)
    == "MODE ABS 450, READ A1 A2 A3, RESEND, KEEP, READ A1 A2 A3, KEEP, READ A1 A2 A3, EJECT"
}

test "a series doesn't even wait if that happens to a stream that it asked for again" {
  Net.damage = [(1, :text("WELL A2 0.0102\n", "")), (2, :byte(from_end: 0, becomes: '*'))]
  began = Clock.monotonic()
  expect_three_right_tables()
  expect Clock.monotonic() - began < 1s
  expect after_load(Net.commands)
    == "MODE ABS 450, READ A1 A2 A3, RESEND A2, KEEP, READ A1 A2 A3, KEEP, READ A1 A2 A3, EJECT"
}

test "an open lid is reported even if the LF after its FAULT is changed" {
  Net.lid_opens_after = "A1"
  Net.damage = [(1, :byte(from_end: 0, becomes: '*'))]
  var session = loaded()
  expect read_wells(edit session, select("A1:A3")) fails :lid_open
  expect session.is_open()
  expect after_load(Net.commands) == "MODE ABS 450, READ A1 A2 A3, RESEND A2 A3, ABORT"
}

// Damages one byte of the first stream of A1 to A3, or else drops A2 and damages the second stream.
fn one_byte(place: Int, becomes: u8?, ending: Ending, is_resent: Bool) -> List<(Int, Damage)> {
  damage = Damage.byte(place, becomes)
  if not is_resent { return [(1, damage)] }
  [(1, :text("WELL A2 0.0102{ending.bytes}", "")), (2, damage)]
}

test "no byte of a stream fails a series by being lost, or by becoming one that means something" {
  ending = each(Ending.all)
  becomes: u8? = each(none, '\n', '\r', ' ', '-', '0', '2', 'A', 0xe2)
  Net.line_ending = ending.bytes
  Net.damage = one_byte(each(0..62), becomes, ending, is_resent: each(false, true))
  expect_three_right_tables()
}

test "no byte of a stream fails a series, whatever it becomes" (
  place: u8,
  becomes: u8,
  ending: Ending,
  is_resent: Bool,
) {
  Net.line_ending = ending.bytes
  Net.damage = one_byte(place, becomes, ending, is_resent)
  expect_three_right_tables()
}
