// These show how to test a script against the fake reader.

import platereader { fake_instrument }
import system { FakeEnv, FakeLog }
import /tests/support/helpers { after_load }
import /tests/support/wire { Mishap, Wire }

with platereader

test "the chosen wells are read, even if lines are dropped" {
  Reader.set_reading("A2", :value(1.25))
  Reader.set_reading("H12", :over_range)
  Reader.drop_line("A2")
  results = read_plate(fake_instrument(), choose(:wells_96, ["A1:B2", "H12"]), 450)
  expect results.readings.size == 5
  expect results.get("A2") == :value(1.25) and results.get("H12") == :over_range
}

test "an open lid is reported" {
  Reader.open_lid()
  expect read_plate(fake_instrument(), choose(:wells_96, ["A1"]), 450) fails :lid_open
}

test "the plate comes out of a reader that stalls" {
  Reader.stall_after("A1")
  expect read_plate(fake_instrument(), choose(:wells_96, ["A1:A3"]), 450) fails :stalled
  expect Reader.plate is none
}

// The tests below run the whole demo. It provides Tcp itself, so their reader is on a fake network.

with Net = Wire.new(), Env = FakeEnv { trusts_arguments: true }, Log = FakeLog.new()

fn run_demo(wells: Str) -> u8 {
  Env.arguments = "--reader 127.0.0.1:5025 {wells}".words().map(word => "{word}")
  main()
}

fn printed() -> List<Text> { Console.print.calls.map(call => call.args.t) }

test "a well that's off the plate is reported before the demo connects" {
  expect run_demo("A1 I1") == 1
  expect printed() == [] and Log.lines == [`error: a 96-well plate has no well "I1"`]
  expect Net.connect never called
}

test "a well that's given twice is read once, and the wells are printed in plate order" {
  expect run_demo("A2:A1 A01") == 0
  expect printed() == ["A1\t0.0101", "A2\t0.0102"]
  expect after_load(Net.commands) == "MODE ABS 450, READ A1 A2, EJECT"
}

const not_ejected: Text = "error: the read finished, but the plate may still be in the reader"

test "the table is printed even if the tray sticks" {
  Net.written["A1"] = "WELL A1 0.0412"
  Net.refusals["EJECT"] = "JAMMED"
  expect run_demo("A1") == 1
  expect printed() == ["A1\t0.0412"] and Log.lines == [not_ejected]
}

test "however ejecting fails, the demo prints what it would have, and then reports that" {
  wells = each("B7", "A1:H12")
  Net.written["B7"] = each("WELL B7 1.2500", "WELL B7 OVER")
  expect run_demo(wells) == 0
  usual = printed()

  Net.fail_at("EJECT", each(Mishap.all))
  expect run_demo(wells) == 1
  expect not usual.is_empty() and printed() == usual + usual and Log.lines == [not_ejected]
}
