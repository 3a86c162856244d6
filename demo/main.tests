// These show how to test a script against the fake reader.

import platereader { fake_instrument }

with platereader

test "the chosen wells are read, even if lines are dropped" {
  Reader.set_reading("A2", :value(1.25))
  Reader.set_reading("H12", :over_range)
  Reader.drop_line("A2")
  results = read_plate(fake_instrument(), choose(:wells_96, ["A1:B2", "H12"]), 450)
  expect results.readings.size == 5
  expect results.get("A2") == :value(1.25) and results.get("H12") == :over_range
}

test "an open lid is reported" {
  Reader.open_lid()
  expect read_plate(fake_instrument(), choose(:wells_96, ["A1"]), 450) fails :lid_open
}

test "the plate comes out of a reader that stalls" {
  Reader.stall_after("A1")
  expect read_plate(fake_instrument(), choose(:wells_96, ["A1:A3"]), 450) fails :stalled
  expect Reader.plate is none
}
