// A plain read, and the table that it gives.

import platereader { Format, Reader, Selection, Well }
import ./support/helpers { a1_to_a3, describe, is_usual, loaded, open, read_wells, select }

with platereader

test "a read gives a table, reports the wells that are over range, and ejects the plate" {
  Reader.set_reading("A2", :over_range)
  Reader.set_reading("B1", :value(-0.003))
  var session = loaded()
  started = session.start(select("A1:B2"), :fluorescence(excitation: 485, emission: 528, gain: 60))
  table = session.collect(take started)
  expect describe(table) == "A1=0.0101 A2=over B1=-0.0030 B2=0.0202"
  expect table.over_range() == [Well { row: 1, column: 2 }]
  expect Reader.plate is none
  expect Reader.commands
    == ["HELLO 1", "LOAD 96", "MODE FLUOR 485 528 60", "READ A1 A2 B1 B2", "EJECT"]
}

test "one session reads whole plates of every format" {
  var session = open()
  for format in Format.all {
    session.load(format)
    table = read_wells(edit session, Selection.whole_plate(format))
    expect table.readings.size == format.well_count()
    expect is_usual(table, Selection.whole_plate(format))
  }
}

test "a read of no wells gives an empty table" {
  var session = loaded()
  expect read_wells(edit session, Selection.new(:wells_96)).readings.is_empty()
}

test "a read that's refused leaves the plate in, to be tried again" {
  var session = loaded()
  Reader.open_lid()
  expect read_wells(edit session, select("A1:A3")) fails :lid_open
  expect Reader.plate == :wells_96
  Reader.close_lid()
  expect describe(read_wells(edit session, select("A1:A3"))) == a1_to_a3
}
