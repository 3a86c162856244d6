// Checking a read against its checksum, and trying it again if that doesn't match. For what happens
// if no one try matches, see voting.tests.

import platereader { Format, Options, Reader, Selection, Well }
import ./support/helpers {
  a1_to_a3, after_load, after_read, describe, loaded, read_wells, select, usual_reading,
}

with platereader

test "a damaged line has the whole read asked for again" {
  if each(true, false) { Reader.damage_line("A2") } else { Reader.damage_checksum() }
  var session = loaded()
  expect describe(read_wells(edit session, select("A1:A3"))) == a1_to_a3
  expect after_read(Reader.commands) == "RESEND A1 A2 A3, EJECT"
}

test "a line that's always damaged fails the read" {
  Reader.damage_line("A2", times: 4)
  var session = loaded()
  expect read_wells(edit session, select("A1:A3")) fails :bad_checksum
  expect Reader.commands.last() == "ABORT" and Reader.plate is none
}

test "the whole read is asked for again as many times as `retries` says" {
  retries = each(0..=5)
  times = each(0..=7)
  Reader.damage_line("A2", times)
  var session = loaded(options: Options { retries })
  if times <= retries {
    expect describe(read_wells(edit session, select("A1:A3"))) == a1_to_a3
  } else {
    expect read_wells(edit session, select("A1:A3")) fails :bad_checksum
  }

  expect Reader.commands.count(command => command == "RESEND A1 A2 A3") == min(times, retries)
}

test "a damaged value is caught at either end of a whole plate of any format" {
  format = each(Format.all)
  wells = Selection.whole_plate(format)
  well = each(Well { row: 1, column: 1 }, Well { row: format.rows, column: format.columns })
  Reader.damage_line(well.name())
  var session = loaded(format)
  expect read_wells(edit session, wells).readings.get(well) == usual_reading(well)
}

test "a checksum may be written in capitals" {
  var session = loaded()
  started = session.start(select("A1"), :absorbance(450))
  for line in ["WELL A1 0.5000", "END 3500C2C2"] { Reader.receive.answer_next(:line(line)) }
  expect describe(session.collect(take started)) == "A1=0.5000"
  expect after_load(Reader.commands) == "MODE ABS 450, READ A1, EJECT"
}
