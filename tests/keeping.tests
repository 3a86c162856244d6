// Keeping the plate in after a read.

import platereader { Reader, Selection }
import ./support/helpers { a1_to_a3, after_read, at_gain, describe, loaded, read_wells, select }

with platereader

test "a plate that's kept can be read again, and then ejected" {
  var session = loaded()
  expect describe(read_wells(edit session, select("A1:A3"), keep_plate: true)) == a1_to_a3
  expect describe(read_wells(edit session, select("B7"), keep_plate: true)) == "B7=0.0207"
  expect Reader.plate == :wells_96
  session.eject()
  expect after_read(Reader.commands) == "KEEP, READ B7, KEEP, EJECT"
  expect Reader.plate is none
}

test "a plate is read at two wavelengths on one load" {
  Reader.set_readings("A1", [:value(1.2)], :absorbance(450))
  Reader.set_readings("A1", [:value(0.05)], :absorbance(620))
  var session = loaded()
  first = session.start(select("A1"), :absorbance(450))
  expect describe(session.collect(take first, keep_plate: true)) == "A1=1.2000"
  second = session.start(select("A1"), :absorbance(620))
  expect describe(session.collect(take second)) == "A1=0.0500"
  expect Reader.commands
    == ["HELLO 1", "LOAD 96", "MODE ABS 450", "READ A1", "KEEP", "MODE ABS 620", "READ A1", "EJECT"]
}

test "the wells that were over range are read again at a lower gain, and closing ejects the plate" {
  Reader.set_readings("AF48", [:over_range], at_gain(100))
  Reader.set_readings("AF48", [:value(812.5)], at_gain(60))
  var session = loaded(:wells_1536)
  first = session.start(select("AF47:AF48", :wells_1536), at_gain(100))
  table = session.collect(take first, keep_plate: true)
  expect describe(table) == "AF47=0.3247 AF48=over"

  var too_bright = Selection.new(:wells_1536)
  for well in table.over_range() { too_bright.add(well.name()) }
  second = session.start(too_bright, at_gain(60))
  expect describe(session.collect(take second, keep_plate: true)) == "AF48=812.5000"
  expect session.load(:wells_1536) fails :plate_already_loaded
  expect Reader.plate == :wells_1536
  session.close()
  expect Reader.plate is none
}

test "a read that fails ejects a plate that was to be kept" {
  Reader.open_lid_after("A2")
  var session = loaded()
  expect read_wells(edit session, select("A1:A3"), keep_plate: true) fails :lid_open
  expect after_read(Reader.commands) == "ABORT" and Reader.plate is none
  expect session.eject() fails :no_plate
}

test "a line that comes before the reply to KEEP isn't taken for one of the next read" {
  var session = loaded()
  started = session.start(select("A1"), :absorbance(450))
  for line in ["WELL A1 0.5000", "END 3500c2c2", "WELL A1 0.5000", "END 3500c2c2"] {
    Reader.receive.answer_next(:line(line))
  }

  expect describe(session.collect(take started, keep_plate: true)) == "A1=0.5000"
  expect describe(read_wells(edit session, select("A1"))) == "A1=0.0101"
}

test "the results aren't lost if KEEP is refused or unanswered, and the plate comes out" {
  var session = loaded()
  started = session.start(select("A1"), :absorbance(450))
  for line in ["WELL A1 0.5000", "END 3500c2c2"] { Reader.receive.answer_next(:line(line)) }
  Reader.receive.answer_next(each(:line("ERR KEEP SYNTAX"), :timed_out, :closed))
  expect session.collect(take started, keep_plate: true) fails error
    and error is :not_kept(table)
    and describe(table) == "A1=0.5000"
    and "{error}" == "the read finished, but the plate couldn't be kept in the reader"
  expect after_read(Reader.commands) == "KEEP"
  expect not session.is_open() and Reader.plate is none
}
