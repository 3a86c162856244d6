import ./tests/support/helpers {
  a1_to_a3, after_read, at_gain, describe, is_usual, loaded, open, read_wells, select,
}
import ./tests/support/stubs { Garbler }

with platereader

test "a plate is loaded and ejected" {
  var session = open()
  session.load(:wells_384)
  expect Reader.plate == :wells_384
  session.eject()
  expect Reader.plate is none
  expect Reader.commands == ["HELLO 1", "LOAD 384", "EJECT"]
}

test "closing a session ejects its plate" {
  var session = open()
  session.load(:wells_96)
  session.close()
  expect Reader.plate is none
}

test "a plate can't be loaded until the lid is closed" {
  var session = open()
  Reader.open_lid()
  expect session.load(:wells_96) fails :lid_open
  Reader.close_lid()
  expect session.load(:wells_96) succeeds
}

test "a read gives a table, reports the wells that are over range, and ejects the plate" {
  Reader.set_reading("A2", :over_range)
  Reader.set_reading("B1", :value(-0.003))
  var session = loaded()
  started = session.start(select("A1:B2"), :fluorescence(excitation: 485, emission: 528, gain: 60))
  table = session.collect(take started)
  expect describe(table) == "A1=0.0101 A2=over B1=-0.0030 B2=0.0202"
  expect table.over_range() == [Well { row: 1, column: 2 }]
  expect Reader.plate is none
  expect Reader.commands
    == ["HELLO 1", "LOAD 96", "MODE FLUOR 485 528 60", "READ A1 A2 B1 B2", "EJECT"]
}

test "one session reads whole plates of every format" {
  var session = open()
  for format in Format.all {
    session.load(format)
    table = read_wells(edit session, Selection.whole_plate(format))
    expect table.readings.size == format.well_count()
    expect is_usual(table, Selection.whole_plate(format))
  }
}

test "a read of no wells gives an empty table" {
  var session = loaded()
  expect read_wells(edit session, Selection.new(:wells_96)).readings.is_empty()
}

test "an abort ejects the plate, and leaves nothing behind for the next read" {
  var session = loaded()
  Reader.set_reading("A1", :over_range)
  aborted = session.start(select("A1:A3"), :absorbance(600))

  // A real reader's stream runs on until it has seen the abort.
  Reader.receive.answer_next(:line("WELL A1 OVER"))
  session.abort(take aborted)
  expect Reader.plate is none and Reader.commands.last() == "ABORT"

  Reader.set_reading("A1", :value(0.0101))
  session.load(:wells_96)
  expect describe(read_wells(edit session, select("A1:A3"))) == a1_to_a3
}

test "a read that's refused leaves the plate in, to be tried again" {
  var session = loaded()
  Reader.open_lid()
  expect read_wells(edit session, select("A1:A3")) fails :lid_open
  expect Reader.plate == :wells_96
  Reader.close_lid()
  expect describe(read_wells(edit session, select("A1:A3"))) == a1_to_a3
}

test "an abort that gets no reply hangs up" {
  var session = loaded()
  started = session.start(select("A1:A3"), :absorbance(450))
  Reader.stall()
  expect session.abort(take started) fails :stalled
  expect not session.is_open() and Reader.plate is none
}

test "the results aren't lost if the plate won't eject" {
  var session = loaded()
  started = session.start(select("A1"), :absorbance(450))
  for line in ["WELL A1 0.5000", "END 3500c2c2", "ERR EJECT JAMMED"] {
    Reader.receive.answer_next(:line(line))
  }

  _ = session.collect(take started) catch :not_ejected(table) {
    expect describe(table) == "A1=0.5000" and not session.is_open()
    return
  }

  expect false
}

test "a plate that the reader won't eject is still loaded" {
  var session = loaded()
  with Reader = (Garbler { verb: "EJECT" }) { expect session.eject() fails :refused("SYNTAX") }
  expect session.load(:wells_96) fails :plate_already_loaded
  session.eject()
  expect Reader.plate is none
}

test "an abort that's refused hangs up" {
  var session = loaded()
  started = session.start(select("A1:A3"), :absorbance(450))
  with Reader = (Garbler { verb: "ABORT" }) {
    expect session.abort(take started) fails :refused("SYNTAX")
  }

  expect not session.is_open() and Reader.plate is none
}

test "a read that fails says why, even if its abort is refused" {
  Reader.open_lid_after("A1")
  var session = loaded()
  with Reader = (Garbler { verb: "ABORT" }) {
    expect read_wells(edit session, select("A1:A3")) fails :lid_open
  }

  expect not session.is_open() and Reader.plate is none
}

test "a plate that's kept can be read again, and then ejected" {
  var session = loaded()
  expect describe(read_wells(edit session, select("A1:A3"), keep_plate: true)) == a1_to_a3
  expect describe(read_wells(edit session, select("B7"), keep_plate: true)) == "B7=0.0207"
  expect Reader.plate == :wells_96
  session.eject()
  expect after_read(Reader.commands) == "KEEP, READ B7, KEEP, EJECT"
  expect Reader.plate is none
}

test "a read that fails ejects a plate that was to be kept" {
  Reader.open_lid_after("A2")
  var session = loaded()
  expect read_wells(edit session, select("A1:A3"), keep_plate: true) fails :lid_open
  expect after_read(Reader.commands) == "ABORT" and Reader.plate is none
  expect session.eject() fails :no_plate
}

test "a line that comes before the reply to KEEP isn't taken for one of the next read" {
  var session = loaded()
  started = session.start(select("A1"), :absorbance(450))
  for line in ["WELL A1 0.5000", "END 3500c2c2", "WELL A1 0.5000", "END 3500c2c2"] {
    Reader.receive.answer_next(:line(line))
  }

  expect describe(session.collect(take started, keep_plate: true)) == "A1=0.5000"
  expect describe(read_wells(edit session, select("A1"))) == "A1=0.0101"
}

test "the results aren't lost if KEEP is refused or unanswered, and the plate comes out" {
  var session = loaded()
  started = session.start(select("A1"), :absorbance(450))
  for line in ["WELL A1 0.5000", "END 3500c2c2"] { Reader.receive.answer_next(:line(line)) }
  Reader.receive.answer_next(each(:line("ERR KEEP SYNTAX"), :timed_out, :closed))
  expect session.collect(take started, keep_plate: true) fails error
    and error is :not_kept(table)
    and describe(table) == "A1=0.5000"
    and "{error}" == "the read finished, but the plate couldn't be kept in the reader"
  expect after_read(Reader.commands) == "KEEP"
  expect not session.is_open() and Reader.plate is none
}

test "a plate is read at two wavelengths on one load" {
  Reader.set_readings("A1", [:value(1.2)], :absorbance(450))
  Reader.set_readings("A1", [:value(0.05)], :absorbance(620))
  var session = loaded()
  first = session.start(select("A1"), :absorbance(450))
  expect describe(session.collect(take first, keep_plate: true)) == "A1=1.2000"
  second = session.start(select("A1"), :absorbance(620))
  expect describe(session.collect(take second)) == "A1=0.0500"
  expect Reader.commands
    == ["HELLO 1", "LOAD 96", "MODE ABS 450", "READ A1", "KEEP", "MODE ABS 620", "READ A1", "EJECT"]
}

test "the wells that were over range are read again at a lower gain, and closing ejects the plate" {
  Reader.set_readings("AF48", [:over_range], at_gain(100))
  Reader.set_readings("AF48", [:value(812.5)], at_gain(60))
  var session = loaded(:wells_1536)
  first = session.start(select("AF47:AF48", :wells_1536), at_gain(100))
  table = session.collect(take first, keep_plate: true)
  expect describe(table) == "AF47=0.3247 AF48=over"

  var too_bright = Selection.new(:wells_1536)
  for well in table.over_range() { too_bright.add(well.name()) }
  second = session.start(too_bright, at_gain(60))
  expect describe(session.collect(take second, keep_plate: true)) == "AF48=812.5000"
  expect session.load(:wells_1536) fails :plate_already_loaded
  expect Reader.plate == :wells_1536
  session.close()
  expect Reader.plate is none
}
