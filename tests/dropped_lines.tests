// Asking again for the lines of a read that were dropped.

import platereader { Options, Reader, Reading, Selection, Well }
import ./support/helpers { a1_to_a3, after_read, describe, loaded, open, read_wells, select }
import ./support/scripts { Spot, by_name, fill_plate, read_plate, spot_names }

with platereader

test "only the lines that were dropped are asked for again" {
  Reader.drop_line("A1")
  Reader.drop_line("A3", times: 2)
  var session = loaded()
  began = Clock.monotonic()
  expect describe(read_wells(edit session, select("A1:A3"))) == a1_to_a3
  expect after_read(Reader.commands) == "RESEND A1 A3, RESEND A3, EJECT"
  expect Clock.monotonic() - began < 1s
}

test "a checksum that was dropped is asked for again" {
  Reader.drop_checksum()
  var session = loaded()
  expect describe(read_wells(edit session, select("A1:A3"))) == a1_to_a3
  expect after_read(Reader.commands) == "RESEND, EJECT"
}

test "asking goes on for as long as it brings lines" {
  for times, name in ["A1", "A2", "A3"] { Reader.drop_line(name, times + 1) }
  var session = loaded(options: Options { retries: 1 })
  expect describe(read_wells(edit session, select("A1:A3"))) == a1_to_a3
}

test "a well that never comes fails the read, which is aborted" {
  Reader.drop_line("A2", times: 4)
  var session = loaded()
  expect read_wells(edit session, select("A1:A3")) fails :incomplete([Well { row: 1, column: 2 }])
  expect after_read(Reader.commands) == "RESEND A2, RESEND A2, RESEND A2, ABORT"
  expect session.is_open() and Reader.plate is none
}

test "values aren't given out without their checksum" {
  Reader.drop_checksum(times: 4)
  var session = loaded()
  expect read_wells(edit session, select("A1:A3")) fails :incomplete([])
}

test "a missing line is asked for as many times as `retries` says" {
  retries = each(0..=5)
  times = each(0..=7)
  Reader.drop_line("A2", times)
  var session = loaded(options: Options { retries })
  if times <= retries {
    expect describe(read_wells(edit session, select("A1:A3"))) == a1_to_a3
  } else {
    expect read_wells(edit session, select("A1:A3")) fails :incomplete([Well { row: 1, column: 2 }])
  }

  expect Reader.commands.count(command => command == "RESEND A2") == min(times, retries)
}

test "a request that brings a line starts the count of retries again" {
  Reader.drop_line("A1", times: 3)
  Reader.drop_line("A3", times: 7)
  var session = loaded()
  expect read_wells(edit session, select("A1:A3")) fails :incomplete([Well { row: 1, column: 3 }])
  expect after_read(Reader.commands)
    == "RESEND A1 A3, RESEND A1 A3, RESEND A1 A3, RESEND A3, RESEND A3, RESEND A3, ABORT"
}

test "a line that's dropped from a repeated read is asked for too" {
  Reader.drop_line("A1")
  var session = loaded()
  started = session.start(select("A1:A3"), :absorbance(450))

  // These stand in for the first stream, so it's the second that loses A1.
  for line in ["WELL A1 0.0101", "WELL A2 0.0102", "WELL A3 0.0103", "END 00000000"] {
    Reader.receive.answer_next(:line(line))
  }

  expect describe(session.collect(take started)) == a1_to_a3
  expect after_read(Reader.commands) == "RESEND A1 A2 A3, RESEND A1, EJECT"
}

test "a whole 1536-well stream that was dropped is recovered" {
  wells = Selection.whole_plate(:wells_1536)
  for well in wells.wells() { Reader.drop_line(well.name()) }
  Reader.drop_checksum()
  var session = loaded(:wells_1536)
  table = read_wells(edit session, wells)
  expect table.readings.size == 1536 and table.get("AF48") == :value(0.3248)
}

type FewTimes = Int where 0 <= it <= 3

test "a read survives any lines being dropped up to three times" (
  contents: List<(Spot, Reading)>,
  drops: [FewTimes; 5],
) {
  expected = fill_plate(contents)
  for spot, name in spot_names { Reader.drop_line(name, drops[spot]) }
  Reader.drop_checksum(drops[4])
  var session = open()
  expect by_name(read_plate(edit session, expected.keys())) == expected
}
