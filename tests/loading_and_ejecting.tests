// Loading a plate, and getting it out again by ejecting, aborting or closing.

import platereader { Reader }
import ./support/helpers { a1_to_a3, describe, loaded, open, read_wells, select }
import ./support/stubs { Garbler }

with platereader

test "a plate is loaded and ejected" {
  var session = open()
  session.load(:wells_384)
  expect Reader.plate == :wells_384
  session.eject()
  expect Reader.plate is none
  expect Reader.commands == ["HELLO 1", "LOAD 384", "EJECT"]
}

test "a plate can't be loaded until the lid is closed" {
  var session = open()
  Reader.open_lid()
  expect session.load(:wells_96) fails :lid_open
  Reader.close_lid()
  expect session.load(:wells_96) succeeds
}

test "closing a session ejects its plate" {
  var session = open()
  session.load(:wells_96)
  session.close()
  expect Reader.plate is none
}

test "a plate that the reader won't eject is still loaded" {
  var session = loaded()
  with Reader = (Garbler { verb: "EJECT" }) { expect session.eject() fails :refused("SYNTAX") }
  expect session.load(:wells_96) fails :plate_already_loaded
  session.eject()
  expect Reader.plate is none
}

test "the results aren't lost if the plate won't eject" {
  var session = loaded()
  started = session.start(select("A1"), :absorbance(450))
  for line in ["WELL A1 0.5000", "END 3500c2c2", "ERR EJECT JAMMED"] {
    Reader.receive.answer_next(:line(line))
  }

  _ = session.collect(take started) catch :not_ejected(table) {
    expect describe(table) == "A1=0.5000" and not session.is_open()
    return
  }

  expect false
}

test "an abort ejects the plate, and leaves nothing behind for the next read" {
  var session = loaded()
  Reader.set_reading("A1", :over_range)
  aborted = session.start(select("A1:A3"), :absorbance(600))

  // A real reader's stream runs on until it has seen the abort.
  Reader.receive.answer_next(:line("WELL A1 OVER"))
  session.abort(take aborted)
  expect Reader.plate is none and Reader.commands.last() == "ABORT"

  Reader.set_reading("A1", :value(0.0101))
  session.load(:wells_96)
  expect describe(read_wells(edit session, select("A1:A3"))) == a1_to_a3
}

test "an abort that gets no reply hangs up" {
  var session = loaded()
  started = session.start(select("A1:A3"), :absorbance(450))
  Reader.stall()
  expect session.abort(take started) fails :stalled
  expect not session.is_open() and Reader.plate is none
}

test "an abort that's refused hangs up" {
  var session = loaded()
  started = session.start(select("A1:A3"), :absorbance(450))
  with Reader = (Garbler { verb: "ABORT" }) {
    expect session.abort(take started) fails :refused("SYNTAX")
  }

  expect not session.is_open() and Reader.plate is none
}

test "a read that fails says why, even if its abort is refused" {
  Reader.open_lid_after("A1")
  var session = loaded()
  with Reader = (Garbler { verb: "ABORT" }) {
    expect read_wells(edit session, select("A1:A3")) fails :lid_open
  }

  expect not session.is_open() and Reader.plate is none
}
