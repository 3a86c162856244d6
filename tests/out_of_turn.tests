// A call that comes out of turn, or is given another session's read.

import platereader { Reader, Selection, SeriesError, Session }
import sim
import tasks
import ./support/helpers {
  a1_to_a3, after_read, describe, loaded, open, read_wells, select, series_of,
}

with platereader

test "a call out of turn sends nothing" {
  var session = open()
  expect session.eject() fails :no_plate
  session.load(:wells_96)
  expect session.load(:wells_96) fails :plate_already_loaded
  expect Reader.commands == ["HELLO 1", "LOAD 96"]
}

test "a read needs a plate of the selection's format" {
  var session = open()
  expect read_wells(edit session, select("A1:A3")) fails :no_plate
  session.load(:wells_384)
  expect read_wells(edit session, select("A1:A3")) fails :wrong_format(:wells_384, :wells_96)
  expect Reader.commands == ["HELLO 1", "LOAD 384"]
}

test "nothing else can be done during a read" {
  var session = loaded()
  others = select("B1:B3")
  started = session.start(select("A1:A3"), :absorbance(450))
  expect session.load(:wells_96) fails :read_in_progress
  expect session.eject() fails :read_in_progress
  expect read_wells(edit session, others) fails :read_in_progress
  expect describe(session.collect(take started)) == a1_to_a3
}

test "a series that's out of turn or for the wrong format is refused, with nothing sent" {
  series = series_of("A1", [450], cycles: 2)
  var session = open()
  expect session.read_series(series) fails SeriesError { cause: :no_plate, .. }
  session.load(:wells_384)
  expect session.read_series(series) fails SeriesError {
    cause: :wrong_format(:wells_384, :wells_96),
    ..,
  }

  started = session.start(Selection.new(:wells_384), :absorbance(600))
  expect session.read_series(series) fails SeriesError { cause: :read_in_progress, .. }
  expect session.collect(take started) succeeds
  expect Reader.commands == ["HELLO 1", "LOAD 384", "MODE ABS 600", "READ", "EJECT"]
}

test "a read belongs only to the session that started it" {
  var other = open()
  Reader.receive.answer_next(:closed)
  expect other.load(:wells_96) fails :disconnected
  var session = loaded()
  started = session.start(select("A1:A3"), :absorbance(450))
  expect session.owns(started) and not other.owns(started)
  session.abort(take started)
}

// The fake serves one session at a time, so another reader answers this one's HELLO.
fn open_on_another_reader() -> Session {
  Reader.send.answer_next(:sent)
  Reader.receive.answer_next(:line("OK HELLO"))
  open()
}

test "a read doesn't belong to another session that's open" {
  other = open_on_another_reader()
  var session = loaded()
  started = session.start(select("A1:A3"), :absorbance(450))
  expect other.is_open() and not other.owns(started) and session.owns(started)
  session.abort(take started)
}

test "ending another session's read panics before anything is sent" {
  should_collect = each(true, false)
  sim.allow_panics(1)
  expect tasks.isolated(() => {
    var other = open_on_another_reader()
    var session = loaded()
    started = session.start(select("A1:A3"), :absorbance(450))
    if should_collect { _ = other.collect(take started) } else { other.abort(take started) }
  }) fails tasks.StopReport { .. }

  expect after_read(Reader.commands) == "" and Reader.plate is none
}
