// A read that breaks off, because the lid opens, the reader has a fault or the connection is lost.

import platereader { Options, Reader }
import ./support/helpers { a1_to_a3, after_read, describe, loaded, read_wells, select }
import ./support/stubs { Alarmist }

with platereader

test "a lid that opens during a read fails it, and the plate is ejected" {
  Reader.open_lid_after("A2")
  var session = loaded()
  expect read_wells(edit session, select("A1:A3")) fails :lid_open
  expect after_read(Reader.commands) == "ABORT" and Reader.plate is none

  Reader.close_lid()
  session.load(:wells_96)
  expect describe(read_wells(edit session, select("A1:A3"))) == a1_to_a3
}

test "an open lid is reported even if the line that said so never came" {
  var session = loaded()
  started = session.start(select("A1:A3"), :absorbance(450))
  Reader.open_lid()
  Reader.receive.answer_next(:timed_out)
  expect session.collect(take started) fails :lid_open
  expect after_read(Reader.commands) == "RESEND A1 A2 A3, ABORT"
}

test "an open lid is reported even if the line that said so was damaged" {
  var session = loaded(options: Options { retries: each(0, 3) })
  started = session.start(select("A1:A3"), :absorbance(450))
  Reader.open_lid()
  Reader.receive.answer_next(:line("FAULT LID_OPEM"))
  expect session.collect(take started) fails :lid_open
  expect session.is_open() and Reader.plate is none
}

test "a read that breaks off for some other reason fails with the reader's code" {
  var session = loaded(options: Options { retries: each(0, 3) })
  started = session.start(select("A1:A3"), :absorbance(450))
  for line in [each("FAULT LAMP", "FAULT LIMP"), "ERR RESEND LAMP"] {
    Reader.receive.answer_next(:line(line))
  }

  // The stub above stands in for the reply to the RESEND, so the fake mustn't get that command.
  Reader.send.answer_next(:sent)
  expect session.collect(take started) fails :refused("LAMP")
  expect session.is_open() and Reader.plate is none
}

test "a fault that the reader doesn't stand by is taken for noise, and can't hold a read for ever" {
  var session = loaded()
  started = session.start(select("A1:A3"), :absorbance(450))
  Reader.receive.answer_next(:line("FAULT 0101"))
  expect describe(session.collect(take started)) == a1_to_a3
  expect after_read(Reader.commands) == "RESEND, RESEND A1 A2 A3, EJECT"

  session.load(:wells_96)
  with Reader = (Alarmist {}) {
    expect read_wells(edit session, select("A1:A3")) fails :incomplete(_)
  }
}

test "a connection that's lost during a read closes the session" {
  var session = loaded()
  started = session.start(select("A1:A3"), :absorbance(450))
  Reader.receive.answer_next(each(:closed, :malformed))
  expect session.collect(take started) fails :disconnected
  expect not session.is_open() and Reader.plate is none
  expect after_read(Reader.commands) == ""
}
