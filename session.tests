with platereader

fn open(options: Options = Options {}) -> Session {
  Session.open(Reader.dial(fake_instrument()), options)
}

test "a plate is loaded and ejected" {
  var session = open()
  session.load(:wells_384)
  expect Reader.plate == :wells_384
  session.eject()
  expect Reader.plate is none
  expect Reader.commands == ["HELLO 1", "LOAD 384", "EJECT"]
}

test "a call out of turn sends nothing" {
  var session = open()
  expect session.eject() fails :no_plate
  session.load(:wells_96)
  expect session.load(:wells_96) fails :plate_already_loaded
  expect Reader.commands == ["HELLO 1", "LOAD 96"]
}

test "closing a session ejects its plate" {
  var session = open()
  session.load(:wells_96)
  session.close()
  expect Reader.plate is none
}

test "a plate can't be loaded until the lid is closed" {
  var session = open()
  Reader.open_lid()
  expect session.load(:wells_96) fails :lid_open
  Reader.close_lid()
  expect session.load(:wells_96) succeeds
}

test "a reader serves one session at a time" {
  first = open()
  expect open() fails :refused("BUSY")
  first.close()
  expect open() succeeds
}

test "a reader that can't be reached says why" {
  Reader.dial.answer_next(:unreachable(:refused(:not_listening)))
  expect open() fails :unreachable(:refused(:not_listening))
}

test "a slow reply is waited for" {
  var session = open()
  Reader.stall(29s)
  expect session.load(:wells_96) succeeds
}

test "nothing more is sent once a reply is overdue, and the plate is ejected" {
  var session = open(Options { timeout: 2s })
  Reader.stall(3s)
  expect session.load(:wells_96) fails :stalled
  expect not session.is_open() and Reader.plate is none
  _ = tasks.sleep(5s)
  expect session.load(:wells_96) fails :disconnected
  expect session.eject() fails :disconnected
  expect Reader.commands == ["HELLO 1", "LOAD 96"]
}

test "noise and another command's reply aren't taken for the reply" {
  var session = open()
  for line in ["", "~#?", "OK HELLO", "WELL A1 0.5000"] { Reader.receive.answer_next(:line(line)) }
  Reader.open_lid()
  expect session.load(:wells_96) fails :lid_open
}

test "a script's own deadline isn't reported as a stall" {
  var session = open()
  Reader.stall()
  expect tasks.limit_waits(1s, () => session.load(:wells_96)) fails :canceled
}
