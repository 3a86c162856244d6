import backoff
import error
import grants { FakePeer }
import tls

with Net = FakePeer {}, Tls = tls.Off {}

fn instrument() -> grants.Peer { grants.peer_plaintext("reader.example", 5025) }

fn connect() -> Link {
  :connected(link) = take Reader.dial(instrument()) else panic("the fake accepts every connection")
  link
}

test "Tcp sends a line with its ending, and hangs up" {
  with Reader = (Tcp {}) {
    link = connect()
    expect Reader.send(link, "LOAD 96") is :sent
    Reader.hang_up(link.id())
  }

  expect Net.sent.utf8_lossy() == "LOAD 96\n"
  expect Net.open == 0
}

// Returns the lines that Tcp passes on, when these pieces arrive one after another.
fn lines_from(pieces: [Text]) -> List<Text> {
  Net.later_replies = pieces.map(piece => copy piece.bytes)
  var lines = List<Text>()
  with Reader = (Tcp {}) {
    var link = connect()
    while Reader.receive(edit link) is :line(line) { lines.push(line) }
    expect Reader.receive(edit link) is :closed
  }

  lines
}

// Cuts a text into two pieces, so many bytes from its end.
fn in_two(text: Str, from_end: Int) -> List<Text> {
  [text.first_bytes(text.size - from_end), text.last_bytes(from_end)]
}

test "Tcp joins pieces into lines, and skips one that's too long or unfinished" {
  lines =
    lines_from(["OK RE", "AD\r\nWELL A1 0.", "5000\n{"x".repeat(5000)}\nEND 0a1b2c3d\nWELL A2 1.2"])

  expect lines == ["OK READ", "WELL A1 0.5000", "END 0a1b2c3d"]
}

test "Tcp passes on a line of 256 bytes, with either ending" {
  ending = each("\n", "\r\n")
  longest = "ERR MODE {"X".repeat(247)}"
  Net.incoming = copy "{longest}{ending}".bytes
  with Reader = (Tcp {}) {
    var link = connect()
    expect Reader.receive(edit link) is :line(line) and line == longest
  }
}

test "Tcp skips a line that has more than 257 bytes before its LF, wherever it's cut" {
  line = "x".repeat(each(255, 256, 257, 258, 259, 5000))
  carriage_return = each("", "\r")
  expect lines_from(in_two("{line}{carriage_return}\n", each(1..=4)))
    == if line.size + carriage_return.size <= 257 { [line] } else { [] }
}

test "Tcp finds a reply in the last 258 bytes of a line that's too long, wherever it's cut" {
  reply = "ERR MODE ".pad_end(each(256..=259), 'X')
  carriage_return = each("", "\r")
  lines = lines_from(in_two("{"x".repeat(5000)}{reply}{carriage_return}\n", each(1..=4)))
  if reply.size + carriage_return.size <= 258 {
    expect lines is [line] and line.ends_with(reply)
  } else {
    expect lines == []
  }
}

test "Tcp says why it couldn't connect" {
  Net.connect.answer_next(:refused(:not_listening))
  with Reader = (Tcp {}) {
    expect Reader.dial(instrument()) is :unreachable(:refused(:not_listening))
  }
}

test "a session over Tcp hangs up on a reader that doesn't reply" {
  Net.incoming = copy "OK HELLO\nOK LO".bytes
  Net.stays_open = true
  with Reader = (Tcp {}) {
    var session = Session.open(Reader.dial(instrument()))
    expect session.load(:wells_96) fails :stalled
    expect session.load(:wells_96) fails :disconnected
  }

  expect Net.sent.utf8_lossy() == "HELLO 1\nLOAD 96\n" and Net.open == 0
}

test "a session over Tcp notices that its command couldn't be written" {
  Net.write.answer_next(:closed)
  with Reader = (Tcp {}) {
    expect Session.open(Reader.dial(instrument())) fails :disconnected
  }

  expect Net.open == 0
}

test "a session over Tcp hangs up if its command's write is overdue" {
  Net.write.answer_next(each(:timed_out, :canceled))
  with Reader = (Tcp {}) {
    expect Session.open(Reader.dial(instrument())) fails :stalled
  }

  expect Net.read never called and Net.open == 0
}

test "a session over Tcp notices a read that broke" {
  Net.incoming = copy "OK HELLO\n".bytes
  Net.read.answer_next(each(:closed, :malformed))
  with Reader = (Tcp {}) {
    expect Session.open(Reader.dial(instrument())) fails :disconnected
  }

  expect Net.open == 0
}

test "Tcp doesn't take an interrupted read for a closed connection" {
  Net.read.answer_next(:canceled)
  with Reader = (Tcp {}) {
    var link = connect()

    // This task wasn't canceled itself, so it sees the provider's :canceled as :timed_out.
    expect Reader.receive(edit link) is :timed_out
  }
}

test "Tcp tells its connections apart" {
  with Reader = (Tcp {}) {
    first = connect()
    second = connect()
    expect first.id() != second.id()
  }
}

test "a read over Tcp recovers a line that was damaged into bytes that aren't text" {
  Net.later_replies = [
    copy "OK HELLO\nOK LOAD\nOK MODE\nOK READ\n".bytes,
    concat(["WELL A1 0.5", [0xff, 0x00], "0\nEND 3500c2c2\n"]),
    copy "OK RESEND\nWELL A1 0.5000\nEND 3500c2c2\nOK EJECT\n".bytes,
  ]
  var wells = Selection.new(:wells_96)
  wells.add("A1")
  with Reader = (Tcp {}) {
    var session = Session.open(Reader.dial(instrument()))
    session.load(:wells_96)
    started = session.start(wells, :absorbance(450))
    expect session.collect(take started).get("A1") == :value(0.5)
  }

  expect Net.sent.utf8_lossy() == "HELLO 1\nLOAD 96\nMODE ABS 450\nREAD A1\nRESEND A1\nEJECT\n"
}

test "a command over Tcp counts as a side effect, so that a caller's retry doesn't repeat it" {
  with Reader = (Tcp {}) {
    link = connect()
    backoff.retry(() => {
      _ = Reader.send(link, "LOAD 96")
      fail error.new(503, "try again")
    }) catch _ {}
  }

  expect Net.sent.utf8_lossy() == "LOAD 96\n"
}
