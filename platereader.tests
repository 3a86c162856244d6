import grants { FakePeer }
import tls

with Net = FakePeer {}, Tls = tls.Off {}

fn instrument() -> grants.Peer { grants.peer_plaintext("reader.example", 5025) }

fn connect() -> Link {
  :connected(link) = take Reader.dial(instrument()) else panic("the fake accepts every connection")
  link
}

test "Tcp sends a line with its ending, and hangs up" {
  with Reader = (Tcp {}) {
    link = connect()
    expect Reader.send(link, "LOAD 96") is :sent
    Reader.hang_up(link.id())
  }

  expect Net.sent.utf8_lossy() == "LOAD 96\n"
  expect Net.open == 0
}

test "Tcp joins pieces into lines, and skips one that's too long or unfinished" {
  Net.later_replies = [
    "OK RE",
    "AD\r\nWELL A1 0.",
    "5000\n{"x".repeat(5000)}\nEND 0a1b2c3d\nWELL A2 1.2",
  ].map(piece => copy piece.bytes)
  var lines = List<Text>()
  with Reader = (Tcp {}) {
    var link = connect()
    while Reader.receive(edit link) is :line(line) { lines.push(line) }
    expect Reader.receive(edit link) is :closed
  }

  expect lines == ["OK READ", "WELL A1 0.5000", "END 0a1b2c3d"]
}

test "Tcp says why it couldn't connect" {
  Net.connect.answer_next(:refused(:not_listening))
  with Reader = (Tcp {}) {
    expect Reader.dial(instrument()) is :unreachable(:refused(:not_listening))
  }
}

test "a session over Tcp hangs up on a reader that doesn't reply" {
  Net.incoming = copy "OK HELLO\nOK LO".bytes
  Net.stays_open = true
  with Reader = (Tcp {}) {
    var session = Session.open(Reader.dial(instrument()))
    expect session.load(:wells_96) fails :stalled
    expect session.load(:wells_96) fails :disconnected
  }

  expect Net.sent.utf8_lossy() == "HELLO 1\nLOAD 96\n" and Net.open == 0
}

test "a session over Tcp notices that its command couldn't be written" {
  Net.write.answer_next(:closed)
  with Reader = (Tcp {}) {
    expect Session.open(Reader.dial(instrument())) fails :disconnected
  }

  expect Net.open == 0
}
