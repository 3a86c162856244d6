// Readers that misbehave in ways that the fake can't. Each passes the rest of its calls on to the
// reader outside it, as in `with Reader = (Garbler { verb: "KEEP" }) { … }`.

import grants
import platereader { Link, Reader }
import tasks

// Garbles each command that has this verb, so that the reader refuses it with SYNTAX.
pub data Garbler { verb: Text }

pub Garbler is Reader {
  forward dial, receive, hang_up

  fn send(self, link: Link, line: Str) -> Reader.send {
    if line.starts_with(@verb) { Reader.send(link, "{@verb} ?") } else { Reader.send(link, line) }
  }
}

// Takes 3 s to pass on each command that has this verb, or just the nth of them, counting from 1.
pub data Laggard { verb: Text, only_nth: Int? = none, seen: Int = 0 }

pub Laggard is Reader {
  forward dial, receive, hang_up

  fn send(edit self, link: Link, line: Str) -> Reader.send {
    if line.starts_with(@verb) {
      @seen += 1
      if @only_nth is none or @only_nth == @seen { _ = tasks.sleep(3s) }
    }

    Reader.send(link, line)
  }
}

// Never takes a command, like a reader that has stopped reading from its connection.
pub data Clog {}

pub Clog is Reader {
  forward dial, receive, hang_up

  fn send(self, _link: Link, _line: Str) -> Reader.send {
    if tasks.sleep(24h) is :woke { :closed } else { :timed_out }
  }
}

// Repeats one line every second, in place of whatever the reader sends.
pub data Babbler { line: Text }

pub Babbler is Reader {
  forward dial, send, hang_up

  fn receive(self, edit _link: Link) -> Reader.receive {
    if tasks.sleep(1s) is :woke { :line(@line) } else { :canceled }
  }
}

// Turns each line of a stream into a fault, though the reader has none.
pub data Alarmist {}

pub Alarmist is Reader {
  forward dial, send, hang_up

  fn receive(self, edit link: Link) -> Reader.receive {
    answer = Reader.receive(edit link)
    if answer is :line(line) and not line.starts_with("OK ") { :line("FAULT LAMP") } else { answer }
  }
}

// Never connects, like a reader that's switched off. As with Tcp, the dial gives the same answer
// whether its own 10 s ran out or its caller's time did.
pub data BlackHole {}

pub BlackHole is Reader {
  forward send, receive, hang_up

  fn dial(self, _instrument: grants.Peer) -> Reader.dial {
    _ = tasks.sleep(10s)
    :unreachable(:timed_out)
  }
}

// Passes on so many waits, and then sits out each one until it's interrupted.
pub data Freezer { waits_left: Int }

fn Freezer.freezes(edit self) -> Bool {
  @waits_left -= 1
  @waits_left < 0 and tasks.sleep(24h) is not :woke
}

pub Freezer is Reader {
  forward hang_up

  // Tcp reports an interrupted dial in one of these ways.
  fn dial(edit self, instrument: grants.Peer) -> Reader.dial {
    if not @freezes() { return Reader.dial(instrument) }
    :unreachable(if tasks.cancel_reason() is :timed_out { :timed_out } else { :canceled })
  }

  fn send(edit self, link: Link, line: Str) -> Reader.send {
    if @freezes() { :canceled } else { Reader.send(link, line) }
  }

  fn receive(edit self, edit link: Link) -> Reader.receive {
    if @freezes() { :canceled } else { Reader.receive(edit link) }
  }
}
