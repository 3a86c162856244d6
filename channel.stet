// Sends commands one at a time, and waits for each one's reply.

must only panic explicitly

import tasks
import ./errors { Error }
import ./platereader { Link, LinkId, Reader }
import ./protocol { Command, Line, Measurement }

// Hanging up makes the reader eject its plate, so that happens however a connection is let go.
unique type Connection { link: Link, id: LinkId } cleanup Reader.hang_up(id)

// A channel that has its connection has no command that awaits a reply.
pub unique type Channel {
  connection: Connection?,
  timeout: Duration,
  // The measurement that the reader holds, which is that of the last MODE that it accepted.
  pub readonly measurement: Measurement? = none,
}
  // It never closes without hanging up, and never opens again.
  claim every method {
    if @is_open() {
      (old self).is_open()
    } else {
      not (old self).is_open() or Reader.hang_up called
    }
  }
  claim every method except [ask] { @measurement == old @measurement }

pub fn Channel.new(take link: Link, timeout: Duration) -> Channel {
  id = link.id()
  Channel { connection: Connection { link, id }, timeout }
}

pub fn Channel.is_open(self) -> Bool { @connection is not none }

pub fn Channel.close(edit self) { @connection = none }

// Sends a command, and fails unless the reader accepts it.
pub fn Channel.ask(edit self, command: Command) fails Error {
  // It sends one command at most, and none if an earlier one went unanswered.
  claim Reader.send.calls.size <= 1
  claim if not (old self).is_open() { Reader.send never called and not @is_open() }

  // The channel stays open only if that command was sent, and then answered.
  claim before Reader.receive(_) { Reader.send returned :sent }
  claim if @is_open() {
    last Reader.receive returned :line(text)
      and protocol.parse_line(text) is some(line)
      and answers(line, command)
  }

  // It succeeds only if this very command was sent, and accepted.
  claim before Reader.send(_, line) { line == command.line() }
  claim if succeeds {
    @is_open()
      and last Reader.receive returned :line(text)
      and protocol.parse_line(text) is some(:accepted(_))
  }

  // A command that the reader accepts doesn't fail.
  claim if last Reader.receive returned :line(text)
      and protocol.parse_line(text) == :accepted(command.verb()) {
    succeeds
  }

  // A refusal is the one failure that leaves the channel open, and is reported by the reader's
  // code.
  claim if last Reader.receive returned :line(text)
      and protocol.parse_line(text) is some(:refused(verb, _))
      and verb == command.verb() {
    @is_open()
  }

  claim if fails error {
    if @is_open() {
      last Reader.receive returned :line(text)
        and protocol.parse_line(text) is some(:refused(_, code))
        and if code == "LID_OPEN" {
          error is :lid_open
        } else {
          error is :refused(given) and given == code
        }
    } else {
      error is :stalled | :disconnected | :canceled
    }
  }

  // The record of the reader's measurement follows each MODE that it accepts, and nothing else.
  claim if succeeds and command is :mode(accepted) {
    @measurement == accepted
  } else {
    @measurement == old @measurement
  }

  // The connection is only put back after the reply, so every failure before then hangs up.
  var connection = @connection.take() else fail Error.disconnected
  match tasks.limit_waits(@timeout, () => Reader.send(connection.link, command.line())) {
    :sent => {}
    :closed | :malformed => fail Error.disconnected
    :timed_out | :canceled => fail interruption()
  }

  reply = wait_for(edit connection.link, @timeout, line => answers(line, command))
  @connection = connection
  if reply is :refused(_, code) { fail errors.from_code(code) }
  if command is :mode(measurement) { @measurement = measurement }
}

// Waits for a line of a stream, and returns none if none that's wanted comes in time.
pub fn Channel.listen(edit self, is_wanted: fn(Line) -> Bool) -> Line? fails Error {
  claim if fails { fails :canceled or (fails :disconnected and not @is_open()) }
  claim if not fails :disconnected { @is_open() }

  edit connection = @connection else fail Error.disconnected
  wait_for(edit connection.link, @timeout, is_wanted) catch e {
    if e is :stalled { return none }
    if e is :disconnected { @close() }
    fail e
  }
}

fn answers(line: Line, command: Command) -> Bool {
  claim result == match line {
    :accepted(verb) | :refused(verb, _) => verb == command.verb()
    :well(_, _) | :end(_) | :fault(_) => false
  }

  line is :accepted(verb) | :refused(verb, _) and verb == command.verb()
}

// Skips lines until one is wanted. They all share the time, so that noise can't keep it waiting.
fn wait_for(edit link: Link, timeout: Duration, is_wanted: fn(Line) -> Bool) -> Line fails Error {
  found = tasks.limit_waits(timeout, () => {
    loop {
      match Reader.receive(edit link) {
        :line(text) => if protocol.parse_line(text) is some(line) and is_wanted(line) {
          return some(line)
        }
        :closed | :malformed => fail Error.disconnected
        :timed_out | :canceled => return none
      }
    }
  })

  found else fail interruption()
}

// A caller's own deadline looks like any other timeout, and mustn't be blamed on the reader.
fn interruption() -> Error {
  if tasks.is_canceled() { :canceled } else { :stalled }
}
