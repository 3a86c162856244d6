// Checks the fake reader itself, since users' tests are only as good as the faults that it injects.

import platereader { FakeReader, Link, Reader, Selection, fake_instrument }
import tasks
import ./support/helpers { loaded, open }

with platereader

test "the lid opens after a well that the reader also stalls after" {
  Reader.open_lid_after("A1")
  Reader.stall_after("A1", 1s)
  var session = loaded()
  started = session.start(Selection.whole_plate(:wells_96), :absorbance(450))
  expect session.collect(take started) fails :lid_open
}

fn dial() -> Link {
  :connected(link) = take Reader.dial(fake_instrument()) else panic("the fake accepts any dial")
  link
}

// Returns the next line, or none if there's none for an hour.
fn next_line(edit link: Link) -> Text? {
  :line(line) = tasks.limit_waits(1h, () => Reader.receive(edit link)) else return none
  line
}

fn ask(edit link: Link, command: Str) -> Text? {
  expect Reader.send(link, command) is :sent
  next_line(edit link)
}

fn dial_and_load() -> Link {
  var link = dial()
  for command in ["HELLO 1", "LOAD 96", "MODE ABS 450"] {
    expect ask(edit link, command) is some(reply) and reply.starts_with("OK ")
  }

  link
}

test "KEEP needs a read, ends its stream, and leaves the plate in" {
  var link = dial_and_load()
  expect ask(edit link, "KEEP") == "ERR KEEP STATE"
  expect ask(edit link, "READ A1 A2") == "OK READ"
  expect ask(edit link, "KEEP") == "OK KEEP"
  expect next_line(edit link) is none and Reader.plate == :wells_96
  expect ask(edit link, "RESEND A1") == "ERR RESEND STATE"
  expect ask(edit link, "KEEP") == "ERR KEEP STATE"
}

type Fault = drop | damage | open_lid | stall

test "each fault that's set for a well happens, whatever others are set for it" (
  faults: List<Fault>,
) {
  for fault in faults {
    match fault {
      :drop => Reader.drop_line("A1")
      :damage => Reader.damage_line("A1")
      :open_lid => Reader.open_lid_after("A1")
      :stall => Reader.stall_after("A1", 10s)
    }
  }

  var link = dial()
  for command in ["HELLO 1", "LOAD 96", "MODE ABS 450", "READ A1 A2"] {
    expect Reader.send(link, command) is :sent
    expect next_line(edit link) is some(reply) and reply.starts_with("OK ")
  }

  began = Clock.monotonic()
  if not faults.has(:drop) {
    expect next_line(edit link)
      == if faults.has(:damage) { "WELL A1 0.0100" } else { "WELL A1 0.0101" }
  }

  expect next_line(edit link)
    == if faults.has(:open_lid) { "FAULT LID_OPEN" } else { "WELL A2 0.0102" }
  expect (Clock.monotonic() - began >= 10s) == faults.has(:stall)
}

test "a read doesn't belong to a session on another fake reader" {
  var session = loaded()
  started = session.start(Selection.whole_plate(:wells_96), :absorbance(450))
  with Reader = FakeReader.new() {
    other = open() catch e { panic("{e}") }
    expect not other.owns(started)
  }

  session.abort(take started)
}

type Few = Int where 0 <= it <= 4

test "no two connections have the same id, on one fake reader or several" (dials: [Few; 3]) {
  var ids = List<platereader.LinkId>()
  for count in dials {
    with Reader = FakeReader.new() {
      for _ in 0..count {
        id = dial().id()
        expect not ids.has(id)
        ids.push(id)
      }
    }
  }
}

// Reads one well, and returns its line.
fn read_well(edit link: Link, mode: Str, name: Str) -> Text? {
  expect ask(edit link, "MODE {mode}") == "OK MODE"
  expect ask(edit link, "READ {name}") == "OK READ"
  line = next_line(edit link)
  expect ask(edit link, "KEEP") == "OK KEEP"
  line
}

test "each read takes the next reading from the list that applies, and the last repeats" {
  Reader.set_readings("A1", [:value(1), :over_range], :absorbance(450))
  Reader.set_readings("A1", [:value(7), :value(8), :value(9)])
  var link = dial_and_load()
  expect read_well(edit link, "ABS 450", "A1") == "WELL A1 1.0000"
  expect read_well(edit link, "ABS 620", "A1") == "WELL A1 7.0000"
  expect read_well(edit link, "ABS 620", "A2") == "WELL A2 0.0102"
  expect read_well(edit link, "ABS 450", "A1") == "WELL A1 OVER"
  expect read_well(edit link, "ABS 450", "A1") == "WELL A1 OVER"
  expect read_well(edit link, "FLUOR 450 528 0", "A1") == "WELL A1 8.0000"
  expect read_well(edit link, "ABS 620", "A1") == "WELL A1 9.0000"
  expect read_well(edit link, "ABS 620", "A1") == "WELL A1 9.0000"

  // This replaces the list for any measurement, and leaves the other.
  Reader.set_reading("A1", :value(5))
  expect read_well(edit link, "ABS 620", "A1") == "WELL A1 5.0000"
  expect read_well(edit link, "ABS 450", "A1") == "WELL A1 OVER"
}

test "a refused read or a RESEND takes no reading, and an aborted read takes one" {
  Reader.set_readings("A1", [:value(1), :value(2), :value(3)])
  var link = dial_and_load()
  expect ask(edit link, "READ A1 AF48") == "ERR READ SYNTAX"
  expect ask(edit link, "READ A1") == "OK READ"
  expect ask(edit link, "RESEND A1") == "OK RESEND"
  expect next_line(edit link) == "WELL A1 1.0000"
  expect ask(edit link, "ABORT") == "OK ABORT"
  expect ask(edit link, "LOAD 96") == "OK LOAD"
  expect read_well(edit link, "ABS 450", "A1") == "WELL A1 2.0000"
}

test "a measurement is refused every time, and the reader stays in the mode that it was in" {
  Reader.refuse_measurement(:absorbance(900), "RANGE")
  Reader.refuse_measurement(:fluorescence(excitation: 485, emission: 528, gain: 255), "GAIN")
  Reader.set_readings("A1", [:value(1)], :absorbance(450))
  var link = dial_and_load()
  for _ in 0..2 { expect ask(edit link, "MODE ABS 900") == "ERR MODE RANGE" }
  expect ask(edit link, "MODE FLUOR 485 528 255") == "ERR MODE GAIN"
  expect ask(edit link, "READ A1") == "OK READ"
  expect next_line(edit link) == "WELL A1 1.0000"
  expect ask(edit link, "MODE FLUOR 485 528 60") == "OK MODE"
}

test "the measurement lasts until the connection closes" {
  Reader.set_readings("A1", [:value(1)], :absorbance(450))
  var first = dial_and_load()
  for command in ["READ A1", "KEEP", "READ A1", "EJECT", "LOAD 96", "READ A1", "ABORT", "LOAD 96"] {
    expect ask(edit first, command) is some(reply) and reply.starts_with("OK ")
  }

  expect ask(edit first, "READ A1") == "OK READ"
  expect next_line(edit first) == "WELL A1 1.0000"
  Reader.hang_up(first.id())

  var second = dial()
  expect ask(edit second, "HELLO 1") == "OK HELLO" and ask(edit second, "LOAD 96") == "OK LOAD"
  expect ask(edit second, "READ A1") == "ERR READ STATE"
}

// Reads A1 and A2, and returns the stream's lines, with "stall" wherever one was 10 s in coming.
fn stream_of_read(edit link: Link) -> List<Text> {
  Reader.close_lid()
  expect ask(edit link, "READ A1 A2") == "OK READ"
  var lines = List<Text>()
  loop {
    began = Clock.monotonic()
    line = next_line(edit link) else break
    if Clock.monotonic() - began >= 10s { lines.push("stall") }
    lines.push(line)
  }

  expect ask(edit link, "KEEP") == "OK KEEP"
  lines
}

type AimedFault = drop | damage | open_lid | stall | drop_checksum | damage_checksum
type EarlyRead = Int where 1 <= it <= 3

test "a fault that's aimed at a read happens in that read, and in no other" (
  faults: List<(AimedFault, EarlyRead)>,
) {
  // Each line is due only once in a read, so the second time must be left unused.
  for (fault, in_read) in faults {
    match fault {
      :drop => Reader.drop_line("A1", 2, in_read)
      :damage => Reader.damage_line("A1", 2, in_read)
      :open_lid => Reader.open_lid_after("A1", in_read)
      :stall => Reader.stall_after("A1", 10s, in_read)
      :drop_checksum => Reader.drop_checksum(2, in_read)
      :damage_checksum => Reader.damage_checksum(2, in_read)
    }
  }

  var link = dial_and_load()
  for number in 1..=4 {
    due = faults.filter(((_, in_read)) => in_read == number).map(((fault, _)) => fault)
    var expected = List<Text>()
    if not due.has(:drop) {
      expected.push(if due.has(:damage) { "WELL A1 0.0100" } else { "WELL A1 0.0101" })
    }

    if due.has(:stall) { expected.push("stall") }
    expected.push(if due.has(:open_lid) { "FAULT LID_OPEN" } else { "WELL A2 0.0102" })
    if not due.has(:open_lid) and not due.has(:drop_checksum) {
      expected.push(if due.has(:damage_checksum) { "END b6fd4860" } else { "END b6fd4869" })
    }

    expect stream_of_read(edit link) == expected
  }
}

test "reads are counted across sessions, and one that's refused isn't counted" {
  Reader.drop_line("A1", in_read: 2)
  var first = dial_and_load()
  expect read_well(edit first, "ABS 450", "A1") == "WELL A1 0.0101"
  Reader.hang_up(first.id())

  var second = dial_and_load()
  Reader.open_lid()
  expect ask(edit second, "READ A1") == "ERR READ LID_OPEN"
  expect stream_of_read(edit second).first() == "WELL A2 0.0102"
}

test "a fault that's aimed at a read adds to the same fault that isn't" {
  Reader.drop_line("A1")
  Reader.drop_line("A1", in_read: 1)
  Reader.stall_after("A2", 6s)
  Reader.stall_after("A2", 6s, in_read: 1)
  var link = dial_and_load()
  expect stream_of_read(edit link) == ["WELL A2 0.0102", "stall", "END b6fd4869"]
  expect stream_of_read(edit link) == ["WELL A2 0.0102", "END b6fd4869"]
  expect stream_of_read(edit link) == ["WELL A1 0.0101", "WELL A2 0.0102", "END b6fd4869"]
}
