// Reads over Tcp whose bytes are damaged on the way. Wire fails any test in which a command is sent
// while another awaits its reply.

import grants
import platereader { Format, Options, Reader, Reading, Results, Selection, Series, Session, Value }
import tls
import ./wire { Wire }

with Net = Wire.new(), Tls = tls.Off {}, Reader = platereader.Tcp {}

fn loaded(format: Format = :wells_96, options: Options = Options {}) -> Session {
  var session = Session.open(Reader.dial(grants.peer_plaintext("reader.example", 5025)), options)
  session.load(format)
  session
}

fn a1_to(last: Str) -> Selection {
  var wells = Selection.new(:wells_96)
  wells.add_block("A1", last)
  wells
}

fn read_wells(edit session: Session, wells: Selection) -> Results {
  started = session.start(wells, :absorbance(450))
  session.collect(take started)
}

fn is_right(table: Results, wells: Selection) -> Bool {
  table.readings.keys() == wells.wells()
    and table.readings.all(
      (well, reading) => reading == :value(Value.units(well.row * 100 + well.column))
    )
}

fn commands_after_load() -> Text { Net.commands[2..].join(", ") }

fn expect_three_right_tables() {
  wells = a1_to("A3")
  var session = loaded()
  run = session.read_series(Series {
    wells,
    measurements: [:absorbance(450)],
    cycles: 3,
    interval: 0s,
  })

  expect run.tables.size == 3 and run.tables.all(table => is_right(table.results, wells))
}

test "a series goes on if the LF after its first stream's END is changed or lost" {
  Net.damage = [(1, :byte(from_end: 0, becomes: each(some(u8('*')), none)))]
  expect_three_right_tables()
  expect commands_after_load()
    == "MODE ABS 450, READ A1 A2 A3, RESEND, KEEP, READ A1 A2 A3, KEEP, READ A1 A2 A3, EJECT"
}

test "a series doesn't even wait if that happens to a stream that it asked for again" {
  Net.damage = [(1, :text("WELL A2 0.0102\n", "")), (2, :byte(from_end: 0, becomes: '*'))]
  began = Clock.monotonic()
  expect_three_right_tables()
  expect Clock.monotonic() - began < 1s
  expect commands_after_load()
    == "MODE ABS 450, READ A1 A2 A3, RESEND A2, KEEP, READ A1 A2 A3, KEEP, READ A1 A2 A3, EJECT"
}

test "an open lid is reported even if the LF after its FAULT is changed" {
  Net.lid_opens_after = "A1"
  Net.damage = [(1, :byte(from_end: 0, becomes: '*'))]
  var session = loaded()
  expect read_wells(edit session, a1_to("A3")) fails :lid_open
  expect session.is_open()
  expect commands_after_load() == "MODE ABS 450, READ A1 A2 A3, RESEND A2 A3, ABORT"
}
