// Reads under generated and simulated faults, through the names that a user sees. The fake itself
// fails any test in which a command is sent while another awaits its reply.

import platereader {
  Error, Format, Measurement, ReadNumber, Reader, Reading, Results, Series, SeriesTable, Session,
  Value, Well,
}
import tasks
import ./support/helpers { at_gain, is_usual, loaded, open, read_wells, select }
import ./support/stubs { Freezer, Laggard }

with platereader

// With so few wells, the steps often name the same one.
type Spot = Int where 0 <= it < 4
const spot_names: List<Text> = ["A1", "Z48", "AA1", "AF48"]

type Times = Int where 1 <= it <= 5
type Seconds = Int where 0 <= it <= 90

type Fault =
  | drop(Spot, Times)
  | drop_checksum(Times)
  | damage(Spot, Times)
  | damage_checksum(Times)
  | open_lid(Spot)
  | stall(Spot, Seconds)

fn arrange(fault: Fault, in_read: ReadNumber? = none) {
  match fault {
    :drop(spot, times) => Reader.drop_line(spot_names[spot], times, in_read)
    :drop_checksum(times) => Reader.drop_checksum(times, in_read)
    :damage(spot, times) => Reader.damage_line(spot_names[spot], times, in_read)
    :damage_checksum(times) => Reader.damage_checksum(times, in_read)
    :open_lid(spot) => Reader.open_lid_after(spot_names[spot], in_read)
    :stall(spot, seconds) => Reader.stall_after(spot_names[spot], 1s * seconds, in_read)
  }
}

fn read_plate(edit session: Session, names: [Text]) -> Results {
  session.load(:wells_1536)
  read_wells(edit session, select(names.join(" "), :wells_1536))
}

fn by_name(table: Results) -> Map<Text, Reading> {
  Map.of_pairs(table.readings.map((well, reading) => (well.name(), reading)))
}

// Gives the fake these readings, and returns the table that a read of those wells should give.
fn fill_plate(contents: [(Spot, Reading)]) -> Map<Text, Reading> {
  var expected = Map<Text, Reading>()
  for (spot, reading) in contents {
    Reader.set_reading(spot_names[spot], reading)
    expected[spot_names[spot]] = reading
  }

  expected
}

test "a read gives just what was measured or fails, and the plate comes out" (
  contents: List<(Spot, Reading)>,
  faults: List<Fault>,
) {
  expected = fill_plate(contents)
  for fault in faults { arrange(fault) }
  var session = open()
  table = read_plate(edit session, expected.keys()) catch _ {
    expect not faults.is_empty() and Reader.plate is none
    return
  }

  expect by_name(table) == expected and Reader.plate is none
}

type FewTimes = Int where 0 <= it <= 3

test "a read survives any lines being dropped up to three times" (
  contents: List<(Spot, Reading)>,
  drops: [FewTimes; 5],
) {
  expected = fill_plate(contents)
  for spot, name in spot_names { Reader.drop_line(name, drops[spot]) }
  Reader.drop_checksum(drops[4])
  var session = open()
  expect by_name(read_plate(edit session, expected.keys())) == expected
}

// Returns none if the script fails.
fn run_script(names: [Text]) -> Map<Text, Reading>? {
  {
    var session = open()
    by_name(read_plate(edit session, names))
  } catch _ {
    none
  }
}

test "whatever calls are lost or late, no table is wrong and no plate is left in" {
  expected = fill_plate([(0, :value(1.5)), (2, :over_range), (3, :value(-0.25))])
  Reader.drop_line("AA1")
  table = simulate(() => run_script(expected.keys()))
  expect table is none or table == expected
  expect Reader.plate is none
}

// A place in a block, which is taken modulo its size.
type Place = u16

test "a block of any size survives a damaged line and some dropped ones" (
  format: Format,
  corner: Well,
  opposite: Well,
  damaged: Place,
  dropped: [Place; 3],
) {
  wells = select("{moved_onto(format, corner)}:{moved_onto(format, opposite)}", format)
  chosen = wells.wells()
  Reader.damage_line(chosen[Int(damaged) % chosen.size].name(), times: 2)
  for place in dropped { Reader.drop_line(chosen[Int(place) % chosen.size].name()) }

  var session = loaded(format)
  expect is_usual(read_wells(edit session, wells), wells)
}

fn moved_onto(format: Format, well: Well) -> Well {
  Well { row: (well.row - 1) % format.rows + 1, column: (well.column - 1) % format.columns + 1 }
}

test "scripts that compete for one reader each get their own wells" {
  expected = fill_plate([(0, :value(1)), (1, :value(2)), (2, :value(3))])
  tables = simulate(only: [], () => tasks.map(expected.keys(), name => {
    // A script that finds the reader busy tries again.
    for _ in 0..5 {
      if run_script([name]) is some(table) { return table }
      _ = tasks.sleep(1s)
    }

    Map<Text, Reading>()
  }))

  expect tables == expected.map((name, reading) => Map.of_pairs([(name, reading)]))
  expect Reader.plate is none
}

// Returns how a script ends if the reader freezes after so many waits.
fn frozen_script(waits: Int) -> Text {
  with Reader = (Freezer { waits_left: waits }) {
    {
      var session = open()
      _ = read_plate(edit session, ["A1"])
      "finished"
    } catch e {
      match e {
        platereader.Error(:canceled) => "canceled"
        platereader.Error(:not_ejected(_)) => "not ejected"
        else => "{e}"
      }
    }
  }
}

test "whichever wait a script is stopped in, the reader isn't blamed and the plate comes out" {
  Reader.drop_line("A1")

  // The read is in hand after 13 waits, from the dial to the resent line, and is ejected after 15.
  waits = each(0..=15)
  ending = if each(true, false) {
    tasks.limit_waits(1s, () => frozen_script(waits))
  } else {
    tasks.race(() => frozen_script(waits), () => tasks.sleep(1s)).0
  }

  expect ending
    == if waits < 13 { "canceled" } else if waits < 15 { "not ejected" } else { "finished" }
  expect Reader.plate is none
}

const measurements: List<Measurement> = [:absorbance(450), at_gain(60)]

// No two are the same, so a value can't pass for another well's or another read's.
fn measured(spot: Int, cycle: Int, at: Int) -> Reading {
  :value(Value.units(100 * cycle + 10 * at + spot))
}

// Sets the fake up for a series of four reads, and returns it.
fn prepare_series(interval: Duration) -> Series {
  for spot, name in spot_names {
    for at, measurement in measurements {
      Reader.set_readings(name, [measured(spot, 0, at), measured(spot, 1, at)], measurement)
    }
  }

  Series { wells: select(spot_names.join(" "), :wells_1536), measurements, cycles: 2, interval }
}

fn expect_true_tables(tables: [SeriesTable]) {
  for number, table in tables {
    (cycle, at) = (number / 2, number % 2)
    expect table.cycle == cycle and table.measurement == measurements[at]
    expect table.results.readings.values() == List.filled_by(4, spot => measured(spot, cycle, at))
  }
}

// Runs a series and checks its tables. It returns how many tables there were, and any failure.
fn check_series(edit session: Session, series: Series, keep_plate: Bool) -> (Int, Error?) {
  results = session.read_series(series, keep_plate) catch e {
    expect_true_tables(e.finished.tables)
    return (e.finished.tables.size, e.cause)
  }

  expect_true_tables(results.tables)
  expect results.tables.size == 4
  (results.tables.size, none)
}

// Counts the reads that the driver tried to end as it ends one that worked.
fn reads_finished() -> Int {
  var count = 0, is_reading = false
  for call in Reader.send.calls {
    line = call.args.line
    if is_reading and (line == "KEEP" or line == "EJECT") { count += 1 }
    is_reading = line.starts_with("READ ") or line.starts_with("RESEND")
  }

  count
}

type OneOfFour = Int where 1 <= it <= 4

test "a series gives every table that was finished, each with just its own read's values" (
  faults: List<(Fault, OneOfFour?)>,
  keep_plate: Bool,
) {
  series = prepare_series(interval: 40s)
  for (fault, in_read) in faults { arrange(fault, in_read) }
  var session = loaded(:wells_1536)
  (tables, failure) = check_series(edit session, series, keep_plate)
  expect tables == reads_finished()
  expect failure is none or not faults.is_empty()
  expect (Reader.plate is not none) == (keep_plate and failure is none)
}

test "whatever calls are lost or late, a series' tables are true and no plate is left in" {
  series = prepare_series(interval: 40s)
  Reader.drop_line("AA1", in_read: 2)
  keep_plate = each(false, true)
  simulate(() => {
    var session = loaded(:wells_1536) catch _ { return }
    (tables, failure) = check_series(edit session, series, keep_plate)
    expect tables == reads_finished()
    expect (Reader.plate is not none) == (keep_plate and failure is none)
  })

  expect Reader.plate is none
}

test "whichever wait a series is stopped in, it's canceled and gives the tables that it had" {
  series = prepare_series(interval: 0s)
  keep_plate = each(false, true)
  var session = loaded(:wells_1536)

  // Each read takes 11 waits, and its table is in hand after 9 of them.
  waits = each(0..=44)
  (tables, failure) = with Reader = (Freezer { waits_left: waits }) {
    if each(true, false) {
      tasks.limit_waits(1s, () => check_series(edit session, series, keep_plate))
    } else {
      tasks.race(() => check_series(edit session, series, keep_plate), () => tasks.sleep(1s)).0
    }
  }

  expect tables == (waits + 2) / 11
  expect if waits < 44 { failure is :canceled } else { failure is none }
  expect (Reader.plate is not none) == (keep_plate and failure is none)
}

test "a series that's canceled while the reader is slow to keep the plate still ejects it" {
  series = prepare_series(interval: 0s)
  var session = loaded(:wells_1536)
  slow_read = each(1..=4)
  (tables, failure) = with Reader = (Laggard { verb: "KEEP", only_nth: slow_read }) {
    tasks.limit_waits(1s, () => check_series(edit session, series, keep_plate: true))
  }

  expect tables == slow_read and failure is :canceled
  expect Reader.commands.last_items(2) == ["KEEP", "EJECT"]
  expect Reader.plate is none and session.is_open()
}

test "another script can't get at the reader between a series' cycles" {
  series = prepare_series(interval: 40s)
  var session = loaded(:wells_1536)
  (outcome, intruders) = simulate(
    only: [],
    () => tasks.all(
      () => check_series(edit session, series, keep_plate: false),
      () => tasks.map([0s, 20s, 40s], delay => {
        _ = tasks.sleep(delay)
        run_script(["A1"])
      }),
    ),
  )

  expect outcome.0 == 4 and intruders.all(table => table is none)
}
