// When a read sends MODE and when it leaves it out, through the names that a user sees.

import platereader { Measurement, Reader, Reading, Series, SeriesResults, Session, Value }
import ./support/helpers {
  a1_to_a3, after_load, after_read, at_gain, count_sent, describe, loaded, nearest_second,
  read_wells, select, series_of,
}
import ./support/stubs { Garbler, Laggard }

with platereader

fn read_a1(edit session: Session, measurement: Measurement, keep_plate: Bool = false) -> Reading? {
  read_wells(edit session, select("A1"), measurement, keep_plate).readings.values().first()
}

fn seconds_of(run: SeriesResults) -> List<Int> {
  run.tables.map(table => nearest_second(table.elapsed))
}

fn readings_of(run: SeriesResults) -> List<Reading> {
  run.tables.flat_map(table => table.results.readings.values())
}

test "a series with one measurement sets it once" {
  Reader.set_readings("A1", [:value(0.1), :value(0.2), :value(0.3)], :absorbance(450))
  var session = loaded()
  run = session.read_series(series_of("A1", [450], cycles: 3))
  expect readings_of(run) == [:value(0.1), :value(0.2), :value(0.3)]
  expect seconds_of(run) == [0, 60, 120]
  expect after_load(Reader.commands) == "MODE ABS 450, READ A1, KEEP, READ A1, KEEP, READ A1, EJECT"
}

test "a series with two measurements sets one before every read" {
  var session = loaded()
  _ = session.read_series(series_of("A1", [450, 620], cycles: 2))
  expect after_load(Reader.commands)
    == "MODE ABS 450, READ A1, KEEP, MODE ABS 620, READ A1, KEEP, "
      + "MODE ABS 450, READ A1, KEEP, MODE ABS 620, READ A1, EJECT"
}

test "a measurement isn't set again for another plate and other wells" {
  var session = loaded()
  _ = read_a1(edit session, :absorbance(450))
  session.load(:wells_1536)
  started = session.start(select("AF48", :wells_1536), :absorbance(450))
  expect session.collect(take started).get("AF48") == :value(0.3248)
  expect after_load(Reader.commands) == "MODE ABS 450, READ A1, EJECT, LOAD 1536, READ AF48, EJECT"
}

test "another gain is another measurement" {
  var session = loaded()
  _ = read_a1(edit session, at_gain(100), keep_plate: true)
  _ = read_a1(edit session, at_gain(60), keep_plate: true)
  _ = read_a1(edit session, at_gain(60))
  expect after_load(Reader.commands)
    == "MODE FLUOR 485 528 100, READ A1, KEEP, MODE FLUOR 485 528 60, READ A1, KEEP, READ A1, EJECT"
}

test "a measurement isn't set again after a read that was aborted" {
  var session = loaded()
  started = session.start(select("A1"), :absorbance(450))
  session.abort(take started)
  session.load(:wells_96)
  _ = read_a1(edit session, :absorbance(450))
  expect after_load(Reader.commands) == "MODE ABS 450, READ A1, ABORT, LOAD 96, READ A1, EJECT"
}

test "a measurement isn't set again after a read that failed" {
  Reader.open_lid_after("A1")
  var session = loaded()
  expect read_a1(edit session, :absorbance(450)) fails :lid_open
  Reader.close_lid()
  session.load(:wells_96)
  _ = read_a1(edit session, :absorbance(450))
  expect after_load(Reader.commands) == "MODE ABS 450, READ A1, ABORT, LOAD 96, READ A1, EJECT"
}

fn set_two_wavelengths() {
  Reader.set_readings("A1", [:value(1.2)], :absorbance(450))
  Reader.set_readings("A1", [:value(0.05)], :absorbance(620))
}

test "a series doesn't set the measurement of the single read before it" {
  set_two_wavelengths()
  var session = loaded()
  _ = read_a1(edit session, :absorbance(450), keep_plate: true)
  run = session.read_series(series_of("A1", [450, 620], cycles: 1))
  expect readings_of(run) == [:value(1.2), :value(0.05)]
  expect after_load(Reader.commands)
    == "MODE ABS 450, READ A1, KEEP, READ A1, KEEP, MODE ABS 620, READ A1, EJECT"
}

test "a new session sets the measurement again" {
  var first = loaded()
  _ = read_a1(edit first, :absorbance(450))
  first.close()
  var second = loaded()
  _ = read_a1(edit second, :absorbance(450))
  expect after_load(Reader.commands)
    == "MODE ABS 450, READ A1, EJECT, HELLO 1, LOAD 96, MODE ABS 450, READ A1, EJECT"
}

// Has the reader refuse a READ with each of these measurements.
fn try_with_lid_open(edit session: Session, measurements: [Measurement]) {
  Reader.open_lid()
  for measurement in measurements { expect read_a1(edit session, measurement) fails :lid_open }
  Reader.close_lid()
}

test "a plate isn't read with the measurement that a refused read left behind" {
  set_two_wavelengths()
  var session = loaded()
  _ = read_a1(edit session, :absorbance(450), keep_plate: true)
  try_with_lid_open(edit session, [:absorbance(620)])
  expect read_a1(edit session, :absorbance(450)) == :value(1.2)
  expect after_load(Reader.commands)
    == "MODE ABS 450, READ A1, KEEP, MODE ABS 620, READ A1, MODE ABS 450, READ A1, EJECT"
}

test "a read that was refused sets its measurement again when it's retried" {
  var session = loaded()
  try_with_lid_open(edit session, [:absorbance(450)])
  _ = read_a1(edit session, :absorbance(450))
  expect after_load(Reader.commands) == "MODE ABS 450, READ A1, MODE ABS 450, READ A1, EJECT"
}

test "refusals that leave the reader with the last read's measurement don't have it set again" {
  set_two_wavelengths()
  Reader.refuse_measurement(:absorbance(900), "RANGE")
  var session = loaded()
  _ = read_a1(edit session, :absorbance(450), keep_plate: true)
  try_with_lid_open(edit session, [:absorbance(450), :absorbance(620), :absorbance(450)])
  expect read_a1(edit session, :absorbance(900)) fails :refused("RANGE")
  expect read_a1(edit session, :absorbance(450)) == :value(1.2)
  expect after_load(Reader.commands)
    == "MODE ABS 450, READ A1, KEEP, READ A1, MODE ABS 620, READ A1, MODE ABS 450, READ A1, "
      + "MODE ABS 900, READ A1, EJECT"
}

test "a fast series catches up on a reader that's slow to set its measurement" {
  var session = loaded()
  run = with Reader = (Laggard { verb: "MODE" }) {
    session.read_series(series_of("A1", [450], cycles: 10, interval: 2s))
  }

  expect seconds_of(run) == [3, 3, 4, 6, 8, 10, 12, 14, 16, 18]
}

// Each differs from another in just its kind, one wavelength or its gain.
const near_misses: List<Measurement> = [
  :absorbance(485),
  :absorbance(528),
  :fluorescence(excitation: 485, emission: 528, gain: 60),
  :fluorescence(excitation: 486, emission: 528, gain: 60),
  :fluorescence(excitation: 485, emission: 529, gain: 60),
  :fluorescence(excitation: 485, emission: 528, gain: 0),
]

test "two measurements are the same only if every part of them is" {
  first = each(near_misses)
  second = each(near_misses)
  var session = loaded()
  _ = read_a1(edit session, first, keep_plate: true)
  _ = read_a1(edit session, second)
  expect count_sent(Reader.commands, "MODE") == if first == second { 1 } else { 2 }
}

// A place in near_misses. With so few, the steps often name the same one.
type Choice = Int where 0 <= it < 3
type Cycles = Int where 1 <= it <= 4

type Step =
  | read(Choice, keep_plate: Bool)
  | series(Choice, Cycles, keep_plate: Bool)
  | abort(Choice)
  | break_off(Choice)
  | refuse_read(Choice)
  | refuse_mode
  | reopen

test "whatever came before a read, it's made with the measurement that was asked for" (
  steps: List<Step>,
) {
  for at, measurement in near_misses {
    Reader.set_readings("A1", [:value(Value.units(at))], measurement)
  }

  Reader.refuse_measurement(:absorbance(900), "RANGE")
  var session = loaded()
  for step in steps {
    if Reader.plate is none { session.load(:wells_96) }
    modes_before = count_sent(Reader.commands, "MODE")
    match step {
      :read(at, keep_plate) => {
        expect read_a1(edit session, near_misses[at], keep_plate) == :value(Value.units(at))
      }
      :series(at, cycles, keep_plate) => {
        series = Series {
          wells: select("A1"),
          measurements: [near_misses[at]],
          cycles,
          interval: 60s,
        }

        run = session.read_series(series, keep_plate)
        expect readings_of(run) == List.filled(cycles, Reading.value(Value.units(at)))
      }
      :abort(at) => {
        started = session.start(select("A1"), near_misses[at])
        session.abort(take started)
      }
      :break_off(at) => {
        started = session.start(select("A1"), near_misses[at])
        Reader.open_lid()
        expect session.collect(take started) fails :lid_open
        Reader.close_lid()
      }
      :refuse_read(at) => try_with_lid_open(edit session, [near_misses[at]])
      :refuse_mode => expect read_a1(edit session, :absorbance(900)) fails :refused("RANGE")
      :reopen => {
        session.close()
        session = loaded()
      }
    }

    expect count_sent(Reader.commands, "MODE") <= modes_before + 1
  }
}

test "a plate isn't read with the last read's settings if its own are refused" {
  var session = loaded()
  started = session.start(select("A1"), :absorbance(620))
  _ = session.collect(take started)
  session.load(:wells_96)
  with Reader = (Garbler { verb: "MODE" }) {
    expect read_wells(edit session, select("A1:A3")) fails :refused("SYNTAX")
  }

  expect after_read(Reader.commands) == "EJECT, LOAD 96, MODE ?"
  expect describe(read_wells(edit session, select("A1:A3"))) == a1_to_a3
}
