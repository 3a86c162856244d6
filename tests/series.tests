// Series of reads, through the names that a user sees.

import platereader { Nanometers, NoSuchWell, Reader, Reading, SeriesError, SeriesResults }
import sim
import tasks
import ./support/helpers { after_load, loaded, nearest_second, schedule, series_of }
import ./support/stubs { Garbler }

with platereader

fn course(results: SeriesResults, name: Str, wavelength: Nanometers) -> List<(Int, Reading)> {
  results.time_course(name, :absorbance(wavelength))
    .map(point => (nearest_second(point.elapsed), point.reading))
}

test "a series reads each measurement in each cycle, and keeps the plate until the last" {
  Reader.set_readings("A1", [:value(0.1), :value(0.2)], :absorbance(450))
  Reader.set_readings("A1", [:value(0.05)])
  Reader.drop_line("A1", in_read: 1)
  var session = loaded()
  began = Clock.monotonic()
  results = session.read_series(series_of("A1 B7", [450, 620], cycles: 3))
  expect nearest_second(Clock.monotonic() - began) == 120
  expect schedule(results)
    == [(0, 450, 0), (0, 620, 0), (1, 450, 60), (1, 620, 60), (2, 450, 120), (2, 620, 120)]
  expect results.tables.map(table => table.results.readings.values()) == [
    [:value(0.1), :value(0.0207)],
    [:value(0.05), :value(0.0207)],
    [:value(0.2), :value(0.0207)],
    [:value(0.05), :value(0.0207)],
    [:value(0.2), :value(0.0207)],
    [:value(0.05), :value(0.0207)],
  ]

  expect course(results, "A1", 450) == [(0, :value(0.1)), (60, :value(0.2)), (120, :value(0.2))]
  expect course(results, "A1", 620) == [(0, :value(0.05)), (60, :value(0.05)), (120, :value(0.05))]
  expect after_load(Reader.commands)
    == "MODE ABS 450, READ A1 B7, RESEND A1, KEEP, MODE ABS 620, READ A1 B7, KEEP, "
      + "MODE ABS 450, READ A1 B7, KEEP, MODE ABS 620, READ A1 B7, KEEP, "
      + "MODE ABS 450, READ A1 B7, KEEP, MODE ABS 620, READ A1 B7, EJECT"
  expect Reader.plate is none
}

test "a time course is empty for what wasn't read, and refuses a name that's off the plate" {
  Reader.set_readings("B7", [:value(3), :over_range])
  var session = loaded()
  results = session.read_series(series_of("B7", [450], cycles: 2))
  expect course(results, "B07", 450) == [(0, :value(3)), (60, :over_range)]
  expect course(results, "A1", 450) == [] and course(results, "B7", 620) == []
  expect course(results, "I1", 450) fails NoSuchWell { .. }

  // The plate is out now, so this one has no tables.
  _ = session.read_series(series_of("B7", [450], cycles: 2)) catch error {
    expect course(error.finished, "B7", 450) == []
    expect course(error.finished, "I1", 450) fails NoSuchWell { .. }
    return
  }

  expect false
}

test "late cycles start at once, and don't delay the ones after them" {
  Reader.stall_after("A1", 25s, in_read: 1)
  var session = loaded()
  results =
    session.read_series(series_of("A1 A2", [450], cycles: 4, interval: 10s), keep_plate: true)
  expect schedule(results) == [(0, 450, 0), (1, 450, 25), (2, 450, 25), (3, 450, 30)]
  expect Reader.plate == :wells_96
  session.eject()
  expect Reader.plate is none
}

test "a table's time is when the reader accepted its read" {
  var session = loaded()
  Reader.stall(7s)
  Reader.stall_after("A1", 5s)
  expect schedule(session.read_series(series_of("A1", [450, 620], cycles: 1)))
    == [(0, 450, 7), (0, 620, 12)]
}

test "a lid that opens ends a series, which gives the tables that it had finished" {
  Reader.open_lid_after("A1", in_read: 4)
  var session = loaded()
  expect session.read_series(
    series_of("A1 A2", [450, 620], cycles: 3),
    keep_plate: true,
  ) fails error
    and error.cause is :lid_open
    and schedule(error.finished) == [(0, 450, 0), (0, 620, 0), (1, 450, 60)]
    and "{error}" == "the series failed with 3 tables finished: the reader's lid is open"
  expect Reader.commands.last() == "ABORT" and Reader.plate is none and session.is_open()
}

test "a series that makes no sense is refused, with nothing sent" {
  var session = loaded()
  expect session.read_series(series_of("A1", [450], cycles: each(0, -1))) fails SeriesError {
    cause: :no_cycles,
    ..,
  }

  expect session.read_series(series_of("A1", [], cycles: 1)) fails SeriesError {
    cause: :no_measurements,
    ..,
  }

  expect session.read_series(series_of("A1", [450, 450], cycles: 1)) fails SeriesError {
    cause: :repeated_measurement(:absorbance(450)),
    ..,
  }

  expect session.read_series(series_of("A1", [450, 620, 405, 620], cycles: 1)) fails SeriesError {
    cause: :repeated_measurement(:absorbance(620)),
    ..,
  }

  expect session.read_series(series_of("A1", [450], cycles: 1, interval: -1us)) fails SeriesError {
    cause: :negative_interval,
    ..,
  }

  expect after_load(Reader.commands) == "" and Reader.plate == :wells_96
}

test "a series with several mistakes is refused for the first, and its interval is checked last" {
  (cycles, wavelengths, message): (Int, List<Nanometers>, Str) = each(
    (0, [], "a series needs at least one cycle"),
    (1, [], "a series needs at least one measurement"),
    (1, [450, 450], "a series can't list a measurement twice"),
  )

  var session = loaded()
  expect session.read_series(series_of("A1", wavelengths, cycles, interval: -1s)) fails error
    and "{error.cause}" == message
  expect after_load(Reader.commands) == ""
}

test "a refusal leaves the plate in only if it's of the very first read" {
  Reader.refuse_measurement(:absorbance(900), "RANGE")
  var session = loaded()
  expect session.read_series(series_of("A1", [900, 450], cycles: 1)) fails error
    and error.cause is :refused("RANGE")
    and schedule(error.finished) == []
  expect Reader.plate == :wells_96
  expect session.read_series(series_of("A1", [450, 900], cycles: 1)) fails error
    and error.cause is :refused("RANGE")
    and schedule(error.finished) == [(0, 450, 0)]
  expect after_load(Reader.commands)
    == "MODE ABS 900, MODE ABS 450, READ A1, KEEP, MODE ABS 900, EJECT"
  expect Reader.plate is none and session.is_open()
}

test "a reader that has no KEEP can run a series of one read, and gives one table of any other" {
  var session = loaded()
  with Reader = (Garbler { verb: "KEEP" }) {
    expect schedule(session.read_series(series_of("A1", [450], cycles: 1))) == [(0, 450, 0)]
    session.load(:wells_96)
    expect session.read_series(series_of("A1", [450], cycles: 2)) fails error
      and error.cause is :not_kept(_)
      and schedule(error.finished) == [(0, 450, 0)]
  }

  expect after_load(Reader.commands) == "MODE ABS 450, READ A1, EJECT, LOAD 96, READ A1, KEEP ?"
  expect not session.is_open() and Reader.plate is none
}

test "a series whose plate won't eject still gives every table" {
  var session = loaded()
  with Reader = (Garbler { verb: "EJECT" }) {
    expect session.read_series(series_of("A1", [450], cycles: 2)) fails error
      and error.cause is :not_ejected(_)
      and schedule(error.finished) == [(0, 450, 0), (1, 450, 60)]
  }

  expect not session.is_open() and Reader.plate is none
}

test "a series that fails between reads says why, even if it has to hang up to eject the plate" {
  Reader.refuse_measurement(:absorbance(900), "RANGE")
  var session = loaded()
  with Reader = (Garbler { verb: "EJECT" }) {
    expect session.read_series(series_of("A1", [450, 900], cycles: 1)) fails error
      and error.cause is :refused("RANGE")
      and schedule(error.finished) == [(0, 450, 0)]
  }

  expect not session.is_open() and Reader.plate is none
}

type Seconds = Int where 0 <= it <= 50

test "each cycle starts when it's due, or as soon as the one before it ends" (
  interval: Seconds,
  read_times: [Seconds; 8],
) {
  sim.set_max_delay(0ms)
  for at, seconds in read_times { Reader.stall_after("A1", 1s * seconds, in_read: at + 1) }
  var expected = List<Duration>(), now = 0
  for at, seconds in read_times {
    if at % 2 == 0 { now = max(now, at / 2 * interval) }
    expected.push(1s * now)
    now += seconds
  }

  var session = loaded()
  began = Clock.monotonic()
  results = session.read_series(series_of("A1", [450, 620], cycles: 4, interval: 1s * interval))
  expect results.tables.map(table => table.elapsed) == expected
  expect Clock.monotonic() - began == 1s * now
}

test "nothing is sent between cycles, so a lid that opens then is met by the next read" {
  var session = loaded()
  series = series_of("A1", [450], cycles: 2, interval: 1h)
  expect tasks.all(
    () => session.read_series(series, keep_plate: true),
    () => {
      _ = tasks.sleep(59m)
      expect after_load(Reader.commands) == "MODE ABS 450, READ A1, KEEP"
      Reader.open_lid()
    },
  ) fails error
    and error.cause is :lid_open
    and schedule(error.finished) == [(0, 450, 0)]
  expect Reader.commands.last() == "EJECT" and Reader.plate is none and session.is_open()
}
