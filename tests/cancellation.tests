// A script or a series that's canceled, or runs past its own deadline.

import platereader { Reader, SeriesError, SeriesResults }
import tasks
import ./support/helpers {
  after_read, loaded, nearest_second, open, read_wells, schedule, select, series_of,
}
import ./support/scripts { check_series, prepare_series, read_plate }
import ./support/stubs { BlackHole, Freezer, Laggard }

with platereader

test "a script's own deadline isn't reported as a stall" {
  var session = open()
  Reader.stall()
  expect tasks.limit_waits(1s, () => session.load(:wells_96)) fails :canceled
  expect not session.is_open() and Reader.plate is none
}

test "an unanswered dial is blamed on the reader only if the script was still waiting" {
  with Reader = (BlackHole {}) {
    expect open() fails :unreachable(:timed_out)
    expect tasks.limit_waits(1s, () => open()) fails :canceled
  }
}

test "a dial that was canceled while it connected isn't blamed on the reader" {
  Reader.dial.answer_next(:unreachable(:canceled))
  expect open() fails :canceled
}

test "a read that runs past the script's deadline is aborted" {
  Reader.stall_after("A1", 3s)
  var session = loaded()
  expect tasks.limit_waits(1s, () => read_wells(edit session, select("A1:A3"))) fails :canceled
  expect after_read(Reader.commands) == "ABORT"
  expect session.is_open() and Reader.plate is none
}

test "a canceled read hangs up if its abort gets no reply" {
  Reader.stall_after("A1")
  var session = loaded()
  expect tasks.limit_waits(1s, () => read_wells(edit session, select("A1:A3"))) fails :canceled
  expect after_read(Reader.commands) == "ABORT"
  expect not session.is_open() and Reader.plate is none
}

// Returns how a script ends if the reader freezes after so many waits.
fn frozen_script(waits: Int) -> Text {
  with Reader = (Freezer { waits_left: waits }) {
    {
      var session = open()
      _ = read_plate(edit session, ["A1"])
      "finished"
    } catch e {
      match e {
        platereader.Error(:canceled) => "canceled"
        platereader.Error(:not_ejected(_)) => "not ejected"
        else => "{e}"
      }
    }
  }
}

test "whichever wait a script is stopped in, the reader isn't blamed and the plate comes out" {
  Reader.drop_line("A1")

  // The read is in hand after 13 waits, from the dial to the resent line, and is ejected after 15.
  waits = each(0..=15)
  ending = if each(true, false) {
    tasks.limit_waits(1s, () => frozen_script(waits))
  } else {
    tasks.race(() => frozen_script(waits), () => tasks.sleep(1s)).0
  }

  expect ending
    == if waits < 13 { "canceled" } else if waits < 15 { "not ejected" } else { "finished" }
  expect Reader.plate is none
}

type Stop = deadline | cancel

fn stop_after(
  time: Duration,
  stop: Stop,
  run: fn() -> SeriesResults fails SeriesError,
) -> SeriesResults {
  match stop {
    :deadline => tasks.limit_waits(time, run)
    :cancel => tasks.cancel_when(run, () => { _ = tasks.sleep(time) })
  }
}

test "a series that's canceled between cycles ends at once, and ejects the plate" {
  var session = loaded()
  series = series_of("A1", [450], cycles: 5)
  keep_plate = each(false, true)
  began = Clock.monotonic()
  expect stop_after(90s, each(Stop.all), () => session.read_series(series, keep_plate)) fails error
    and error.cause is :canceled
    and schedule(error.finished) == [(0, 450, 0), (1, 450, 60)]
  expect nearest_second(Clock.monotonic() - began) == 90
  expect Reader.commands.last() == "EJECT" and Reader.plate is none and session.is_open()
}

test "a series with no end in sight runs until it's canceled" {
  var session = loaded()
  (interval, tables) = each((1h, 3), (forever, 1))
  series = series_of("A1", [450], cycles: Int.max_value(), interval)
  expect stop_after(150m, :cancel, () => session.read_series(series)) fails error
    and error.cause is :canceled
    and error.finished.tables.size == tables
}

test "whichever wait a series is stopped in, it's canceled and gives the tables that it had" {
  series = prepare_series(interval: 0s)
  keep_plate = each(false, true)
  var session = loaded(:wells_1536)

  // Each read takes 11 waits, and its table is in hand after 9 of them.
  waits = each(0..=44)
  (tables, failure) = with Reader = (Freezer { waits_left: waits }) {
    if each(true, false) {
      tasks.limit_waits(1s, () => check_series(edit session, series, keep_plate))
    } else {
      tasks.race(() => check_series(edit session, series, keep_plate), () => tasks.sleep(1s)).0
    }
  }

  expect tables == (waits + 2) / 11
  expect if waits < 44 { failure is :canceled } else { failure is none }
  expect (Reader.plate is not none) == (keep_plate and failure is none)
}

test "a series that's canceled while the reader is slow to keep the plate still ejects it" {
  series = prepare_series(interval: 0s)
  var session = loaded(:wells_1536)
  slow_read = each(1..=4)
  (tables, failure) = with Reader = (Laggard { verb: "KEEP", only_nth: slow_read }) {
    tasks.limit_waits(1s, () => check_series(edit session, series, keep_plate: true))
  }

  expect tables == slow_read and failure is :canceled
  expect Reader.commands.last_items(2) == ["KEEP", "EJECT"]
  expect Reader.plate is none and session.is_open()
}
