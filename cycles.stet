// Runs a series of reads on a session.

part of platereader

// Reads the plate that's loaded, cycle after cycle, and then ejects it unless it's to be kept. If
// the very first read is refused, the plate stays in. Any other failure ejects it.
pub fn Session.read_series(edit self, series: Series, keep_plate: Bool = false) -> SeriesResults
    fails SeriesError uses Reader, tasks, Clock {
  // However it ends, the script gets every table that was finished, and no other.
  claim if succeeds {
    is_record_of(result.tables, series)
      and result.tables.size == series.cycles * series.measurements.size
  }

  claim if fails error { is_record_of(error.finished.tables, series) }

  // Each read is of the chosen wells, with the measurement that its table will name.
  claim before Session.start(_, wells, measurement) {
    is_read_of(series, gather.calls.size, wells, measurement)
  }

  // A series with one measurement sends MODE as its very first command, or not at all.
  claim before Channel.ask(_, command) {
    if command is :mode(_) and series.measurements.size == 1 { Channel.ask never called }
  }

  // No read is requested before its cycle is due.
  claim before Session.start(_, _, _) {
    any Clock.monotonic returned began { is_due(series, gather.calls.size, began) }
  }

  // A series that can't begin sends nothing. Any other tries to read, unless it's canceled first.
  claim (old self).can_begin(series) or (fails and Channel.ask never called)
  claim if (old self).can_begin(series) {
    Channel.ask called or fails SeriesError { cause: :canceled, .. }
  }

  // Once the reader has accepted a read, the plate stays in only after a whole series that asked
  // for that.
  claim if succeeds and keep_plate {
    @is_ready(:loaded(series.wells.format))
  } else {
    gather never called or @has_let_plate_go()
  }

  // If the reader refuses the very first read, the plate stays in.
  claim if fails SeriesError { cause: :lid_open | :refused(_), .. } {
    gather called or @is_ready(:loaded(series.wells.format))
  }

  var finished = SeriesResults { format: series.wells.format, tables: [] }
  @run_cycles(series, keep_plate, edit finished.tables) catch cause {
    // A read that fails ejects the plate, so this is for a series that ended between reads.
    if not finished.tables.is_empty() and @tray is :loaded(_) {
      @end_with(:eject) catch _ {}
    }

    fail SeriesError { cause, finished }
  }

  finished
}

fn Session.run_cycles(edit self, series: Series, keep_plate: Bool, edit tables: List<SeriesTable>) {
  proved require tables.is_empty()
  claim is_record_of(tables, series)
  claim (old self).can_begin(series) or (fails and Channel.ask never called and tables.is_empty())
  claim if (old self).can_begin(series) { Channel.ask called or fails :canceled }
  claim if fails :lid_open | :refused(_) {
    gather called or @is_ready(:loaded(series.wells.format))
  }

  claim if succeeds {
    tables.size == series.cycles * series.measurements.size
      and if keep_plate { @is_ready(:loaded(series.wells.format)) } else { @has_let_plate_go() }
  } else {
    gather never called or @has_let_plate_go() or (not tables.is_empty() and @tray is :loaded(_))
  }

  series.check()
  began = Clock.monotonic()
  while series.has_read(tables.size) {
    invariant is_record_of(tables, series) and gather.calls.size == tables.size
    invariant if series.measurements is [only] { tables.is_empty() or @would_repeat(only) }
    invariant if tables.is_empty() {
      @tray == old @tray and @is_open() == (old self).is_open() and Channel.ask never called
    } else {
      (old self).can_begin(series)
        and Channel.ask called
        and if keep_plate or series.has_read(tables.size) {
          @is_ready(:loaded(series.wells.format))
        } else {
          @has_let_plate_go()
        }
    }

    is_last = not series.has_read(tables.size + 1)
    @read_next(series, began, keep_plate or not is_last, edit tables)
  }
}

// Makes a series' next read once it's due. Its table is added even if the plate can't then be kept
// or ejected.
fn Session.read_next(
  edit self,
  series: Series,
  began: MonotonicTime,
  keep_plate: Bool,
  edit tables: List<SeriesTable>,
) {
  proved require series.makes_sense()
  spec number = (old tables).size
  claim identical(results_of(tables), results_of(old tables) + gathered_tables())
  claim tables.size == number or is_table_of(series, number, tables[number])
  claim number <= tables.size <= number + 1 and identical(tables[..number], old tables)
  claim if succeeds {
    tables.size == number + 1
      and gather.calls.size == 1
      and @would_repeat(tables[number].measurement)
      and if keep_plate { @is_ready(:loaded(series.wells.format)) } else { @has_let_plate_go() }
  }

  // It only reads a plate that's ready, and then tries to unless it's canceled first.
  spec was_ready = (old self).is_ready(:loaded(series.wells.format))
  claim if was_ready {
    Channel.ask called or fails :canceled
  } else {
    fails and Channel.ask never called and gather never called
  }

  // A failure before the read leaves the tray as it was. After one, the plate is out or was kept.
  claim if gather never called {
    tables.size == number
      and @tray == old @tray
      and if fails :lid_open | :refused(_) { was_ready and @is_open() }
  } else {
    @has_let_plate_go() or (tables.size > number and @tray is :loaded(_))
  }

  cycle = series.cycle_of(tables.size)
  measurement = series.measurement_of(tables.size)
  wait_until(began + series.interval * cycle)
  started = @start(series.wells, measurement)
  elapsed = Clock.monotonic() - began
  table = @gather_or_abort(take started)
  tables.push(SeriesTable { cycle, measurement, elapsed, results: table })

  // This waits for its reply even in a task that's been canceled, and the series then ends as
  // canceled whatever the reader says.
  @keep_or_eject(tables[tables.size - 1].results, keep_plate) catch e {
    fail if tasks.is_canceled() { Error.canceled } else { e }
  }

  if tasks.is_canceled() { fail Error.canceled }
}

fn wait_until(due: MonotonicTime) {
  claim if succeeds {
    any Clock.monotonic returned now { now >= due }
  } else {
    fails :canceled
  }

  loop {
    time_left = due - Clock.monotonic()
    if time_left <= 0s { return }
    if tasks.sleep(time_left) is not :woke { fail Error.canceled }
  }
}

spec fn Session.can_begin(self, series: Series) -> Bool {
  series.makes_sense() and @is_ready(:loaded(series.wells.format))
}

// Whether these are just the tables that have been gathered, in order, and each is labeled rightly.
spec fn is_record_of(tables: [SeriesTable], series: Series) -> Bool {
  identical(results_of(tables), gathered_tables())
    and every number, table in tables { is_table_of(series, number, table) }
}

spec fn results_of(tables: [SeriesTable]) -> [Results] { tables.map(table => table.results) }

spec fn gathered_tables() -> [Results] { gather.calls.filter_map(call => call.result) }

spec fn is_table_of(series: Series, number: Int, table: SeriesTable) -> Bool {
  is_read_of(series, number, series.wells, table.measurement)
    and table.cycle == number / series.measurements.size
    and is_sound(table.results, series.wells)
}

spec fn is_read_of(
  series: Series,
  number: Int,
  wells: Selection,
  measurement: Measurement,
) -> Bool {
  identical(wells, series.wells)
    and number >= 0
    and series.measurements.size > 0
    and measurement == series.measurements[number % series.measurements.size]
}

spec fn is_due(series: Series, number: Int, began: MonotonicTime) -> Bool {
  series.measurements.size > 0
    and any Clock.monotonic returned now {
      now >= began + series.interval * (number / series.measurements.size)
    }
}
