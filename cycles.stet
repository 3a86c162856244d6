// Runs a series of reads on a session.

part of platereader

// Reads the plate that's loaded, cycle after cycle, and then ejects it unless it's to be kept. If
// the very first read is refused, the plate stays in. Any other failure ejects it.
pub fn Session.read_series(edit self, series: Series, keep_plate: Bool = false) -> SeriesResults
    fails SeriesError uses Reader, tasks, Clock {
  var finished = SeriesResults { format: series.wells.format, tables: [] }
  @run_cycles(series, keep_plate, edit finished.tables) catch cause {
    // A read that fails ejects the plate, so this is for a series that ended between reads.
    if not finished.tables.is_empty() and @tray is :loaded(_) {
      @end_with(:eject) catch _ {}
    }

    fail SeriesError { cause, finished }
  }

  finished
}

fn Session.run_cycles(edit self, series: Series, keep_plate: Bool, edit tables: List<SeriesTable>) {
  series.check()
  began = Clock.monotonic()
  while series.has_read(tables.size) {
    is_last = not series.has_read(tables.size + 1)
    @read_next(series, began, keep_plate or not is_last, edit tables)
  }
}

// Makes a series' next read once it's due. Its table is added even if the plate can't then be kept
// or ejected.
fn Session.read_next(
  edit self,
  series: Series,
  began: MonotonicTime,
  keep_plate: Bool,
  edit tables: List<SeriesTable>,
) {
  cycle = series.cycle_of(tables.size)
  measurement = series.measurement_of(tables.size)
  wait_until(began + series.interval * cycle)
  started = @start(series.wells, measurement)
  elapsed = Clock.monotonic() - began
  var failure: Error? = none
  results = @collect(take started, keep_plate) catch e {
    if e is not :not_kept(table) | :not_ejected(table) { fail e }
    failure = e
    table
  }

  tables.push(SeriesTable { cycle, measurement, elapsed, results })

  // `collect` waits out its last reply even in a task that's been canceled.
  if tasks.is_canceled() { fail Error.canceled }
  if failure is some(error) { fail error }
}

fn wait_until(due: MonotonicTime) {
  loop {
    time_left = due - Clock.monotonic()
    if time_left <= 0s { return }
    if tasks.sleep(time_left) is not :woke { fail Error.canceled }
  }
}
