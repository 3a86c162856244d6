// What a series of reads is to do, and the tables that it gives.

must only panic explicitly

import ./errors { Error }
import ./plate { Format, NoSuchWell }
import ./protocol { Measurement, Reading }
import ./results { Results }
import ./selection { Selection }

// Each cycle reads the wells once for each measurement, in order. Counting from 0, cycle n is due n
// intervals after the series began.
pub data Series {
  wells: Selection,
  measurements: List<Measurement>,
  cycles: Int,
  interval: Duration,
}

// Fails if the series can't be run on any reader.
internal fn Series.check(self) fails Error {
  claim succeeds == @makes_sense()
  claim if fails error {
    error is :no_cycles | :no_measurements | :repeated_measurement(_) | :negative_interval
  }

  if @cycles < 1 { fail Error.no_cycles }
  if @measurements.is_empty() { fail Error.no_measurements }
  var seen = Set<Measurement>()
  for measurement in @measurements {
    if not seen.add(measurement) { fail Error.repeated_measurement(measurement) }
  }

  if @interval < 0s { fail Error.negative_interval }
}

internal spec fn Series.makes_sense(self) -> Bool {
  @cycles > 0
    and @measurements.size > 0
    and @interval >= 0s
    and every later in 0..@measurements.size {
      every earlier in 0..later { @measurements[earlier] != @measurements[later] }
    }
}

// A series' reads are numbered from 0, in the order that they're made.
internal fn Series.has_read(self, number: Size) -> Bool {
  not @measurements.is_empty() and @cycle_of(number) < @cycles
}

internal fn Series.cycle_of(self, number: Size) -> Int {
  require not @measurements.is_empty()

  number / @measurements.size
}

internal fn Series.measurement_of(self, number: Size) -> Measurement {
  require not @measurements.is_empty()

  @measurements[number % @measurements.size]
}

// One read of a series. `elapsed` runs from the series' beginning until the reader accepted it.
pub data SeriesTable { cycle: Int, measurement: Measurement, elapsed: Duration, results: Results }

// The tables are in the order that they were read.
pub data SeriesResults { format: Format, tables: List<SeriesTable> }

pub data TimedReading { elapsed: Duration, reading: Reading }

// Returns a well's readings for one measurement, oldest first. There are none if the series didn't
// read that well, or didn't make that measurement.
pub fn SeriesResults.time_course(self, name: Str, measurement: Measurement) -> List<TimedReading>
    fails NoSuchWell {
  // There's a point for each table that has this well and this measurement, and no other.
  claim if @format.well(name) returns named {
    spec matching = @tables.filter(
      table => table.measurement == measurement and table.results.readings.has(named)
    )
    succeeds and result.size == matching.size and every at, point in result {
      point.elapsed == matching[at].elapsed
        and point.reading == matching[at].results.readings.get(named)
    }
  } else {
    fails
  }

  well = @format.well(name)
  @tables.filter_map(table => {
    if table.measurement != measurement { return none }
    TimedReading { elapsed: table.elapsed, reading: try table.results.readings.get(well) }
  })
}

// Why a series ended early, with every table that was finished by then.
pub data SeriesError { cause: Error, finished: SeriesResults }

pub SeriesError is Shown {
  fn text(self) -> Text {
    "the series failed with {@finished.tables.size.with_noun("table", "tables")} finished: {@cause}"
  }
}
