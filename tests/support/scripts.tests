// Whole scripts on the fake, with readings that they can check. Tests of faults, cancellation and
// competition run these.

import platereader {
  Error, Measurement, Reader, Reading, Results, Series, SeriesTable, Session, Value,
}
import ./helpers { at_gain, open, read_wells, select }

with platereader

// With so few wells, the steps often name the same one.
pub type Spot = Int where 0 <= it < 4
pub const spot_names: List<Text> = ["A1", "Z48", "AA1", "AF48"]

pub fn read_plate(edit session: Session, names: [Text]) -> Results {
  session.load(:wells_1536)
  read_wells(edit session, select(names.join(" "), :wells_1536))
}

pub fn by_name(table: Results) -> Map<Text, Reading> {
  Map.of_pairs(table.readings.map((well, reading) => (well.name(), reading)))
}

// Gives the fake these readings, and returns the table that a read of those wells should give.
pub fn fill_plate(contents: [(Spot, Reading)]) -> Map<Text, Reading> {
  var expected = Map<Text, Reading>()
  for (spot, reading) in contents {
    Reader.set_reading(spot_names[spot], reading)
    expected[spot_names[spot]] = reading
  }

  expected
}

// Returns none if the script fails.
pub fn run_script(names: [Text]) -> Map<Text, Reading>? {
  {
    var session = open()
    by_name(read_plate(edit session, names))
  } catch _ {
    none
  }
}

const measurements: List<Measurement> = [:absorbance(450), at_gain(60)]

// No two are the same, so a value can't pass for another well's or another read's.
fn measured(spot: Int, cycle: Int, at: Int) -> Reading {
  :value(Value.units(100 * cycle + 10 * at + spot))
}

// Sets the fake up for a series of four reads, and returns it.
pub fn prepare_series(interval: Duration) -> Series {
  for spot, name in spot_names {
    for at, measurement in measurements {
      Reader.set_readings(name, [measured(spot, 0, at), measured(spot, 1, at)], measurement)
    }
  }

  Series { wells: select(spot_names.join(" "), :wells_1536), measurements, cycles: 2, interval }
}

fn expect_true_tables(tables: [SeriesTable]) {
  for number, table in tables {
    (cycle, at) = (number / 2, number % 2)
    expect table.cycle == cycle and table.measurement == measurements[at]
    expect table.results.readings.values() == List.filled_by(4, spot => measured(spot, cycle, at))
  }
}

// Runs a series and checks its tables. It returns how many tables there were, and any failure.
pub fn check_series(edit session: Session, series: Series, keep_plate: Bool) -> (Int, Error?) {
  results = session.read_series(series, keep_plate) catch e {
    expect_true_tables(e.finished.tables)
    return (e.finished.tables.size, e.cause)
  }

  expect_true_tables(results.tables)
  expect results.tables.size == 4
  (results.tables.size, none)
}
