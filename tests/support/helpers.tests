// What most tests need in order to make a read and look at it. Each works with either reader, the
// fake or Wire.

import platereader {
  Format, Gain, Measurement, Nanometers, Options, Reader, Reading, Results, Selection, Series,
  SeriesResults, Session, Value, Well, fake_instrument,
}

pub fn open(options: Options = Options {}) -> Session {
  Session.open(Reader.dial(fake_instrument()), options)
}

pub fn loaded(format: Format = :wells_96, options: Options = Options {}) -> Session {
  var session = open(options)
  session.load(format)
  session
}

// Selects wells and blocks, as in "A1:B3 H12".
pub fn select(words: Str, format: Format = :wells_96) -> Selection {
  var wells = Selection.new(format)
  for word in words.words() {
    (first, last) = word.cut(':')
    {
      if last is some(opposite) { wells.add_block(first, opposite) } else { wells.add(first) }
    } catch e {
      panic("{e}")
    }
  }

  wells
}

pub fn at_gain(gain: Gain) -> Measurement { :fluorescence(excitation: 485, emission: 528, gain) }

pub fn read_wells(
  edit session: Session,
  wells: Selection,
  measurement: Measurement = :absorbance(450),
  keep_plate: Bool = false,
) -> Results {
  started = session.start(wells, measurement)
  session.collect(take started, keep_plate)
}

// Returns a series that reads some wells of a 96-well plate, for absorbance.
pub fn series_of(
  wells: Str,
  wavelengths: [Nanometers],
  cycles: Int,
  interval: Duration = 60s,
) -> Series {
  Series {
    wells: select(wells),
    measurements: wavelengths.map(wavelength => :absorbance(wavelength)),
    cycles,
    interval,
  }
}

// What a well reads unless the test has set it. B7 reads 0.0207, and so on.
pub fn usual_reading(well: Well) -> Reading { :value(Value.units(well.row * 100 + well.column)) }

// Returns whether a table has just these wells, in order, each with its usual reading.
pub fn is_usual(table: Results, wells: Selection) -> Bool {
  table.readings.keys() == wells.wells()
    and table.readings.all((well, reading) => reading == usual_reading(well))
}

pub fn describe(table: Results) -> Text {
  table.readings
    .map((well, reading) => match reading {
      :value(value) => "{well}={value}"
      :over_range => "{well}=over"
    })
    .join(" ")
}

// What `describe` gives for the usual readings of A1 to A3.
pub const a1_to_a3: Str = "A1=0.0101 A2=0.0102 A3=0.0103"

// Lists a reader's commands, apart from the first HELLO and LOAD.
pub fn after_load(commands: [Text]) -> Text { commands[2..].join(", ") }

// Lists a reader's commands, apart from the first HELLO, LOAD, MODE and READ.
pub fn after_read(commands: [Text]) -> Text { commands[4..].join(", ") }

pub fn count_sent(commands: [Text], verb: Str) -> Int {
  commands.count(command => command.words().first() == verb)
}

pub fn nearest_second(duration: Duration) -> Int { (duration + 500ms) / 1s }

// Returns each table's cycle, wavelength and time.
pub fn schedule(results: SeriesResults) -> List<(Int, Int, Int)> {
  results.tables.map(table => {
    :absorbance(wavelength) = table.measurement else panic("these tests only read absorbance")
    (table.cycle, Int(wavelength), nearest_second(table.elapsed))
  })
}

// Runs a short series on a new session, for a test that has set up some trouble for it.
pub fn expect_three_right_tables() {
  series = series_of("A1:A3", [450], cycles: 3, interval: 0s)
  var session = loaded()
  run = session.read_series(series)
  expect run.tables.size == 3 and run.tables.all(table => is_usual(table.results, series.wells))
}
