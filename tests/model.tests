// Runs generated scripts on a session, and on a plain model of the rules in NOTES.md.

import platereader { Error, Format, Measurement, Reader, Series, Session }
import ./support/helpers { open, select }

with platereader

type Ending = collect | keep | abort

// The fake is told to refuse the last of these.
table Filter | wavelength: platereader.Nanometers {
  blue       | 450
  red        | 620
  infrared   | 900
}

type Filters = List<Filter> where it.size <= 3
type Cycles = Int where 0 <= it <= 3

type Step =
  | load(Format)
  | eject
  | read(Format, wavelength: platereader.Nanometers, Ending)
  | series(Format, Filters, Cycles, keep_plate: Bool)
  | open_lid
  | close_lid

data Model {
  plate: Format? = none,
  is_lid_open: Bool = false,
  commands: List<Text> = ["HELLO 1"],
  // The wavelength of each READ that has been sent, and whether the reader accepted it.
  reads: List<(Int, Bool)> = [],
}

// Returns the error that the step should fail with, if any.
fn Model.apply(edit self, step: Step) -> Error? {
  match step {
    :load(format) => {
      if @plate is not none { return :plate_already_loaded }
      @commands.push("LOAD {format.rows * format.columns}")
      if @is_lid_open { return :lid_open }
      @plate = format
    }
    :eject => {
      if @plate is none { return :no_plate }
      @eject()
    }
    :read(selected, wavelength, ending) => {
      loaded = @plate else return :no_plate
      if loaded != selected { return :wrong_format(loaded, selected) }
      if @start(wavelength) is some(error) { return error }
      @commands.push(match ending {
        :collect => "EJECT"
        :keep => "KEEP"
        :abort => "ABORT"
      })

      if ending is not :keep { @plate = none }
    }
    :series(selected, filters, cycles, keep_plate) => {
      if cycles == 0 { return :no_cycles }
      if filters.is_empty() { return :no_measurements }
      for at, filter in filters {
        if filters[..at].has(filter) {
          return :repeated_measurement(:absorbance(filter.wavelength))
        }
      }

      loaded = @plate else return :no_plate
      if loaded != selected { return :wrong_format(loaded, selected) }
      return @run_series(
        List.filled_by(cycles * filters.size, at => filters[at % filters.size]),
        keep_plate,
      )
    }
    :open_lid => @is_lid_open = true
    :close_lid => @is_lid_open = false
  }

  none
}

fn Model.start(edit self, wavelength: Int) -> Error? {
  // MODE is left out for a repeat of the last accepted read, unless a refused one changed the mode.
  is_repeat = @reads.filter(((_, was_accepted)) => was_accepted).last() == (wavelength, true)
  is_changed = @reads.last() is some((latest, _)) and latest != wavelength
  if not is_repeat or is_changed {
    @commands.push("MODE ABS {wavelength}")
    if wavelength == Filter.infrared.wavelength { return :refused("RANGE") }
  }

  @commands.push("READ A1 H12")
  @reads.push((wavelength, not @is_lid_open))
  if @is_lid_open { :lid_open } else { none }
}

fn Model.run_series(edit self, reads: [Filter], keep_plate: Bool) -> Error? {
  for at, filter in reads {
    if @start(filter.wavelength) is some(error) {
      if at > 0 { @eject() }
      return error
    }

    if at + 1 < reads.size or keep_plate { @commands.push("KEEP") } else { @eject() }
  }

  none
}

fn Model.eject(edit self) {
  @commands.push("EJECT")
  @plate = none
}

fn perform(edit session: Session, step: Step) {
  match step {
    :load(format) => session.load(format)
    :eject => session.eject()
    :read(format, wavelength, ending) => {
      started = session.start(select("H12 A1", format), :absorbance(wavelength))
      match ending {
        :collect | :keep => {
          table = session.collect(take started, keep_plate: ending is :keep)
          expect table.format == format
          expect table.readings.values() == [:value(0.0101), :value(0.0812)]
        }
        :abort => session.abort(take started)
      }
    }
    :series(format, filters, cycles, keep_plate) => {
      measurements = filters.map(filter => Measurement.absorbance(filter.wavelength))
      series = Series { wells: select("H12 A1", format), measurements, cycles, interval: 1h }
      results = session.read_series(series, keep_plate) catch e { fail e.cause }
      expect results.tables.size == cycles * filters.size
    }
    :open_lid => Reader.open_lid()
    :close_lid => Reader.close_lid()
  }
}

test "a session agrees with a plain model" (steps: List<Step>) {
  Reader.refuse_measurement(:absorbance(Filter.infrared.wavelength), "RANGE")
  var session = open(), model = Model {}
  for step in steps {
    if model.apply(step) is some(expected) {
      expect perform(edit session, step) fails error and "{error}" == "{expected}"
    } else {
      expect perform(edit session, step) succeeds
    }

    expect session.is_open() and Reader.plate == model.plate
    expect Reader.commands == model.commands
  }
}
