// Runs generated scripts on a session, and on a plain model of the rules in NOTES.md.

import platereader {
  Error, Format, Measurement, Reader, Selection, Session, Value, fake_instrument,
}

with platereader

type Ending = collect | keep | abort

type Step =
  | load(Format)
  | eject
  | read(Format, wavelength: platereader.Nanometers, Ending)
  | open_lid
  | close_lid

data Model { plate: Format? = none, is_lid_open: Bool = false, commands: List<Text> = ["HELLO 1"] }

// Returns the error that the step should fail with, if any.
fn Model.apply(edit self, step: Step) -> Error? {
  match step {
    :load(format) => {
      if @plate is not none { return :plate_already_loaded }
      @commands.push("LOAD {format.rows * format.columns}")
      if @is_lid_open { return :lid_open }
      @plate = format
    }
    :eject => {
      if @plate is none { return :no_plate }
      @commands.push("EJECT")
      @plate = none
    }
    :read(selected, wavelength, ending) => {
      loaded = @plate else return :no_plate
      if loaded != selected { return :wrong_format(loaded, selected) }
      @commands.append(["MODE ABS {wavelength}", "READ A1 H12"])
      if @is_lid_open { return :lid_open }
      @commands.push(match ending {
        :collect => "EJECT"
        :keep => "KEEP"
        :abort => "ABORT"
      })

      if ending is not :keep { @plate = none }
    }
    :open_lid => @is_lid_open = true
    :close_lid => @is_lid_open = false
  }

  none
}

fn perform(edit session: Session, step: Step) {
  match step {
    :load(format) => session.load(format)
    :eject => session.eject()
    :read(format, wavelength, ending) => {
      var wells = Selection.new(format)
      for name in ["H12", "A1"] {
        wells.add(name) catch e { panic("{e}") }
      }

      started = session.start(wells, :absorbance(wavelength))
      match ending {
        :collect | :keep => {
          table = session.collect(take started, keep_plate: ending is :keep)
          expect table.format == format
          expect table.readings.values() == [:value(0.0101), :value(0.0812)]
        }
        :abort => session.abort(take started)
      }
    }
    :open_lid => Reader.open_lid()
    :close_lid => Reader.close_lid()
  }
}

test "a session agrees with a plain model" (steps: List<Step>) {
  var session = Session.open(Reader.dial(fake_instrument())), model = Model {}
  for step in steps {
    if model.apply(step) is some(expected) {
      expect perform(edit session, step) fails error and "{error}" == "{expected}"
    } else {
      expect perform(edit session, step) succeeds
    }

    expect session.is_open() and Reader.plate == model.plate
    expect Reader.commands == model.commands
  }
}
