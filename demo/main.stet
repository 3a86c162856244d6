// A script that uses the package. It reads some wells' absorbance, and prints them.
//
//     demo --reader 127.0.0.1:5025 --format wells-384 A1:B3 P24

import cli
import grants
import platereader { Format, Nanometers, Reader, Results, Selection, Session }
import settings
import tls

// Reads the absorbance of some wells of one plate.
data Arguments {
  reader: settings.Peer,         // the reader's host and port
  format: Format = :wells_96,    // the plate's format
  wavelength: Nanometers = 450,  // in nanometers
  wells: List<Text>,             // wells such as B7, or blocks such as A1:H6
}

Arguments is cli.Cli { format as "--format", wells as "WELLS" }

fn choose(format: Format, words: [Text]) -> Selection {
  var wells = Selection.new(format)
  for word in words {
    (corner, opposite) = word.cut(':')
    wells.add_block(corner, opposite else corner)
  }

  wells
}

fn read_plate(instrument: grants.Peer, wells: Selection, wavelength: Nanometers) -> Results {
  var session = Session.open(Reader.dial(instrument))
  session.load(wells.format)
  started = session.start(wells, :absorbance(wavelength))
  session.collect(take started)
}

fn print_results(results: Results) {
  for well, reading in results.readings {
    match reading {
      :value(value) => Console.print("{well}\t{value}")
      :over_range => Console.print("{well}\tover range")
    }
  }
}

fn main() -> u8 {
  arguments = cli.read<Arguments>("demo") catch e { return cli.report(e) }
  wells = choose(arguments.format, arguments.wells)
  instrument = grants.peer_plaintext(arguments.reader.host, arguments.reader.port)
  with Tls = tls.Off {}, Reader = (platereader.Tcp {}) {
    results = read_plate(instrument, wells, arguments.wavelength) catch error {
      if error is :not_ejected(table) { print_results(table) }
      fail error
    }

    print_results(results)
  }

  0
}
