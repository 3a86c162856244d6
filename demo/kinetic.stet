// A script that uses a series. It reads a whole plate's absorbance, cycle after cycle, and prints a
// line for each reading with its cycle, time in milliseconds, measurement and well. Ctrl-C or
// SIGTERM ends it early, and it then prints the tables that were finished.
//
//     kinetic --reader 127.0.0.1:5025 --cycles 30 --interval 1m 450 620

import cli
import grants
import platereader {
  Format, Nanometers, Reader, Selection, Series, SeriesError, SeriesResults, Session,
}
import settings
import sockets
import tls

// Reads the absorbance of a whole plate, at intervals.
data Arguments {
  reader: settings.Peer,          // the reader's host and port
  format: Format = :wells_96,     // the plate's format
  cycles: Int,                    // how many times to read each wavelength
  interval: Duration,             // the time from one cycle's start to the next's
  wavelengths: List<Nanometers>,  // in nanometers
}

Arguments is cli.Cli {
  format as "--format", cycles as "--cycles", interval as "--interval", wavelengths as "WAVELENGTHS"
}

fn print_tables(run: SeriesResults) {
  for table in run.tables {
    for well, reading in table.results.readings {
      word: Text = match reading {
        :value(value) => value.text()
        :over_range => "over range"
      }

      Console.print("{table.cycle}\t{table.elapsed.ms()}\t{table.measurement}\t{well}\t{word}")
    }
  }
}

fn run_and_print(instrument: grants.Peer, series: Series) {
  var session = Session.open(Reader.dial(instrument))
  session.load(series.wells.format)
  run = session.read_series(series) catch SeriesError(error) {
    print_tables(error.finished)
    fail error
  }

  print_tables(run)
}

fn main() -> u8 {
  arguments = cli.read<Arguments>("kinetic") catch e { return cli.report(e) }
  series = Series {
    wells: Selection.whole_plate(arguments.format),
    measurements: arguments.wavelengths.map(wavelength => :absorbance(wavelength)),
    cycles: arguments.cycles,
    interval: arguments.interval,
  }

  instrument = grants.peer_plaintext(arguments.reader.host, arguments.reader.port)
  with Tls = tls.Off {}, Reader = (platereader.Tcp {}) {
    // The driver limits its own wait for the plate, and a limit here could cut the printing short.
    (_, received) =
      sockets.until_signal([:int, :term], forever, () => run_and_print(instrument, series))
    if received is some(signal) { Signals.exit_with_signal(signal) }
  }

  0
}
