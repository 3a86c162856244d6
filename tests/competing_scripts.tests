// Several scripts that want one reader at the same time.

import platereader { Reader, Reading }
import tasks
import ./support/helpers { loaded, open }
import ./support/scripts { check_series, fill_plate, prepare_series, run_script }

with platereader

test "a reader serves one session at a time" {
  first = open()
  expect open() fails :refused("BUSY")
  first.close()
  expect open() succeeds
}

test "scripts that compete for one reader each get their own wells" {
  expected = fill_plate([(0, :value(1)), (1, :value(2)), (2, :value(3))])
  tables = simulate(only: [], () => tasks.map(expected.keys(), name => {
    // A script that finds the reader busy tries again.
    for _ in 0..5 {
      if run_script([name]) is some(table) { return table }
      _ = tasks.sleep(1s)
    }

    Map<Text, Reading>()
  }))

  expect tables == expected.map((name, reading) => Map.of_pairs([(name, reading)]))
  expect Reader.plate is none
}

test "another script can't get at the reader between a series' cycles" {
  series = prepare_series(interval: 40s)
  var session = loaded(:wells_1536)
  (outcome, intruders) = simulate(
    only: [],
    () => tasks.all(
      () => check_series(edit session, series, keep_plate: false),
      () => tasks.map([0s, 20s, 40s], delay => {
        _ = tasks.sleep(delay)
        run_script(["A1"])
      }),
    ),
  )

  expect outcome.0 == 4 and intruders.all(table => table is none)
}
