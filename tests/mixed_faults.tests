// Reads and series under generated and simulated faults of every kind at once. The fake itself
// fails any test in which a command is sent while another awaits its reply.

import platereader { Format, ReadNumber, Reader, Reading, Well }
import ./support/helpers { is_usual, loaded, open, read_wells, select }
import ./support/scripts {
  Spot, by_name, check_series, fill_plate, prepare_series, read_plate, run_script, spot_names,
}

with platereader

type Times = Int where 1 <= it <= 5
type Seconds = Int where 0 <= it <= 90

type Fault =
  | drop(Spot, Times)
  | drop_checksum(Times)
  | damage(Spot, Times)
  | damage_checksum(Times)
  | open_lid(Spot)
  | stall(Spot, Seconds)

fn arrange(fault: Fault, in_read: ReadNumber? = none) {
  match fault {
    :drop(spot, times) => Reader.drop_line(spot_names[spot], times, in_read)
    :drop_checksum(times) => Reader.drop_checksum(times, in_read)
    :damage(spot, times) => Reader.damage_line(spot_names[spot], times, in_read)
    :damage_checksum(times) => Reader.damage_checksum(times, in_read)
    :open_lid(spot) => Reader.open_lid_after(spot_names[spot], in_read)
    :stall(spot, seconds) => Reader.stall_after(spot_names[spot], 1s * seconds, in_read)
  }
}

test "a read gives just what was measured or fails, and the plate comes out" (
  contents: List<(Spot, Reading)>,
  faults: List<Fault>,
) {
  expected = fill_plate(contents)
  for fault in faults { arrange(fault) }
  var session = open()
  table = read_plate(edit session, expected.keys()) catch _ {
    expect not faults.is_empty() and Reader.plate is none
    return
  }

  expect by_name(table) == expected and Reader.plate is none
}

test "whatever calls are lost or late, no table is wrong and no plate is left in" {
  expected = fill_plate([(0, :value(1.5)), (2, :over_range), (3, :value(-0.25))])
  Reader.drop_line("AA1")
  table = simulate(() => run_script(expected.keys()))
  expect table is none or table == expected
  expect Reader.plate is none
}

// A place in a block, which is taken modulo its size.
type Place = u16

test "a block of any size survives a damaged line and some dropped ones" (
  format: Format,
  corner: Well,
  opposite: Well,
  damaged: Place,
  dropped: [Place; 3],
) {
  wells = select("{moved_onto(format, corner)}:{moved_onto(format, opposite)}", format)
  chosen = wells.wells()
  Reader.damage_line(chosen[Int(damaged) % chosen.size].name(), times: 2)
  for place in dropped { Reader.drop_line(chosen[Int(place) % chosen.size].name()) }

  var session = loaded(format)
  expect is_usual(read_wells(edit session, wells), wells)
}

fn moved_onto(format: Format, well: Well) -> Well {
  Well { row: (well.row - 1) % format.rows + 1, column: (well.column - 1) % format.columns + 1 }
}

// Counts the reads that the driver tried to end as it ends one that worked.
fn reads_finished() -> Int {
  var count = 0, is_reading = false
  for call in Reader.send.calls {
    line = call.args.line
    if is_reading and (line == "KEEP" or line == "EJECT") { count += 1 }
    is_reading = line.starts_with("READ ") or line.starts_with("RESEND")
  }

  count
}

type OneOfFour = Int where 1 <= it <= 4

test "a series gives every table that was finished, each with just its own read's values" (
  faults: List<(Fault, OneOfFour?)>,
  keep_plate: Bool,
) {
  series = prepare_series(interval: 40s)
  for (fault, in_read) in faults { arrange(fault, in_read) }
  var session = loaded(:wells_1536)
  (tables, failure) = check_series(edit session, series, keep_plate)
  expect tables == reads_finished()
  expect failure is none or not faults.is_empty()
  expect (Reader.plate is not none) == (keep_plate and failure is none)
}

test "whatever calls are lost or late, a series' tables are true and no plate is left in" {
  series = prepare_series(interval: 40s)
  Reader.drop_line("AA1", in_read: 2)
  keep_plate = each(false, true)
  simulate(() => {
    var session = loaded(:wells_1536) catch _ { return }
    (tables, failure) = check_series(edit session, series, keep_plate)
    expect tables == reads_finished()
    expect (Reader.plate is not none) == (keep_plate and failure is none)
  })

  expect Reader.plate is none
}
