// The table of a finished read, and how it's gathered from a stream's lines.

must only panic explicitly

import ./plate { Format, NoSuchWell, Well }
import ./protocol { Line, Reading }
import ./selection { Selection }

// The readings are in plate order.
pub type Results { pub readonly format: Format, pub readonly readings: Map<Well, Reading> }

pub Results is Equal

// Returns a well's reading by its name, or none if that well wasn't requested.
pub fn Results.get(self, name: Str) -> Reading? fails NoSuchWell {
  claim if @format.well(name) returns well {
    succeeds and result == @readings.get(well)
  } else {
    fails
  }

  @readings.get(@format.well(name))
}

// Returns the wells that the reader flagged as over range, in plate order.
pub fn Results.over_range(self) -> List<Well> {
  claim every well: Well { result.has(well) == (@readings.get(well) is :over_range) }
  claim if selection.is_in_plate_order(@readings.keys()) { selection.is_in_plate_order(result) }

  @readings.keys().filter(well => @readings.get(well) is :over_range)
}

// What has arrived so far of one read.
pub type Received {
  pub readonly requested: Selection,
  pub readonly readings: Map<Well, Reading> = Map(),
  pub readonly checksum: u32? = none,
}
  claim every well, _ in @readings { @requested.has(well) }

pub fn Received.new(take requested: Selection) -> Received { Received { requested } }

// Returns whether the line is one that's still needed. Only a damaged line can name a well that
// wasn't requested, or differ from an earlier one, and the checksum shows if the wrong one was
// kept.
pub fn Received.needs(self, line: Line) -> Bool {
  match line {
    :well(well, _) => @requested.has(well) and not @readings.has(well)
    :end(_) => @checksum is none
    :accepted(_) | :refused(_, _) | :fault(_) => false
  }
}

// Keeps a line if it's needed.
pub fn Received.add(edit self, line: Line) {
  // A line is kept just as it came, and never replaces an earlier one.
  claim identical(@requested, old @requested)
  claim every well: Well {
    @readings.get(well)
      == if line is :well(named, reading) and named == well and @requested.has(well) {
        (old @readings).get(well) else reading
      } else {
        (old @readings).get(well)
      }
  }

  claim @checksum
    == if line is :end(checksum) { (old @checksum) else checksum } else { old @checksum }

  if not @needs(line) { return }
  if line is :well(well, reading) { @readings[well] = reading }
  if line is :end(checksum) { @checksum = checksum }
}

pub fn Received.missing_wells(self) -> List<Well> {
  claim every well: Well {
    result.has(well) == (@requested.has(well) and not @readings.has(well))
  }

  @requested.wells().filter(well => not @readings.has(well))
}

// Returns how many lines have yet to arrive, counting the checksum's.
pub fn Received.lines_missing(self) -> Int {
  claim result >= 0
  claim (result == 0) == (@checksum is not none and @has_every_well())

  // Every reading is for a requested well, so counting them is as good as looking for each.
  proof pigeonhole(@readings.keys(), well => well, @requested.wells())
  prove if @has_every_well() { @requested.size() <= @readings.size } by {
    pigeonhole(@requested.wells(), well => well, @readings.keys())
  }

  @requested.size() - @readings.size + if @checksum is none { 1 } else { 0 }
}

// Returns the table, or none if a line is missing or the checksum doesn't match.
pub fn Received.results(self) -> Results? {
  claim if result is some(table) {
    table.format == @requested.format
      and every well: Well { table.readings.has(well) == @requested.has(well) }
  }

  // Its values are the ones that arrived, and the reader's checksum covers them all.
  claim if result is some(table) {
    table.readings.keys() == @requested.wells()
      and table.readings == @readings
      and @checksum == protocol.checksum_of(table.readings)
  }

  // A read that's whole and sound is never turned down.
  claim every table: Map<Well, Reading> {
    if table.keys() == @requested.wells()
        and table == @readings
        and @checksum == protocol.checksum_of(table) {
      result is not none
    }
  }

  var readings = Map<Well, Reading>()
  for well in @requested.wells() { readings[well] = try @readings.get(well) }
  if @checksum != protocol.checksum(readings) { return none }
  Results { format: @requested.format, readings }
}

// Puts together what most of three tries had for each line. Where all three differ, it's the
// last's.
pub fn majority(first: Received, second: Received, last: Received) -> Received {
  claim identical(result.requested, last.requested)

  // A line that's wrong in just one of the tries is outvoted.
  claim every well, _ in last.readings {
    is_majority(
      result.readings.get(well),
      first.readings.get(well),
      second.readings.get(well),
      last.readings.get(well),
    )
  }

  claim is_majority(result.checksum, first.checksum, second.checksum, last.checksum)
  claim every well, _ in result.readings { last.readings.has(well) }

  var voted = Received.new(last.requested)
  for well, reading in last.readings {
    voted.readings[well] = agreed(first.readings.get(well), second.readings.get(well)) else reading
  }

  voted.checksum = agreed(first.checksum, second.checksum) else last.checksum
  voted
}

fn agreed<T: Equal + Copy>(a: T?, b: T?) -> T? {
  if a == b { a } else { none }
}

// Whether a line is one of three, and is the one that two of them share if there is one.
spec fn is_majority<T: Exact + Equal>(line: T?, a: T?, b: T?, c: T?) -> Bool {
  (line == a or line == b or line == c)
    and (if a is not none and (a == b or a == c) { line == a })
    and (if b is not none and b == c { line == b })
}

spec fn Received.has_every_well(self) -> Bool {
  every well: Well {
    if @requested.has(well) { @readings.has(well) }
  }
}
