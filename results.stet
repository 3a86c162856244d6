// The table of a finished read, and how it's gathered from a stream's lines.

must only panic explicitly

import ./plate { Format, NoSuchWell, Well }
import ./protocol { Line, Reading, Written }
import ./selection { Selection }

// The readings are in plate order.
pub type Results { pub readonly format: Format, pub readonly readings: Map<Well, Reading> }

pub Results is Equal

// Returns a well's reading by its name, or none if that well wasn't requested.
pub fn Results.get(self, name: Str) -> Reading? fails NoSuchWell {
  claim if @format.well(name) returns well {
    succeeds and result == @readings.get(well)
  } else {
    fails
  }

  @readings.get(@format.well(name))
}

// Returns the wells that the reader flagged as over range, in plate order.
pub fn Results.over_range(self) -> List<Well> {
  claim every well: Well { result.has(well) == (@readings.get(well) is :over_range) }
  claim if selection.is_in_plate_order(@readings.keys()) { selection.is_in_plate_order(result) }

  @readings.keys().filter(well => @readings.get(well) is :over_range)
}

// What has arrived so far of one read.
pub type Received {
  pub readonly requested: Selection,
  pub readonly lines: Map<Well, Written> = Map(),
  pub readonly checksum: u32? = none,
}
  claim every well, _ in @lines { @requested.has(well) }

pub fn Received.new(take requested: Selection) -> Received { Received { requested } }

// Returns whether the line is one that's still needed. Only a damaged line can name a well that
// wasn't requested, or differ from an earlier one, and the checksum shows if the wrong one was
// kept.
pub fn Received.needs(self, line: Line) -> Bool {
  match line {
    :well(well, _) => @requested.has(well) and not @lines.has(well)
    :end(_) => @checksum is none
    :accepted(_) | :refused(_, _) | :fault(_) => false
  }
}

// Keeps a line if it's needed.
pub fn Received.add(edit self, line: Line) {
  // A line is kept just as it came, and never replaces an earlier one.
  claim identical(@requested, old @requested)
  claim every well: Well {
    @lines.get(well)
      == if line is :well(named, written) and named == well and @requested.has(well) {
        (old @lines).get(well) else written
      } else {
        (old @lines).get(well)
      }
  }

  claim @checksum
    == if line is :end(checksum) { (old @checksum) else checksum } else { old @checksum }

  if not @needs(line) { return }
  if line is :well(well, written) { @lines[well] = written }
  if line is :end(checksum) { @checksum = checksum }
}

pub fn Received.missing_wells(self) -> List<Well> {
  claim every well: Well {
    result.has(well) == (@requested.has(well) and not @lines.has(well))
  }

  @requested.wells().filter(well => not @lines.has(well))
}

// Returns how many lines have yet to arrive, counting the checksum's.
pub fn Received.lines_missing(self) -> Int {
  claim result >= 0
  claim (result == 0) == (@checksum is not none and @has_every_well())

  // Every line is for a requested well, so counting them is as good as looking for each.
  proof pigeonhole(@lines.keys(), well => well, @requested.wells())
  prove if @has_every_well() { @requested.size() <= @lines.size } by {
    pigeonhole(@requested.wells(), well => well, @lines.keys())
  }

  @requested.size() - @lines.size + if @checksum is none { 1 } else { 0 }
}

// Returns the table, or none if a line is missing or the checksum doesn't match.
pub fn Received.results(self) -> Results? {
  claim if result is some(table) {
    table.format == @requested.format
      and every well: Well { table.readings.has(well) == @requested.has(well) }
  }

  // Its values are the ones that arrived, and the reader's checksum covers them all.
  spec sum = protocol.checksum_of(@requested.wells(), @lines)
  claim if result is some(table) {
    table.readings.keys() == @requested.wells()
      and (every well, reading in table.readings { @lines.get(well)?.reading == reading })
      and @checksum == sum
  }

  // A read that's whole and sound is never turned down, however its lines were padded.
  claim if @has_every_well() and @checksum == sum { result is not none }

  wells = @requested.wells()
  if @checksum != try protocol.checksum(wells, @lines) { return none }
  var readings = Map<Well, Reading>()
  for well in wells { readings[well] = (try @lines.get(well)).reading }
  Results { format: @requested.format, readings }
}

// Puts together what most of three tries had for each line. Where all three differ, it's the
// last's.
pub fn majority(first: Received, second: Received, last: Received) -> Received {
  claim identical(result.requested, last.requested)

  // A line that's wrong in just one of the tries is outvoted.
  claim every well, _ in last.lines {
    is_majority(
      result.lines.get(well),
      first.lines.get(well),
      second.lines.get(well),
      last.lines.get(well),
    )
  }

  claim is_majority(result.checksum, first.checksum, second.checksum, last.checksum)
  claim every well, _ in result.lines { last.lines.has(well) }

  var voted = Received.new(last.requested)
  for well, written in last.lines {
    voted.lines[well] = agreed(first.lines.get(well), second.lines.get(well)) else written
  }

  voted.checksum = agreed(first.checksum, second.checksum) else last.checksum
  voted
}

fn agreed<T: Equal + Copy>(a: T?, b: T?) -> T? {
  if a == b { a } else { none }
}

// Whether a line is one of three, and is the one that two of them share if there is one.
spec fn is_majority<T: Exact + Equal>(line: T?, a: T?, b: T?, c: T?) -> Bool {
  (line == a or line == b or line == c)
    and (if a is not none and (a == b or a == c) { line == a })
    and (if b is not none and b == c { line == b })
}

spec fn Received.has_every_well(self) -> Bool {
  every well: Well {
    if @requested.has(well) { @lines.has(well) }
  }
}
