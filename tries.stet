// What each try of a read has brought, and the table that the tries make.

must only panic explicitly

import ./plate { Well }
import ./protocol { Line, Reading, Written }
import ./results { Results }
import ./selection { Selection }

// What has arrived so far in one try.
pub type Received {
  pub readonly requested: Selection,
  // Each well's reading, as the reader wrote it.
  pub readonly written: Map<Well, Written> = Map(),
  pub readonly checksum: u32? = none,
}
  claim every well, _ in @written { @requested.has(well) }

pub fn Received.new(take requested: Selection) -> Received { Received { requested } }

// Returns whether the line is one that's still needed. Only a damaged line can name a well that
// wasn't requested, or differ from an earlier one, and the checksum shows if the wrong one was
// kept.
pub fn Received.needs(self, line: Line) -> Bool {
  match line {
    :well(well, _) => @requested.has(well) and not @written.has(well)
    :end(_) => @checksum is none
    :accepted(_) | :refused(_, _) | :fault(_) => false
  }
}

// Keeps a line if it's needed.
pub fn Received.add(edit self, line: Line) {
  // A line is kept just as it came, and never replaces an earlier one.
  claim identical(@requested, old @requested)
  claim every well: Well {
    @written.get(well)
      == if line is :well(named, written) and named == well and @requested.has(well) {
        (old @written).get(well) else written
      } else {
        (old @written).get(well)
      }
  }

  claim @checksum
    == if line is :end(checksum) { (old @checksum) else checksum } else { old @checksum }

  if not @needs(line) { return }
  if line is :well(well, written) { @written[well] = written }
  if line is :end(checksum) { @checksum = checksum }
}

pub fn Received.missing_wells(self) -> List<Well> {
  claim every well: Well {
    result.has(well) == (@requested.has(well) and not @written.has(well))
  }

  @requested.wells().filter(well => not @written.has(well))
}

// Returns how many lines have yet to arrive. Each well has one, and so does the checksum.
pub fn Received.missing_count(self) -> Int {
  claim result >= 0
  claim (result == 0) == (@checksum is not none and @has_every_well())

  // Only requested wells are kept, so counting them is as good as looking for each.
  proof pigeonhole(@written.keys(), well => well, @requested.wells())
  prove if @has_every_well() { @requested.size() <= @written.size } by {
    pigeonhole(@requested.wells(), well => well, @written.keys())
  }

  @requested.size() - @written.size + if @checksum is none { 1 } else { 0 }
}

// Returns the table, or none if a line is missing or the checksum doesn't match.
pub fn Received.results(self) -> Results? {
  claim if result is some(table) {
    table.format == @requested.format
      and every well: Well { table.readings.has(well) == @requested.has(well) }
  }

  // Its values are the ones that arrived, and the reader's checksum covers them all.
  claim if result is some(table) { @gives(table) }

  // A read that's whole and sound is never turned down, however its lines were padded.
  claim if @has_every_well() and @matches_checksum() { result is not none }

  wells = @requested.wells()
  if @checksum != try protocol.checksum(wells, @written) { return none }
  var readings = Map<Well, Reading>()
  for well in wells { readings[well] = (try @written.get(well)).reading }
  Results.new(@requested.format, readings)
}

// The last three tries of a read, oldest first.
pub type RecentTries { pub readonly tries: List<Received> = [] }

pub fn RecentTries.new() -> RecentTries { RecentTries {} }

pub fn RecentTries.add(edit self, take latest: Received) {
  if @tries.size == 3 { _ = @tries.remove(0) }
  @tries.push(latest)
}

// Returns the latest try's table or, failing that, the table that all three vote for. A large read
// may never have a try with no damage, but it's seldom the same line twice.
pub fn RecentTries.results(self) -> Results? {
  // The table is made only of lines that the tries brought.
  claim if result is some(table) {
    any source: Received { source.gives(table) and @has_lines_of(source) }
  }

  (try @tries.last()).results() else (try @vote()).results()
}

fn RecentTries.vote(self) -> Received? {
  if @tries is [first, second, last] { majority(first, second, last) } else { none }
}

// Puts together what most of three tries had for each line. Where all three differ, it's the
// last's.
pub fn majority(first: Received, second: Received, last: Received) -> Received {
  claim identical(result.requested, last.requested)

  // A line that's wrong in just one of the tries is outvoted.
  claim every well, _ in last.written {
    is_majority(
      result.written.get(well),
      first.written.get(well),
      second.written.get(well),
      last.written.get(well),
    )
  }

  claim is_majority(result.checksum, first.checksum, second.checksum, last.checksum)
  claim every well, _ in result.written { last.written.has(well) }

  var voted = Received.new(last.requested)
  for well, written in last.written {
    voted.written[well] = agreed(first.written.get(well), second.written.get(well)) else written
  }

  voted.checksum = agreed(first.checksum, second.checksum) else last.checksum
  voted
}

fn agreed<T: Equal + Copy>(a: T?, b: T?) -> T? {
  if a == b { a } else { none }
}

// Whether a line is one of three, and is the one that two of them share if there is one.
spec fn is_majority<T: Exact + Equal>(line: T?, a: T?, b: T?, c: T?) -> Bool {
  (line == a or line == b or line == c)
    and (if a is not none and (a == b or a == c) { line == a })
    and (if b is not none and b == c { line == b })
}

spec fn Received.has_every_well(self) -> Bool {
  every well: Well {
    if @requested.has(well) { @written.has(well) }
  }
}

spec fn Received.matches_checksum(self) -> Bool {
  @checksum == protocol.checksum_of(@requested.wells(), @written)
}

// Whether a table has just the requested wells, with these readings, and the checksum matches them.
pub spec fn Received.gives(self, table: Results) -> Bool {
  table.format == @requested.format
    and table.readings.keys() == @requested.wells()
    and (every well, reading in table.readings { @written.get(well)?.reading == reading })
    and @matches_checksum()
}

// Whether this is of the same wells as one of the tries, and each of its lines is in one of them.
pub spec fn RecentTries.has_lines_of(self, source: Received) -> Bool {
  (any received in @tries { identical(received.requested, source.requested) })
    and (every well, written in source.written {
      any received in @tries { received.written.get(well) == written }
    })
    and any received in @tries { received.checksum == source.checksum }
}
