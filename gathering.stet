// Takes in a read's lines, and asks again for those that were dropped or damaged.

must only panic explicitly

import ./channel { Channel }
import ./errors { Error }
import ./plate { Well }
import ./platereader { Reader }
import ./protocol { Line, Written }
import ./results { Results }
import ./selection { Selection }
import ./tries { Received, majority }

// Returns the table of a read that the reader has just accepted. It leaves the read to be ended.
pub fn gather(edit channel: Channel, wells: Selection, retries: Size) -> Results {
  claim if succeeds { is_sound(result, wells) }
  claim if succeeds {
    every well: Well { result.readings.has(well) == wells.has(well) }
  }

  claim never fails :not_ejected(_) | :not_kept(_)
  claim is_kept_in_order(old channel, channel)
  claim if fails :stalled | :disconnected { not channel.is_open() }
  claim before Channel.ask(_, command) { command is :resend(_) }
  claim if fails :refused(code) { was_refused_with(code) }

  // It gives up on the checksum after the first try and all of the retries, and no sooner.
  spec try_count = retries + 1
  claim fill_gaps.calls.size <= try_count
  claim if fails :bad_checksum { fill_gaps.calls.size == try_count }

  // By then it has checked each try, and a vote after each but the first two.
  spec votes = max(try_count - 2, 0)
  claim if fails :bad_checksum {
    majority.calls.size == votes and Received.results.calls.size == try_count + votes
  }

  // A try that gives a table is the last.
  claim if Received.results returned some(_) { succeeds }

  var earlier = List<Received>()
  for attempt in 0..=retries {
    invariant earlier.size == min(attempt, 2)
    invariant every received in earlier { has_only_what_arrived(received) }

    // A checksum can't say which line was damaged, so they're all asked for again.
    if attempt > 0 { channel.ask(:resend(wells.wells())) }
    var received = Received.new(wells)
    receive_stream(edit channel, edit received)
    fill_gaps(edit channel, edit received, retries)
    prove has_only_what_arrived(received)
    if received.results() is some(table) {
      prove came_in(table, received.written)
      return table
    }

    // A large read may never have a try with no damage, but it's seldom the same line twice.
    if earlier is [first, second] {
      voted = majority(first, second, received)
      prove has_only_what_arrived(voted)
      if voted.results() is some(table) {
        prove came_in(table, voted.written)
        return table
      }

      _ = earlier.remove(0)
    }

    earlier.push(received)
  }

  fail Error.bad_checksum
}

// Asks again for the lines that were dropped, for as long as that brings any of them.
fn fill_gaps(edit channel: Channel, edit received: Received, retries: Size) {
  claim identical(received.requested, old received.requested)
  claim only_adds_what_arrived(old received, received)
  claim never fails :bad_checksum | :not_ejected(_) | :not_kept(_)
  claim is_kept_in_order(old channel, channel)
  claim if fails :stalled | :disconnected { not channel.is_open() }
  claim if fails :refused(code) { was_refused_with(code) }
  claim if succeeds { received.missing_count() == 0 }
  claim if fails :incomplete(missing) {
    received.missing_count() > 0 and missing == received.missing_wells()
  }

  var retries_left = retries
  while received.missing_count() > 0 {
    invariant only_adds_what_arrived(old received, received)

    if retries_left == 0 { fail Error.incomplete(received.missing_wells()) }
    missing = received.missing_count()
    channel.ask(:resend(received.missing_wells()))
    receive_stream(edit channel, edit received)
    retries_left = if received.missing_count() < missing { retries } else { retries_left - 1 }
  }
}

// Takes in lines until the stream ends or falls silent, or there are none left to wait for.
fn receive_stream(edit channel: Channel, edit received: Received) {
  claim identical(received.requested, old received.requested)
  claim only_adds_what_arrived(old received, received)
  claim never fails :bad_checksum | :not_ejected(_) | :not_kept(_)
  claim is_kept_in_order(old channel, channel)
  claim if fails :stalled | :disconnected { not channel.is_open() }
  claim if fails :refused(code) { was_refused_with(code) }

  while received.missing_count() > 0 {
    invariant only_adds_what_arrived(old received, received)

    line = channel.listen(line => received.needs(line) or line is :end(_) | :fault(_)) else return
    if line is :fault(code) {
      if errors.from_code(code) is :lid_open { fail Error.lid_open }

      // A code that the driver doesn't know may be a damaged one. If the read has really broken
      // off, this is refused with the true code.
      channel.ask(:resend([]))
      return
    }

    received.add(line)
    if line is :end(_) { return }
  }
}

// Whether a table is for just these wells, and holds only what the reader sent and vouched for.
pub spec fn is_sound(table: Results, wells: Selection) -> Bool {
  table.format == wells.format
    and table.readings.keys() == wells.wells()
    and any lines: Map<Well, Written> { came_in(table, lines) }
}

// Whether a table's values are those of these lines, which all arrived, as did their checksum.
spec fn came_in(table: Results, lines: Map<Well, Written>) -> Bool {
  (every well, reading in table.readings {
    lines.get(well) is some(written)
      and written.reading == reading
      and has_arrived(:well(well, written))
  }) and has_arrived(:end(protocol.checksum_of(table.readings.keys(), lines)))
}

spec fn has_only_what_arrived(received: Received) -> Bool {
  (every well, written in received.written { has_arrived(:well(well, written)) })
    and if received.checksum is some(checksum) { has_arrived(:end(checksum)) }
}

spec fn only_adds_what_arrived(before: Received, after: Received) -> Bool {
  (every well, written in after.written {
    before.written.get(well) == written or has_arrived(:well(well, written))
  })
    and if after.checksum is some(checksum) {
      before.checksum == checksum or has_arrived(:end(checksum))
    }
}

spec fn has_arrived(line: Line) -> Bool {
  any Reader.receive returned :line(text) { protocol.parse_line(text) == line }
}

pub spec fn was_refused_with(code: Str) -> Bool {
  any Reader.receive returned :line(text) {
    protocol.parse_line(text) is some(:refused(_, given)) and given == code
  }
}

// Whether the channel's measurement is as it was, and it hasn't closed without hanging up.
spec fn is_kept_in_order(before: Channel, after: Channel) -> Bool {
  after.measurement == before.measurement
    and if before.is_open() { after.is_open() or Reader.hang_up called }
}
