// Takes in a read's lines, and asks again for those that were dropped or damaged.

must only panic explicitly

import ./channel { Channel }
import ./errors { Error }
import ./platereader { Reader }
import ./protocol { Line }
import ./results { Results }
import ./selection { Selection }
import ./tries { Received, RecentTries, majority }

// Returns the table of a read that the reader has just accepted. It leaves the read to be ended.
pub fn gather(edit channel: Channel, wells: Selection, retries: Size) -> Results {
  claim if succeeds { is_sound(result, wells) }
  claim never fails :not_ejected(_) | :not_kept(_)
  claim keeps_channel_rules(old channel, channel)
  claim if fails :stalled | :disconnected { not channel.is_open() }
  claim before Channel.ask(_, command) { command is :resend(_) }
  claim if fails :refused(code) { was_refused_with(code) }

  // It gives up on the checksum after the first try and all of the retries, and no sooner.
  spec try_count = retries + 1
  claim fill_gaps.calls.size <= try_count
  claim if fails :bad_checksum { fill_gaps.calls.size == try_count }

  // By then it has checked each try, and a vote after each but the first two.
  spec votes = max(try_count - 2, 0)
  claim if fails :bad_checksum {
    majority.calls.size == votes and Received.results.calls.size == try_count + votes
  }

  // A try that gives a table is the last.
  claim if Received.results returned some(_) { succeeds }

  var recent = RecentTries.new()
  for attempt in 0..=retries {
    invariant recent.tries.size == min(attempt, 3)
    invariant every received in recent.tries { is_try_of(received, wells) }

    // A checksum can't say which line was damaged, so they're all asked for again.
    if attempt > 0 { channel.ask(:resend(wells.wells())) }
    recent.add(receive_try(edit channel, wells, retries))
    prove every received in recent.tries { is_try_of(received, wells) }
    prove every source: Received {
      if recent.has_lines_of(source) { is_try_of(source, wells) }
    }

    if recent.results() is some(table) { return table }
  }

  fail Error.bad_checksum
}

// Returns a line for every well and for the checksum, starting with the stream that's under way.
fn receive_try(edit channel: Channel, wells: Selection, retries: Size) -> Received {
  var received = Received.new(wells)
  receive_stream(edit channel, edit received)
  fill_gaps(edit channel, edit received, retries)
  received
}

// Asks again for the lines that were dropped, for as long as that brings any of them.
fn fill_gaps(edit channel: Channel, edit received: Received, retries: Size) {
  claim identical(received.requested, old received.requested)
  claim has_only_what_arrived(received, before: old received)
  claim never fails :bad_checksum | :not_ejected(_) | :not_kept(_)
  claim keeps_channel_rules(old channel, channel)
  claim if fails :stalled | :disconnected { not channel.is_open() }
  claim if fails :refused(code) { was_refused_with(code) }
  claim if succeeds { received.missing_count() == 0 }
  claim if fails :incomplete(missing) {
    received.missing_count() > 0 and missing == received.missing_wells()
  }

  var retries_left = retries
  while received.missing_count() > 0 {
    invariant has_only_what_arrived(received, before: old received)

    if retries_left == 0 { fail Error.incomplete(received.missing_wells()) }
    missing = received.missing_count()
    channel.ask(:resend(received.missing_wells()))
    receive_stream(edit channel, edit received)
    retries_left = if received.missing_count() < missing { retries } else { retries_left - 1 }
  }
}

// Takes in lines until the stream ends or falls silent, or there are none left to wait for.
fn receive_stream(edit channel: Channel, edit received: Received) {
  claim identical(received.requested, old received.requested)
  claim has_only_what_arrived(received, before: old received)
  claim never fails :bad_checksum | :not_ejected(_) | :not_kept(_)
  claim keeps_channel_rules(old channel, channel)
  claim if fails :stalled | :disconnected { not channel.is_open() }
  claim if fails :refused(code) { was_refused_with(code) }

  while received.missing_count() > 0 {
    invariant has_only_what_arrived(received, before: old received)

    line = channel.listen(line => received.needs(line) or line is :end(_) | :fault(_)) else return
    if line is :fault(code) {
      if errors.from_code(code) is :lid_open { fail Error.lid_open }

      // A code that the driver doesn't know may be a damaged one. If the read has really broken
      // off, this is refused with the true code.
      channel.ask(:resend([]))
      return
    }

    received.add(line)
    if line is :end(_) { return }
  }
}

// Whether a table is for just these wells, and holds only what the reader sent and vouched for.
pub spec fn is_sound(table: Results, wells: Selection) -> Bool {
  any source: Received { source.gives(table) and is_try_of(source, wells) }
}

// Whether this is for these wells, and all of its lines arrived during this call.
spec fn is_try_of(received: Received, wells: Selection) -> Bool {
  identical(received.requested, wells) and has_only_what_arrived(received, before: none)
}

// Whether each of a try's lines arrived during this call, apart from those that it had before.
spec fn has_only_what_arrived(received: Received, before: Received?) -> Bool {
  (every well, written in received.written {
    before?.written.get(well) == written or has_arrived(:well(well, written))
  })
    and if received.checksum is some(checksum) {
      before?.checksum == checksum or has_arrived(:end(checksum))
    }
}

spec fn has_arrived(line: Line) -> Bool {
  any Reader.receive returned :line(text) { protocol.parse_line(text) == line }
}

pub spec fn was_refused_with(code: Str) -> Bool {
  any Reader.receive returned :line(text) {
    protocol.parse_line(text) is some(:refused(_, given)) and given == code
  }
}

// Whether the channel's measurement is as it was, and it hasn't closed without hanging up.
spec fn keeps_channel_rules(before: Channel, after: Channel) -> Bool {
  after.measurement == before.measurement
    and if before.is_open() { after.is_open() or Reader.hang_up called }
}
