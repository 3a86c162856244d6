# Notes

## Open questions
- **Which well has come wrong if a line's name is damaged into another's?** The driver can't tell which of the two lines is true, and keeps the first. So I took it that the well that's named has come wrong in that try, and the other was dropped. If the named well is wrong in a second try too, the read may fail on its checksum.

## Rules that must always hold
1. A well's printed name parses back to the same well, in every format, rows AA to AF included.
2. A name outside the chosen format is refused, and never taken for some other well.
3. A block covers exactly the wells between its corners, inclusive.
4. A finished read holds exactly one value or flag for every well that I asked for, and nothing for any other.
5. The values that I get are the ones that the reader measured, however its lines are padded, and whichever were dropped or damaged.
6. No command is sent while another still awaits its reply.
7. Every read that I start ends by being collected or aborted.
8. Each table holds only what the reader measured in that read, with the measurement that I asked for.
9. I get every table that was finished, however the series fails.
10. My plate stays in after a read only if I asked for that or my series is still going, and closing the session always ejects it.
11. A series with one measurement sends `MODE` once at most, however many cycles it has.
12. A session's first read always sends `MODE`.
13. With the usual options, one changed or lost byte in a stream never fails a read.

## Other rules
- A column may be padded to two digits, so B07 is B7. Names are printed and sent without padding.
- Lowercase names are refused, since some labs use a to f for rows 27 to 32.
- A block's corners may be any opposite pair, in either order. A well that's chosen twice is read once.
- Wells are read and listed in plate order, row by row. A read of no wells gives an empty table.
- A selection has to be for the format of the plate that's loaded.
- The driver only requires that a wavelength is positive and a gain isn't negative. The reader refuses what it can't do, and the fake accepts everything that a test hasn't told it to refuse.
- A read leaves out `MODE` if it has the same measurement as the last read that the reader accepted in this session, and the reader still holds that measurement. That goes for single reads and a series' reads in any mix, whatever the wells or the plate, and however that last read ended. Any other read sends `MODE` first, even one that tries a refused `READ` again with a `MODE` that was accepted. So `MODE` is sent again if a refused read has changed the reader's measurement.
- Two measurements are the same only if their kind, their wavelengths and any gain are all the same.
- If the reader refuses to start a read, as with its lid open, the plate stays in and the script may try again. If the lid opens during a read, the read fails and is aborted.
- If a read breaks off for a reason other than the lid, the driver asks the reader to confirm the code, since its line may have been damaged. If the reader has no such fault, the read goes on.
- Between starting a read and ending it, the session's other commands fail with `:read_in_progress`.
- Missing lines are asked for when the checksum's line arrives, or after `timeout` without a useful line. The read fails with `:incomplete` after `retries` requests in a row that bring none of them.
- If the checksum doesn't match, the whole read is asked for again, up to `retries` times. A try that matches its own checksum ends the read. From the third try on, one that doesn't is put to a vote with the two before it: each well, and the checksum, is taken from two tries that agree, or else from the latest. That table is given if it matches that checksum. A read that fails gives no partial table.
- A reply is never asked for again. A line of any length that ends with the awaited reply, whether `OK` or `ERR`, counts as that reply, and whatever comes before it on that line counts as dropped. A reply that's itself damaged counts as lost.
- If a reply is overdue, or the task is canceled while it waits for one, the session is closed for good. A task that's canceled while it waits for a read's lines still aborts the read, and its session stays open if the reader agrees.
- A script that's canceled or runs past its own deadline while it dials gets `:canceled`, and not `:unreachable`.
- A session is also closed for good if its connection is lost, or if the reader refuses an abort.
- If a read worked but its plate couldn't be ejected, `collect` hangs up and fails with `:not_ejected`, which holds the results. If it was to be kept and `KEEP` is refused or unanswered, `collect` hangs up and fails with `:not_kept`, which holds them too.
- A read that fails ejects the plate, even if the script asked to keep it.

### A series
- Each cycle reads the wells once for each measurement, in the order given. Each is an ordinary read, with its own checksum and retries.
- Counting from 0, cycle n is due n intervals after the series began. It never starts early, a late one starts at once, and none is skipped.
- Nothing is sent between cycles, so a lost connection or an open lid is only noticed when the next one starts. There's no wait after the last cycle.
- A series with no cycles (or a negative number), no measurements, a measurement listed twice or a negative interval is refused with nothing sent. Those are checked in that order, and before whether it's out of turn or for the wrong format.
- If the reader refuses to start the very first read, the plate stays in. Any other failure or a cancellation ends the series and ejects the plate, by hanging up if need be.
- A series that's canceled while it waits for its last `KEEP` or `EJECT` fails with `:canceled`, holds every table, and leaves no plate in. A plain `collect` that's canceled at that point succeeds if the reader agrees, and keeps the plate if it was asked to.
- A table counts as finished once it matches its checksum, even if its `KEEP` or `EJECT` then fails. The cause is then `:not_kept` or `:not_ejected`, unless the task was canceled.
- A well's times and readings are an empty list if the series didn't read that well or that measurement. A name that's off the plate is refused.

### The fake
- A well takes its next reading when the fake accepts a read of it, even one that's later aborted, and only from the list that applies. A refused read or a `RESEND` takes none, and loading another plate doesn't start a list again.
- `set_reading` gives a well a list of one, for any measurement. A new list replaces the well's earlier one for the same measurement, or for any. An empty list panics.
- A measurement is refused at its `MODE`, every time. So refusing the one that a session has just read doesn't stop the reads that leave out `MODE`.
- Reads are counted over the fake's whole life, across plates and sessions. What's left of a fault that's aimed at one read doesn't carry over to the next.
- If one line has the same fault both aimed at a read and not aimed, the drops, the damage or the stalls add up, and the lid opens once.
