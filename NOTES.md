# Notes

## Rules that must always hold
1. A well's printed name parses back to the same well, in every format, rows AA to AF included.
2. A name outside the chosen format is refused, and never taken for some other well.
3. A block covers exactly the wells between its corners, inclusive.
4. A finished read holds exactly one value or flag for every well that I asked for, and nothing for any other.
5. Each table holds only what the reader measured in that read, with the measurement that I asked for, however its lines are padded and whichever were dropped or damaged.
6. With the usual options, one changed or lost byte in a stream never fails a read.
7. No command is sent while another still awaits its reply.
8. Every read that I start ends by being collected or aborted.
9. I get every table that was finished, however the series fails.
10. My plate stays in after a read only if I asked for that or my series is still going, and closing the session always ejects it.
11. A session's first read always sends `MODE`, and a series with one measurement sends it once at most, however many cycles it has.

## Other rules
### Wells
- A column may be padded to two digits, so B07 is B7. Names are printed and sent without padding.
- Lowercase names are refused, since some labs use a to f for rows 27 to 32.
- A block's corners may be any opposite pair, in either order. A well that's chosen twice is read once.
- Wells are read and listed row by row. A read of no wells gives an empty table.

### Starting a read
- A selection has to be for the format of the plate that's loaded.
- The driver only requires that a wavelength is positive and a gain isn't negative. The reader refuses what it can't do.
- Two measurements are the same only if their kind, their wavelengths and any gain are all the same. The wells, the plate, how the last read ended and whether either read is part of a series make no difference to whether `MODE` is sent.
- If the reader refuses to start a read, as with its lid open, the plate stays in and the script may try again. A refused read doesn't count as the last read, but a `MODE` that was accepted for it does change the reader's measurement.
- Between starting a read and ending it, the session's other commands fail with `:read_in_progress`.

### Gathering a read
- Missing lines are asked for when the checksum's line arrives, or after `timeout` without a useful line. The read fails with `:incomplete` after `retries` requests in a row that bring none of them.
- If two lines of one try name the same well, the first is kept. A well whose own line came under another name counts as dropped.
- A try that matches its own checksum ends the read. In a vote, each well, and the checksum, is taken from two tries that agree, or else from the latest, and that table is given if it matches that checksum. A read that fails gives no partial table.
- If the lid opens during a read, the read fails and is aborted. If it breaks off for another reason, the driver asks the reader to confirm the code, since its line may have been damaged. If the reader has no such fault, the read goes on.

### Replies, cancellation and closing
- A line of any length that ends with the awaited reply, whether `OK` or `ERR`, counts as that reply, and whatever comes before it on that line counts as dropped. A reply that's itself damaged counts as lost, and is never asked for again.
- A session is closed for good if its connection is lost, if a reply is overdue, if the task is canceled while it waits for one, or if the reader doesn't agree to the `KEEP`, `EJECT` or `ABORT` that ends a read or a series. If that read had worked, it fails with `:not_kept` or `:not_ejected`, which holds its table.
- A task that's canceled while it waits for a read's lines still aborts the read, and its session stays open if the reader agrees.
- A `collect` that's canceled while it waits for its `KEEP` or `EJECT` succeeds if the reader agrees, and keeps the plate if it was asked to. A series that's canceled at that point fails with `:canceled` whatever the reader says, holds that table too, and leaves no plate in.
- A script that's canceled or runs past its own deadline while it dials gets `:canceled`, and not `:unreachable`.

### A series
- A series is checked for no cycles (or a negative number), no measurements, a measurement listed twice and a negative interval, in that order, and before whether it's out of turn or for the wrong format.
- Each read of a series has its own checksum and retries. Its table counts as finished once it matches that checksum, even if its `KEEP` or `EJECT` then fails.
- Nothing is sent between cycles, so a lost connection or an open lid is only noticed when the next one starts. There's no wait after the last cycle.
- A well's times and readings are an empty list if the series didn't read that well or that measurement. A name that's off the plate is refused.

### The fake
- It accepts every measurement that a test hasn't told it to refuse, and refuses those every time.
- A well takes its next reading when the fake accepts a read of it, even one that's later aborted, and only from the list that applies. A refused read or a `RESEND` takes none, and loading another plate doesn't start a list again.
- `set_reading` gives a well a list of one, for any measurement. A new list replaces the well's earlier one for the same measurement, or for any. An empty list panics.
- Reads are counted over the fake's whole life, across plates and sessions. What's left of a fault that's aimed at one read doesn't carry over to the next.
- If one line has the same fault both aimed at a read and not aimed, the drops, the damage or the stalls add up, and the lid opens once.
