# Notes

## Open questions
- **Does collecting eject the plate, or only aborting?** SPEC.md can be read either way. Both do, so a second read of one plate begins by loading it again.
- **Is a command's reply among the lines that are asked for again?** It isn't: asking would send a command while another still awaits its reply. Only the lines of a read's stream, its wells and its checksum, are asked for again. If a reply doesn't come, the driver hangs up, which makes the reader eject the plate.
- **Does absorbance have a gain?** It's taken not to, as on most real readers. Only fluorescence has one.
- **Can the damage to a stream's line include its line ending?** PROTOCOL.md doesn't say. The driver recovers unless it's the last line before a reply, such as `END`. The reply then runs into that line and isn't recognized, so the driver hangs up, and the read fails with `:stalled`, or with `:not_ejected` if it was whole. The alternative is to accept a reply at the end of a damaged line, which would save the read but loosen what counts as a reply.
- **Should the fake be a separate reader at each address?** It's one reader, so a script that dials two instruments gets `:refused("BUSY")` from the second, unless its test can put each session under its own fake.

## Rules that must always hold
1. A well's printed name parses back to the same well, in every format, rows AA to AF included.
2. A name outside the chosen format is refused, and never taken for some other well.
3. A block covers exactly the wells between its corners, inclusive.
4. A finished read holds exactly one value or flag for every well that I asked for, and nothing for any other.
5. The values that I get are the ones that the reader measured, whichever lines were dropped or damaged.
6. No command is sent while another still awaits its reply.
7. Every read that I start ends by being collected or aborted, and my plate isn't left in the reader.

## Other rules
- A column may be padded to two digits, so B07 is B7. Names are printed without padding.
- Lowercase names are refused, since some labs use a to f for rows 27 to 32.
- A block's corners may be any opposite pair, in either order. A well that's chosen twice is read once.
- Wells are read and listed in plate order, row by row. A read of no wells gives an empty table.
- A selection has to be for the format of the plate that's loaded.
- The driver only requires that a wavelength is positive and a gain isn't negative. The reader refuses what it can't do, and the fake accepts everything.
- If the reader refuses to start a read, as with its lid open, the plate stays in and the script may try again. If the lid opens during a read, the read fails and is aborted.
- If a read breaks off for a reason other than the lid, the driver asks the reader to confirm the code, since its line may have been damaged. If the reader has no such fault, the read goes on.
- Between starting a read and ending it, the session's other commands fail with `:read_in_progress`.
- Missing lines are asked for when the checksum's line arrives, or after `timeout` without a useful line. The read fails with `:incomplete` after `retries` requests in a row that bring none of them.
- If the checksum doesn't match, the whole read is asked for again, up to `retries` times. A read that fails gives no partial table.
- If a reply is overdue, or the task is canceled while it waits for one, the session is closed for good. A task that's canceled while it waits for a read's lines still aborts the read, and its session stays open if the reader agrees.
- A script that's canceled or runs past its own deadline while it dials gets `:canceled`, and not `:unreachable`.
- A session is also closed for good if its connection is lost, or if the reader refuses an abort.
- If a read worked but its plate couldn't be ejected, `collect` hangs up and fails with `:not_ejected`, which holds the results.
