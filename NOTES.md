# Notes

## Open questions
- **Does collecting eject the plate, or only aborting?** SPEC.md can be read either way. Both do, so a second read of one plate begins by loading it again.
- **Is a command's reply among the lines that are asked for again?** It isn't: asking would send a command while another still awaits its reply. Only the lines of a read's stream, its wells and its checksum, are asked for again. If a reply doesn't come, the driver hangs up, which makes the reader eject the plate.
- **Does absorbance have a gain?** It's taken not to, as on most real readers. Only fluorescence has one.

## Rules that must always hold
1. A well's printed name parses back to the same well, in every format, rows AA to AF included.
2. A name outside the chosen format is refused, and never taken for some other well.
3. A block covers exactly the wells between its corners, inclusive.
4. A finished read holds exactly one value or flag for every well that I asked for, and nothing for any other.
5. The values that I get are the ones that the reader measured, whichever lines were dropped or damaged.
6. No command is sent while another still awaits its reply.
7. Every read that I start ends by being collected or aborted, and my plate isn't left in the reader.
