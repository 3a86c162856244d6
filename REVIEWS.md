# Reviews

## 2027-01-07, at 9ebee25
One small bug, which fails loudly. No reader that kept to PROTOCOL.md got a wrong value into a table.

### What was tried
- **Over TCP, against a reader written for the review:** CR LF, one byte at a time, a line of 1 MB, endless noise, a reset between cycles, a slow `EJECT`, an unanswered dial, and Ctrl-C. 400 reads of a whole 1536-well plate in one series took 2.5 s.
- **400 series with known values,** whose lines were dropped, doubled or had a byte changed or lost. Every table was right, and those that failed gave their finished tables.
- **On the fake:** the largest and smallest values, extreme options and intervals, stalls on either side of `timeout`, a lid opened during a stall, deadlines before and during a series, a panic during a read, 1,440 cycles, and a repeat after a refused `READ`.
- **Misuse:** odd well names, and eleven ways to drop a started read. All were refused.

### Bugs
1. **A reader that pads its values with zeros can never be read.**
   - Input: `demo --reader … A1`, where the reader answers `READ A1` and each `RESEND A1` with `WELL A1 0012.5000` and `END 962366d6`.
   - Right answer: A1 reads 12.5000. PROTOCOL.md asks of a value only four decimal places and no minus sign on zero, and that checksum is the CRC-32 of that line. README.md says that a try with every line and a matching checksum is never turned down.
   - What happened: three `RESEND A1`, then `ABORT`, which ejected the plate, and "the read's values didn't match its checksum". With `12.5000` and its checksum, the read works.

### For the owner to decide
1. **Ctrl-C loses every table of a series.** SIGINT or SIGTERM after two cycles of `kinetic --cycles 30 --interval 1s 450` printed nothing. README.md's kinetic script has the same shape, and a script can't see any table until `read_series` ends. Should the examples survive that, or a series hand over each table as it's finished? With `sockets.until_signal` around the call, the demo printed both tables.
2. **One damaged byte can end a series,** if it's the LF of a stream's last line. NOTES.md names this: the next reply runs into that line, and counts as lost. With `END xxxxxxxx*` in place of the first stream's last line, the read failed as `:stalled`, though every well had arrived and the reader answered at once. After a `RESEND` of one well, the same byte gave `:not_kept`. Either way the driver hung up, which ejects the plate. 31 of the 33 random series that failed ended with a lost reply.
3. **A large plate tolerates little damage,** since each try throws away the one before it. With a wrong digit in 1 line of 500, two of three 1536-well reads failed with `:bad_checksum` at the usual `retries`.
4. **A late stream is taken for the next read's.** README.md trusts the reader not to send one. A reader that repeated the last read's lines and `END` after the next `OK READ` gave cycle 1 the value of cycle 0 (0.0005 for 508.8744), with no warning. Nothing in a line or a checksum says which read it's from.
5. **A reader that forgets its measurement ends a series at its second read.** README.md trusts it to remember. One that refused a `READ` with no `MODE` before it gave `:refused("STATE")`, and the plate was ejected.
6. **A user's test can miss a refusal that it set up.** As README.md says, `refuse_measurement` on the measurement that was just read doesn't stop the next read, which succeeded.
