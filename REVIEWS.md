# Reviews

## 2027-01-07, at 9ebee25
One small bug, which fails loudly. No reader that kept to PROTOCOL.md got a wrong value into a table.

### What was tried
- **Over TCP, against a reader written for the review:** CR LF, one byte at a time, a line of 1 MB, endless noise, a reset between cycles, a slow `EJECT`, an unanswered dial, and Ctrl-C. 400 reads of a whole 1536-well plate in one series took 2.5 s.
- **400 series with known values,** whose lines were dropped, doubled or had a byte changed or lost. Every table was right, and those that failed gave their finished tables.
- **On the fake:** the largest and smallest values, extreme options and intervals, stalls on either side of `timeout`, a lid opened during a stall, deadlines before and during a series, a panic during a read, 1,440 cycles, and a repeat after a refused `READ`.
- **Misuse:** odd well names, and eleven ways to drop a started read. All were refused.

### Bugs
1. **A reader that pads its values with zeros can never be read.**
   - Input: `demo --reader … A1`, where the reader answers `READ A1` and each `RESEND A1` with `WELL A1 0012.5000` and `END 962366d6`.
   - Right answer: A1 reads 12.5000. PROTOCOL.md asks of a value only four decimal places and no minus sign on zero, and that checksum is the CRC-32 of that line. README.md says that a try with every line and a matching checksum is never turned down.
   - What happened: three `RESEND A1`, then `ABORT`, which ejected the plate, and "the read's values didn't match its checksum". With `12.5000` and its checksum, the read works.

### For the owner to decide
1. **Ctrl-C loses every table of a series.** SIGINT or SIGTERM after two cycles of `kinetic --cycles 30 --interval 1s 450` printed nothing. README.md's kinetic script has the same shape, and a script can't see any table until `read_series` ends. Should the examples survive that, or a series hand over each table as it's finished? With `sockets.until_signal` around the call, the demo printed both tables.
2. **One damaged byte can end a series,** if it's the LF of a stream's last line. NOTES.md names this: the next reply runs into that line, and counts as lost. With `END xxxxxxxx*` in place of the first stream's last line, the read failed as `:stalled`, though every well had arrived and the reader answered at once. After a `RESEND` of one well, the same byte gave `:not_kept`. Either way the driver hung up, which ejects the plate. 31 of the 33 random series that failed ended with a lost reply.
3. **A large plate tolerates little damage,** since each try throws away the one before it. With a wrong digit in 1 line of 500, two of three 1536-well reads failed with `:bad_checksum` at the usual `retries`.
4. **A late stream is taken for the next read's.** README.md trusts the reader not to send one. A reader that repeated the last read's lines and `END` after the next `OK READ` gave cycle 1 the value of cycle 0 (0.0005 for 508.8744), with no warning. Nothing in a line or a checksum says which read it's from.
5. **A reader that forgets its measurement ends a series at its second read.** README.md trusts it to remember. One that refused a `READ` with no `MODE` before it gave `:refused("STATE")`, and the plate was ejected.
6. **A user's test can miss a refusal that it set up.** As README.md says, `refuse_measurement` on the measurement that was just read doesn't stop the next read, which succeeded.

## 2027-01-07, at ca2fe9c
A second look at the same code, where the first didn't go. It found another form of the padding bug, and no other bug. No table held a wrong value.

### What was tried
- **Thirty sessions at once over TCP,** 300 in all, each mixing formats, blocks, five measurements, single reads, aborts and series. The reader's values depended on its measurement. It dropped 3% of its lines, and refused 12% of `MODE`s and `READ`s. All 3,712 tables were right, and only the refusals caused failures.
- **Tasks and timing over TCP:** sessions opened in one task and used in another, 300 reopenings straight after a close, a stream that's still running at `RESEND`, and a cancel or a deadline while the reader takes 7 or 8 s to eject. A series also survived a pause longer than `timeout`, by SIGSTOP or by a busy task.
- **Size:** 2,880 reads of a whole 1536-well plate in one series took 15 s and 280 MB, and didn't slow down. Every well's time course then took 0.15 s in all.
- **As a user, in a new project:** two fakes, faults set from a second task, work between `start` and `collect`, a series of six days, and README.md's kinetic run under `simulate`. Also odd arguments to both demos, and `stet release` of the package, which passes.

### Bugs
1. **A reader that pads its wells' names can never be read either.** This is the first review's bug in a second place, so a fix for values alone would miss it.
   - Input: `demo --reader … A1`, where the reader answers `READ A1` and each `RESEND A1` with `WELL A01 450.0101` and `END 622e27d1`.
   - Right answer: A1 reads 450.0101. NOTES.md says that a padded column names the same well, PROTOCOL.md doesn't forbid it, and that checksum is the CRC-32 of that line.
   - What happened: three `RESEND A1`, then `ABORT`, which ejected the plate, and "the read's values didn't match its checksum". With `A1` and its checksum, the read works.

### For the owner to decide
1. **The demo loses a finished table if the tray sticks.** A reader that answered `ERR EJECT JAMMED` made it print just "the read finished, but the plate may still be in the reader". The table is in `:not_ejected`, but neither the demo nor README.md's first script looks there. The reader's code isn't in the failure at all. Should the examples print the table, and the failure keep the code?
2. **A script can't tell where its plate is after a series fails with no tables.** A lid that's open beforehand leaves the plate in, and one that opens during the first read ejects it. Both gave `:lid_open`, no tables and an open session, and no call reports the plate without trying to move or read it. That matters to a script that retries, or sends an arm for the plate.
3. **The fake's read only advances inside `collect`.** With `stall_after("A1", 70s)` and ten minutes of other work after `start`, `collect` still failed with `:stalled`. A lid that was opened ten minutes after `start` failed a read of three wells. A real reader would have finished both, so a script that works during a read can't be tested for its timing.
4. **A call that's waiting on the fake doesn't see what a second task does to it.** A stall of an hour that was changed to end at 6 s still gave `:stalled` at 30 s. A lid that was opened at 5 s, during a wait for a dropped checksum, was only noticed at 30 s.
5. **A function that drives two readers can't be tested on the fake.** As README.md says, every address leads to one reader, so the second session got `BUSY`. Using the first session inside a second fake's `with` gave `:disconnected`, and left its plate in the first fake.
