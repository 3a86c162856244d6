# The reader's protocol, version 1
The driver opens a TCP connection, and both sides send lines of ASCII that end in LF or CR LF. Words are separated by one space. None of the reader's lines is longer than 256 bytes, not counting its ending.

## Commands and replies
Each command gets exactly one reply: `OK VERB` or `ERR VERB CODE`, where VERB is the command's first word. The driver sends nothing more until it has that reply. A refused command changes nothing.

| Command | What the reader does |
|-|-|
| `HELLO 1` | Starts a session in this version of the protocol. It comes first. |
| `LOAD 96`, `LOAD 384`, `LOAD 1536` | Takes in a plate of that format. |
| `MODE ABS 450` | Sets absorbance, with its wavelength in nanometers. |
| `MODE FLUOR 485 528 60` | Sets fluorescence, with its excitation and emission wavelengths and its gain. |
| `READ A1 A2 AF48` | Starts a read of these wells. After its reply, it streams them. |
| `RESEND A2` | Stops the stream, replies, and streams these wells of the read. With no wells, it streams just the checksum. |
| `KEEP` | Ends the read, and leaves the plate in. No line of that read follows its reply. With no read, it's refused with `STATE`. |
| `EJECT` | Ends the read, if there is one, and ejects the plate. |
| `ABORT` | Gives up the read and ejects the plate. |

| Code | What it means |
|-|-|
| `LID_OPEN` | The lid is open. `LOAD`, `READ` and `RESEND` need it to be closed. |
| `BUSY` | Another connection has a session. |
| `STATE` | The command makes no sense now, as with a `READ` before a `LOAD`. |
| `SYNTAX` | The command wasn't understood. |

A reader may have other codes, as for a wavelength that its lamp can't make. An older reader doesn't know `KEEP`, and refuses it with `SYNTAX`.

## The measurement
A reader holds on to the measurement of the last `MODE` that it accepted, across reads, `KEEP`, `EJECT`, `ABORT` and `LOAD`. So a `READ` needs no `MODE` of its own. It forgets the measurement when the connection closes.

## Streams
A stream isn't a reply, so a command may be sent during one. Some of its lines may still arrive before that command's reply, but none after it. Any line of a stream may be dropped or damaged. If its ending is, a reply may run into it, so the driver takes a line that ends with the reply as that reply.

| Line | What it means |
|-|-|
| `WELL A1 0.0412` | A well's value. It has four decimal places, and may have a minus sign unless it's zero. |
| `WELL AF48 OVER` | The well's signal was over the detector's range. |
| `END 0a1b2c3d` | The stream is over, and this is the read's checksum. |
| `FAULT LID_OPEN` | The read has broken off, for the reason in this code. Any `RESEND` is refused with the same code. |

A reader may put zeros before a value's whole part, after any minus sign, and may pad a column to two digits. So `WELL A01 -00.0300` says that A1 reads -0.0300. The driver sends names without padding.

A well is measured once in a read, so it has the same line each time that it's sent. The checksum is the CRC-32 (as in zip) of the `WELL` lines of the whole read as the reader wrote them, padding included, in the order of the `READ`, each with one LF. It's written as eight hex digits, and is the same at the end of every `RESEND`.

## Hanging up
When the connection closes, the reader gives up any read and ejects the plate.

## An example
Here the line for A2 is dropped.

    > HELLO 1
    < OK HELLO
    > LOAD 1536
    < OK LOAD
    > MODE ABS 450
    < OK MODE
    > READ A1 A2 AF48
    < OK READ
    < WELL A1 0.0412
    < WELL AF48 OVER
    < END d111f35e
    > RESEND A2
    < OK RESEND
    < WELL A2 1.2500
    < END d111f35e
    > EJECT
    < OK EJECT
