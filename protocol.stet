// Writes the driver's commands and parses the reader's lines, as PROTOCOL.md describes them.

must only panic explicitly

import crc
import ./plate { Format, Well }

// Each model of reader has its own ranges, and refuses a setting that's outside them.
pub type Nanometers = Int where it > 0
pub type Gain = Int where it >= 0

pub type Measurement =
  | absorbance(wavelength: Nanometers)
  | fluorescence(excitation: Nanometers, emission: Nanometers, gain: Gain)

// An optical density for absorbance, or relative fluorescence units.
pub type Value = Decimal(4)

pub type Reading = value(Value) | over_range

pub type Command =
  | hello
  | load(Format)
  | mode(Measurement)
  | read(List<Well>)
  | resend(List<Well>)
  | keep
  | eject
  | abort

pub type Line =
  | accepted(verb: Text)
  | refused(verb: Text, code: Text)
  | well(Well, Reading)
  | end(checksum: u32)
  | fault(code: Text)

pub const max_line_bytes = 256

pub fn Command.verb(self) -> Text {
  match self {
    :hello => "HELLO"
    :load(_) => "LOAD"
    :mode(_) => "MODE"
    :read(_) => "READ"
    :resend(_) => "RESEND"
    :keep => "KEEP"
    :eject => "EJECT"
    :abort => "ABORT"
  }
}

// Returns the command as it's sent, without a line ending.
pub fn Command.line(self) -> Text {
  // A line break would make it two commands, and the second wouldn't wait for the first's reply.
  claim not result.bytes.has('\n') and not result.bytes.has('\r')

  // The commands that move the plate, or start or end a read, are spelled as in PROTOCOL.md.
  claim match self {
    :load(:wells_96) => result == "LOAD 96"
    :load(:wells_384) => result == "LOAD 384"
    :load(:wells_1536) => result == "LOAD 1536"
    :keep => result == "KEEP"
    :eject => result == "EJECT"
    :abort => result == "ABORT"
    :read(_) => @verb() == "READ"
    :hello | :mode(_) | :resend(_) => true
  }

  // A request for wells names each of them, however many there are.
  claim if self is :read(wells) | :resend(wells) {
    result.bytes == @verb().bytes + wells.flat_map(well => [' '] + plate.printed_name(well))
  }

  arguments: Text = match self {
    :hello => " 1"
    :load(format) => " {format.well_count()}"
    :mode(:absorbance(wavelength)) => " ABS {wavelength}"
    :mode(:fluorescence(excitation, emission, gain)) => " FLUOR {excitation} {emission} {gain}"
    :read(wells) | :resend(wells) => wells.map(well => " {well}").join("")
    :keep | :eject | :abort => ""
  }

  @verb() + arguments
}

// Returns none for a line that's been damaged. If a stream's line loses its ending, the next reply
// runs into it. So a line that ends with a reply is that reply, and the rest of it is dropped.
pub fn parse_line(line: Str) -> Line? {
  // A reply is recognized by the words that end the line, and nothing else is taken for one.
  spec words = line.word_list()
  spec count = words.size
  spec is_ok = count >= 2 and words[count - 2].ends_with("OK")
  spec is_err = count >= 3 and words[count - 3].ends_with("ERR")
  claim (result is :accepted(_)) == is_ok
  claim (result is :refused(_, _)) == (is_err and not is_ok)
  claim if result is :accepted(verb) { verb == words[count - 1] }
  claim if result is :refused(verb, code) { verb == words[count - 2] and code == words[count - 1] }

  match line.words().list() {
    [.., status, verb] if status.ends_with("OK") => :accepted(verb)
    [.., status, verb, code] if status.ends_with("ERR") => :refused(verb, code)
    ["WELL", name, reading] => {
      // The largest format has every name. Whether this well was asked for is decided later.
      well = Format.wells_1536.well(name) catch _ { return none }
      :well(well, try parse_reading(reading))
    }
    ["END", digits] if digits.size == 8 => :end(try u32.of(try digits.parse_digits(16)))
    ["FAULT", code] => :fault(code)
    else => none
  }
}

fn parse_reading(word: Str) -> Reading? {
  if word == "OVER" { :over_range } else { :value(try Value.read(word)) }
}

// The lines are written out again from what was parsed, so the checksum vouches for the values
// that a script gets, and not just for the bytes that arrived.
pub fn checksum(readings: Map<Well, Reading>) -> u32 {
  claim result == checksum_of(readings)

  var sum: u32 = 0
  spec entries = readings.entry_list()
  spec var done = 0
  for well, reading in readings {
    invariant sum == crc.crc32_of(0, lines_of(entries[..done]))

    sum = crc.crc32(sum, well_line(well, reading))
    spec done += 1
  }

  sum
}

fn well_line(well: Well, reading: Reading) -> Text {
  claim result.bytes == line_of(well, reading)

  word: Text = match reading {
    :value(value) => value.text()
    :over_range => "OVER"
  }

  "WELL {well} {word}\n"
}

// The checksum as PROTOCOL.md defines it: the CRC-32 of every well's line, in order.
pub spec fn checksum_of(readings: Map<Well, Reading>) -> u32 {
  crc.crc32_of(0, lines_of(readings.entry_list()))
}

spec fn lines_of(entries: [MapEntry<Well, Reading>]) -> [u8] {
  entries.flat_map(entry => line_of(entry.key, entry.value))
}

spec fn line_of(well: Well, reading: Reading) -> [u8] {
  word = match reading {
    :value(value) => fixed_point_text(value.units, 4)
    :over_range => "OVER".bytes
  }

  "WELL ".bytes + plate.printed_name(well) + [' '] + word + ['\n']
}
