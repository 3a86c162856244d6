// Writes the driver's commands and parses the reader's lines, as PROTOCOL.md describes them.

must only panic explicitly

import crc
import ./plate { Format, Well }

// Each model of reader has its own ranges, and refuses a setting that's outside them.
pub type Nanometers = Int where it > 0
pub type Gain = Int where it >= 0

pub type Measurement =
  | absorbance(wavelength: Nanometers)
  | fluorescence(excitation: Nanometers, emission: Nanometers, gain: Gain)

// An optical density for absorbance, or relative fluorescence units.
pub type Value = Decimal(4)

pub type Reading = value(Value) | over_range

// A reading as the reader wrote it, which is what its checksum is of.
pub data Written {
  reading: Reading,
  is_column_padded: Bool = false,
  // How many zeros were put before a value's whole part.
  zeros: Size = 0,
}

pub type Command =
  | hello
  | load(Format)
  | mode(Measurement)
  | read(List<Well>)
  | resend(List<Well>)
  | keep
  | eject
  | abort

pub type Line =
  | accepted(verb: Text)
  | refused(verb: Text, code: Text)
  | well(Well, Written)
  | end(checksum: u32)
  | fault(code: Text)

pub const max_line_bytes = 256

pub fn Command.verb(self) -> Text {
  match self {
    :hello => "HELLO"
    :load(_) => "LOAD"
    :mode(_) => "MODE"
    :read(_) => "READ"
    :resend(_) => "RESEND"
    :keep => "KEEP"
    :eject => "EJECT"
    :abort => "ABORT"
  }
}

// Returns the command as it's sent, without a line ending.
pub fn Command.line(self) -> Text {
  // A line break would make it two commands, and the second wouldn't wait for the first's reply.
  claim not result.bytes.has('\n') and not result.bytes.has('\r')

  // The commands that move the plate, or start or end a read, are spelled as in PROTOCOL.md.
  claim match self {
    :load(:wells_96) => result == "LOAD 96"
    :load(:wells_384) => result == "LOAD 384"
    :load(:wells_1536) => result == "LOAD 1536"
    :keep => result == "KEEP"
    :eject => result == "EJECT"
    :abort => result == "ABORT"
    :read(_) => @verb() == "READ"
    :hello | :mode(_) | :resend(_) => true
  }

  // A request for wells names each of them, however many there are.
  claim if self is :read(wells) | :resend(wells) {
    result.bytes == @verb().bytes + wells.flat_map(well => [' '] + plate.printed_name(well))
  }

  arguments: Text = match self {
    :hello => " 1"
    :load(format) => " {format.well_count()}"
    :mode(:absorbance(wavelength)) => " ABS {wavelength}"
    :mode(:fluorescence(excitation, emission, gain)) => " FLUOR {excitation} {emission} {gain}"
    :read(wells) | :resend(wells) => wells.map(well => " {well}").join("")
    :keep | :eject | :abort => ""
  }

  @verb() + arguments
}

// Returns none for a line that's been damaged. If a stream's line loses its ending, the next reply
// runs into it. So a line that ends with a reply is that reply, and the rest of it is dropped.
pub fn parse_line(line: Str) -> Line? {
  // A reply is recognized by the words that end the line, and nothing else is taken for one.
  spec words = line.word_list()
  spec count = words.size
  spec is_ok = count >= 2 and words[count - 2].ends_with("OK")
  spec is_err = count >= 3 and words[count - 3].ends_with("ERR")
  claim (result is :accepted(_)) == is_ok
  claim (result is :refused(_, _)) == (is_err and not is_ok)
  claim if result is :accepted(verb) { verb == words[count - 1] }
  claim if result is :refused(verb, code) { verb == words[count - 2] and code == words[count - 1] }

  match line.words().list() {
    [.., status, verb] if status.ends_with("OK") => :accepted(verb)
    [.., status, verb, code] if status.ends_with("ERR") => :refused(verb, code)
    ["WELL", name, word] => {
      // The largest format has every name. Whether this well was asked for is decided later.
      well = Format.wells_1536.well(name) catch _ { return none }
      :well(well, Written {
        reading: try parse_reading(word),
        is_column_padded: plate.has_padded_column(name),
        zeros: padding_zeros(word),
      })
    }
    ["END", digits] if digits.size == 8 => :end(try u32.of(try digits.parse_digits(16)))
    ["FAULT", code] => :fault(code)
    else => none
  }
}

fn parse_reading(word: Str) -> Reading? {
  if word == "OVER" { :over_range } else { :value(try Value.read(word)) }
}

fn padding_zeros(word: Str) -> Size {
  digits = word.trim_prefix("-").bytes
  var zeros: Size = 0
  while digits[zeros..] is ['0', '0'..='9', ..] { zeros += 1 }
  zeros
}

// Returns the checksum of these wells' lines, or none if one is missing. The lines are written out
// again from what was parsed, so the checksum vouches for the values that a script gets, and not
// just for the bytes that arrived.
pub fn checksum(wells: [Well], readings: Map<Well, Written>) -> u32? {
  claim (result is not none) == wells.all(well => readings.has(well))
  claim if result is some(sum) { sum == checksum_of(wells, readings) }

  var sum: u32 = 0
  for well in wells {
    sum = crc.crc32(sum, well_line(well, try readings.get(well)))
  }

  sum
}

fn well_line(well: Well, written: Written) -> Text {
  claim result.bytes == line_of(well, written)

  name = well.spelling(written.is_column_padded)
  :value(value) = written.reading else return "WELL {name} OVER\n"
  sign = if value < 0 { "-" } else { "" }
  "WELL {name} {sign}{"0".repeat(written.zeros)}{value.text().trim_prefix("-")}\n"
}

// The checksum as PROTOCOL.md defines it: the CRC-32 of every well's line, in order.
pub spec fn checksum_of(wells: [Well], readings: Map<Well, Written>) -> u32 {
  crc.crc32_of(0, wells.flat_map(well => {
    if readings.get(well) is some(written) { line_of(well, written) } else { [] }
  }))
}

spec fn line_of(well: Well, written: Written) -> [u8] {
  name = if written.is_column_padded { plate.padded_name(well) } else { plate.printed_name(well) }
  word = match written.reading {
    :value(value) => {
      sign: [u8] = if value.units < 0 { ['-'] } else { [] }
      sign + "0".bytes.repeat(written.zeros) + fixed_point_text(max(value.units, -value.units), 4)
    }
    :over_range => "OVER".bytes
  }

  "WELL ".bytes + name + [' '] + word + ['\n']
}
