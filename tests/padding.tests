// A reader that pads its values and columns with zeros.

import platereader { Reader, Reading, Selection, Well }
import tls
import ./support/helpers { after_load, count_sent, loaded, read_wells, select }
import ./support/wire { Wire }

with Net = Wire.new(), Tls = tls.Off {}, Reader = platereader.Tcp {}

test "a line that's padded with zeros is read at the first try" {
  (line, checksum, reading): (Str, u32, Reading) = each(
    ("WELL A1 0012.5000", 0x962366d6, :value(12.5)),
    ("WELL A01 450.0101", 0x622e27d1, :value(450.0101)),
    ("WELL A01 -00.0300", 0x99bf2455, :value(-0.03)),
    ("WELL A01 OVER", 0xfae9a147, :over_range),
  )

  Net.written["A1"] = line
  var session = loaded()
  expect read_wells(edit session, select("A1")).get("A1") == reading
  expect Net.checksum() == checksum and after_load(Net.commands) == "MODE ABS 450, READ A1, EJECT"
}

test "a padded line that's damaged is asked for again" {
  Net.written["A1"] = "WELL A1 0012.5000"
  Net.damage = [(1, :text("0012.5000", "0012.5001"))]
  var session = loaded()
  expect read_wells(edit session, select("A1")).get("A1") == :value(12.5)
  expect after_load(Net.commands) == "MODE ABS 450, READ A1, RESEND A1, EJECT"
}

test "a padded line that's always damaged fails the read" {
  Net.written["A1"] = "WELL A1 0012.5000"
  Net.damage = List.filled_by(4, at => (at + 1, :text("0012.5000", "0012.5001")))
  var session = loaded()
  expect read_wells(edit session, select("A1")) fails :bad_checksum
  expect after_load(Net.commands) == "MODE ABS 450, READ A1, RESEND A1, RESEND A1, RESEND A1, ABORT"
}

test "a line that has lost some of its padding doesn't match the checksum" {
  Net.written["A1"] = "WELL A01 0012.5000"
  Net.damage = [(1, :text("A01", "A1")), (2, :text("0012.5000", "012.5000"))]
  var session = loaded()
  expect read_wells(edit session, select("A1")).get("A1") == :value(12.5)
  expect after_load(Net.commands) == "MODE ABS 450, READ A1, RESEND A1, RESEND A1, EJECT"
}

test "a line may be padded to 256 bytes" {
  line = "WELL A1 {"0".repeat(242)}0.5000"
  Net.written["A1"] = line
  var session = loaded()
  expect line.size == 256 and read_wells(edit session, select("A1")).get("A1") == :value(0.5)
  expect after_load(Net.commands) == "MODE ABS 450, READ A1, EJECT"
}

test "a line that's padded until it's too long counts as dropped" {
  Net.written["A1"] = "WELL A1 {"0".repeat(300)}0.5000"
  var session = loaded()
  expect read_wells(edit session, select("A1")) fails error
    and "{error}" == "no line came for 1 well, starting with A1"
  expect after_load(Net.commands) == "MODE ABS 450, READ A1, RESEND A1, RESEND A1, RESEND A1, ABORT"
}

// The longest value leaves room for this many in a line.
type Zeros = Int where 0 <= it <= 225

data PaddedWell { well: Well, reading: Reading, is_column_padded: Bool, zeros: Zeros }

fn PaddedWell.line(self) -> Text {
  row = @well.name().trim_chars(ascii_set("0123456789"))
  column = @well.column.zero_pad(if @is_column_padded { 2 } else { 1 })
  :value(value) = @reading else return "WELL {row}{column} OVER"
  sign = if value < 0 { "-" } else { "" }
  "WELL {row}{column} {sign}{"0".repeat(@zeros)}{value.text().trim_prefix("-")}"
}

test "however its lines are padded, a read gives what was measured, even with a damaged byte" (
  contents: List<PaddedWell>,
  damage: (u16, u8?)?,
) {
  var wells = Selection.new(:wells_1536), measured = Map<Well, Reading>()
  for padded in contents {
    wells.add(padded.well.name())
    measured[padded.well] = padded.reading
    Net.written[padded.well.name()] = padded.line()
  }

  if damage is some((place, becomes)) { Net.damage = [(1, :byte(place, becomes))] }
  var session = loaded(:wells_1536)
  expect read_wells(edit session, wells).readings == measured
  expect Net.commands[3] == "READ" + wells.wells().map(well => " {well}").join("")
  expect damage is not none or count_sent(Net.commands, "RESEND") == 0
}
