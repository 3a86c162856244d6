// Reads over Tcp whose bytes are damaged on the way. Wire fails any test in which a command is sent
// while another awaits its reply.

import platereader { Options, Reader, Reading, Selection, Well }
import tls
import ./support/helpers { after_load, count_sent, is_usual, loaded, read_wells, select, series_of }
import ./support/wire { Damage, Wire }

with Net = Wire.new(), Tls = tls.Off {}, Reader = platereader.Tcp {}

fn expect_three_right_tables() {
  series = series_of("A1:A3", [450], cycles: 3, interval: 0s)
  var session = loaded()
  run = session.read_series(series)
  expect run.tables.size == 3 and run.tables.all(table => is_usual(table.results, series.wells))
}

test "a series goes on if the LF after its first stream's END is changed or lost" {
  Net.damage = [(1, :byte(from_end: 0, becomes: each(some(u8('*')), none)))]
  expect_three_right_tables()
  expect after_load(Net.commands)
    == "MODE ABS 450, READ A1 A2 A3, RESEND, KEEP, READ A1 A2 A3, KEEP, READ A1 A2 A3, EJECT"
}

test "a series doesn't even wait if that happens to a stream that it asked for again" {
  Net.damage = [(1, :text("WELL A2 0.0102\n", "")), (2, :byte(from_end: 0, becomes: '*'))]
  began = Clock.monotonic()
  expect_three_right_tables()
  expect Clock.monotonic() - began < 1s
  expect after_load(Net.commands)
    == "MODE ABS 450, READ A1 A2 A3, RESEND A2, KEEP, READ A1 A2 A3, KEEP, READ A1 A2 A3, EJECT"
}

test "an open lid is reported even if the LF after its FAULT is changed" {
  Net.lid_opens_after = "A1"
  Net.damage = [(1, :byte(from_end: 0, becomes: '*'))]
  var session = loaded()
  expect read_wells(edit session, select("A1:A3")) fails :lid_open
  expect session.is_open()
  expect after_load(Net.commands) == "MODE ABS 450, READ A1 A2 A3, RESEND A2 A3, ABORT"
}

table Ending | bytes: Str {
  lf         | "\n"
  cr_lf      | "\r\n"
}

// Damages one byte of the first stream of A1 to A3, or else drops A2 and damages the second stream.
fn one_byte(place: Int, becomes: u8?, ending: Ending, is_resent: Bool) -> List<(Int, Damage)> {
  damage = Damage.byte(place, becomes)
  if not is_resent { return [(1, damage)] }
  [(1, :text("WELL A2 0.0102{ending.bytes}", "")), (2, damage)]
}

test "no byte of a stream fails a series by being lost, or by becoming one that means something" {
  ending = each(Ending.all)
  becomes: u8? = each(none, '\n', '\r', ' ', '-', '0', '2', 'A', 0xe2)
  Net.line_ending = ending.bytes
  Net.damage = one_byte(each(0..62), becomes, ending, is_resent: each(false, true))
  expect_three_right_tables()
}

test "no byte of a stream fails a series, whatever it becomes" (
  place: u8,
  becomes: u8,
  ending: Ending,
  is_resent: Bool,
) {
  Net.line_ending = ending.bytes
  Net.damage = one_byte(place, becomes, ending, is_resent)
  expect_three_right_tables()
}

test "a reply counts whatever comes before it on its line, and however much" (
  noise: List<u8>,
  ending: Ending,
) {
  Net.line_ending = ending.bytes
  Net.noise = List.filled(each(0, 250, 5000), u8('0')) + noise.filter(byte => byte != '\n')
  expect_three_right_tables()

  // This makes the longest reply that there can be.
  code = "X".repeat(256 - "ERR LOAD ".size)
  Net.refusals["LOAD"] = code
  expect loaded() fails platereader.Error(:refused(given)) and given == code
}

// Changes a well's line in one stream, so that its value is wrong but it looks sound.
fn wrong_digit(stream: Int, name: Str, digit: Int = 9) -> (Int, Damage) {
  (stream, :text("WELL {name} 0.", "WELL {name} {digit}."))
}

test "a whole 1536-well plate is read though another well is wrong in each try" {
  Net.damage = [
    wrong_digit(1, "A1"),
    wrong_digit(2, "B2"),
    wrong_digit(3, "C3"),
    wrong_digit(4, "D4"),
  ]
  wells = Selection.whole_plate(:wells_1536)
  var session = loaded(:wells_1536)
  expect is_usual(read_wells(edit session, wells), wells)
    and count_sent(Net.commands, "RESEND") <= 3
}

test "two retries are enough if a well, the checksum and another well are wrong in turn" {
  Net.damage = [wrong_digit(1, "A1"), (2, :checksum(flipped: 1)), wrong_digit(3, "A2")]
  wells = Selection.whole_plate(:wells_1536)
  var session = loaded(:wells_1536, Options { retries: 2 })
  expect is_usual(read_wells(edit session, wells), wells)
    and count_sent(Net.commands, "RESEND") == 2
}

test "a well that's wrong in all four tries fails the read, which is aborted" {
  digits = each([9, 9, 9, 9], [1, 2, 3, 4])
  Net.damage = List.filled_by(4, at => wrong_digit(at + 1, "A1", digits[at]))
  var session = loaded(:wells_1536)
  expect read_wells(edit session, Selection.whole_plate(:wells_1536)) fails :bad_checksum
  expect count_sent(Net.commands, "RESEND") == 3 and Net.commands.last() == "ABORT"
}

type WrongDigit = Int where 1 <= it <= 9

// The lines of a read of A1 to A4 are numbered from 0, so line 4 is the checksum's.
fn wrong_line(line: Int, stream: Int, digit: WrongDigit) -> (Int, Damage) {
  if line == 4 {
    (stream, :checksum(u32(digit)))
  } else {
    wrong_digit(stream, "A{line + 1}", digit)
  }
}

test "a read survives each line being wrong in one try, and a sound try ends it at once" {
  // Try 0 never happens.
  wrong_in = List.filled_by(5, _ => each(0..=4))
  for line, stream in wrong_in { Net.damage.push(wrong_line(line, stream, digit: 9)) }
  wells = select("A1:A4")
  var session = loaded(options: Options { retries: each(2, 3) })
  expect is_usual(read_wells(edit session, wells), wells)
  expect count_sent(Net.commands, "RESEND")
    == if not wrong_in.has(1) { 0 } else if not wrong_in.has(2) { 1 } else { 2 }
}

type Retries = Int where 0 <= it <= 5

test "however often lines are wrong, a read gives the right table or none, in `retries` more tries" (
  digits: [[WrongDigit?; 5]; 6],
  retries: Retries,
) {
  for at, lines in digits {
    for line, digit in lines {
      if digit is some(wrong) { Net.damage.push(wrong_line(line, at + 1, wrong)) }
    }
  }

  wells = select("A1:A4")
  var session = loaded(options: Options { retries })
  table = read_wells(edit session, wells) catch :bad_checksum {
    expect count_sent(Net.commands, "RESEND") == retries and Net.commands.last() == "ABORT"
    return
  }

  expect is_usual(table, wells) and count_sent(Net.commands, "RESEND") <= retries
}

test "a later three tries can outvote a well that was wrong in two of the first three" {
  Net.damage = [
    wrong_digit(1, "A1"),
    wrong_digit(2, "A1"),
    wrong_digit(3, "A2"),
    wrong_digit(4, "A3"),
  ]
  var session = loaded()
  expect is_usual(read_wells(edit session, select("A1:A3")), select("A1:A3"))
    and count_sent(Net.commands, "RESEND") == 3
}

test "a line that's padded with zeros is read at the first try" {
  (line, checksum, reading): (Str, u32, Reading) = each(
    ("WELL A1 0012.5000", 0x962366d6, :value(12.5)),
    ("WELL A01 450.0101", 0x622e27d1, :value(450.0101)),
    ("WELL A01 -00.0300", 0x99bf2455, :value(-0.03)),
    ("WELL A01 OVER", 0xfae9a147, :over_range),
  )

  Net.written["A1"] = line
  var session = loaded()
  expect read_wells(edit session, select("A1")).get("A1") == reading
  expect Net.checksum() == checksum and after_load(Net.commands) == "MODE ABS 450, READ A1, EJECT"
}

test "a padded line that's damaged is asked for again" {
  Net.written["A1"] = "WELL A1 0012.5000"
  Net.damage = [(1, :text("0012.5000", "0012.5001"))]
  var session = loaded()
  expect read_wells(edit session, select("A1")).get("A1") == :value(12.5)
  expect after_load(Net.commands) == "MODE ABS 450, READ A1, RESEND A1, EJECT"
}

test "a padded line that's always damaged fails the read" {
  Net.written["A1"] = "WELL A1 0012.5000"
  Net.damage = List.filled_by(4, at => (at + 1, :text("0012.5000", "0012.5001")))
  var session = loaded()
  expect read_wells(edit session, select("A1")) fails :bad_checksum
  expect after_load(Net.commands) == "MODE ABS 450, READ A1, RESEND A1, RESEND A1, RESEND A1, ABORT"
}

// The longest value leaves room for this many in a line.
type Zeros = Int where 0 <= it <= 225

data PaddedWell { well: Well, reading: Reading, is_column_padded: Bool, zeros: Zeros }

fn PaddedWell.line(self) -> Text {
  row = @well.name().trim_chars(ascii_set("0123456789"))
  column = @well.column.zero_pad(if @is_column_padded { 2 } else { 1 })
  :value(value) = @reading else return "WELL {row}{column} OVER"
  sign = if value < 0 { "-" } else { "" }
  "WELL {row}{column} {sign}{"0".repeat(@zeros)}{value.text().trim_prefix("-")}"
}

test "however its lines are padded, a read gives what was measured, even with a damaged byte" (
  contents: List<PaddedWell>,
  damage: (u16, u8?)?,
) {
  var wells = Selection.new(:wells_1536), measured = Map<Well, Reading>()
  for padded in contents {
    wells.add(padded.well.name())
    measured[padded.well] = padded.reading
    Net.written[padded.well.name()] = padded.line()
  }

  if damage is some((place, becomes)) { Net.damage = [(1, :byte(place, becomes))] }
  var session = loaded(:wells_1536)
  expect read_wells(edit session, wells).readings == measured
  expect Net.commands[3] == "READ" + wells.wells().map(well => " {well}").join("")
  expect damage is not none or count_sent(Net.commands, "RESEND") == 0
}
