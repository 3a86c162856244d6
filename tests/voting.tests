// Three tries of a read vote on each line, if none of them matches its checksum.

import platereader { Options, Reader, Selection }
import tls
import ./support/helpers {
  a1_to_a3, after_load, count_sent, describe, is_usual, loaded, read_wells, select,
}
import ./support/wire { Damage, Wire }

with Net = Wire.new(), Tls = tls.Off {}, Reader = platereader.Tcp {}

// Changes a well's line in one stream, so that its value is wrong but it looks sound.
fn wrong_digit(stream: Int, name: Str, digit: Int = 9) -> (Int, Damage) {
  (stream, :text("WELL {name} 0.", "WELL {name} {digit}."))
}

test "a whole 1536-well plate is read though another well is wrong in each try" {
  Net.damage = [
    wrong_digit(1, "A1"),
    wrong_digit(2, "B2"),
    wrong_digit(3, "C3"),
    wrong_digit(4, "D4"),
  ]
  wells = Selection.whole_plate(:wells_1536)
  var session = loaded(:wells_1536)
  expect is_usual(read_wells(edit session, wells), wells)
    and count_sent(Net.commands, "RESEND") <= 3
}

test "two retries are enough if a well, the checksum and another well are wrong in turn" {
  Net.damage = [wrong_digit(1, "A1"), (2, :checksum(flipped: 1)), wrong_digit(3, "A2")]
  wells = Selection.whole_plate(:wells_1536)
  var session = loaded(:wells_1536, Options { retries: 2 })
  expect is_usual(read_wells(edit session, wells), wells)
    and count_sent(Net.commands, "RESEND") == 2
}

test "a well that's wrong in all four tries fails the read, which is aborted" {
  digits = each([9, 9, 9, 9], [1, 2, 3, 4])
  Net.damage = List.filled_by(4, at => wrong_digit(at + 1, "A1", digits[at]))
  var session = loaded(:wells_1536)
  expect read_wells(edit session, Selection.whole_plate(:wells_1536)) fails :bad_checksum
  expect count_sent(Net.commands, "RESEND") == 3 and Net.commands.last() == "ABORT"
}

type WrongDigit = Int where 1 <= it <= 9

// The lines of a read of A1 to A4 are numbered from 0, so line 4 is the checksum's.
fn wrong_line(line: Int, stream: Int, digit: WrongDigit) -> (Int, Damage) {
  if line == 4 {
    (stream, :checksum(u32(digit)))
  } else {
    wrong_digit(stream, "A{line + 1}", digit)
  }
}

test "a read survives each line being wrong in one try, and a sound try ends it at once" {
  // Try 0 never happens.
  wrong_in = List.filled_by(5, _ => each(0..=4))
  for line, stream in wrong_in { Net.damage.push(wrong_line(line, stream, digit: 9)) }
  wells = select("A1:A4")
  var session = loaded(options: Options { retries: each(2, 3) })
  expect is_usual(read_wells(edit session, wells), wells)
  expect count_sent(Net.commands, "RESEND")
    == if not wrong_in.has(1) { 0 } else if not wrong_in.has(2) { 1 } else { 2 }
}

type Retries = Int where 0 <= it <= 5

test "however often lines are wrong, a read gives the right table or none, in `retries` more tries" (
  digits: [[WrongDigit?; 5]; 6],
  retries: Retries,
) {
  for at, lines in digits {
    for line, digit in lines {
      if digit is some(wrong) { Net.damage.push(wrong_line(line, at + 1, wrong)) }
    }
  }

  wells = select("A1:A4")
  var session = loaded(options: Options { retries })
  table = read_wells(edit session, wells) catch :bad_checksum {
    expect count_sent(Net.commands, "RESEND") == retries and Net.commands.last() == "ABORT"
    return
  }

  expect is_usual(table, wells) and count_sent(Net.commands, "RESEND") <= retries
}

test "a later three tries can outvote a well that was wrong in two of the first three" {
  Net.damage = [
    wrong_digit(1, "A1"),
    wrong_digit(2, "A1"),
    wrong_digit(3, "A2"),
    wrong_digit(4, "A3"),
  ]
  var session = loaded()
  expect is_usual(read_wells(edit session, select("A1:A3")), select("A1:A3"))
    and count_sent(Net.commands, "RESEND") == 3
}

test "a line whose name is damaged into another well's counts as that other well coming wrong" {
  Net.damage = [(1, :text("WELL A1 0.0101", "WELL A2 0.0101"))]
  var session = loaded()
  expect describe(read_wells(edit session, select("A1:A3"))) == a1_to_a3
  expect after_load(Net.commands)
    == "MODE ABS 450, READ A1 A2 A3, RESEND A1, RESEND A1 A2 A3, EJECT"
}

test "two tries are too few to vote" {
  Net.damage = [wrong_digit(1, "A1"), wrong_digit(2, "A2")]
  var session = loaded(options: Options { retries: 1 })
  expect read_wells(edit session, select("A1:A3")) fails :bad_checksum
  expect session.is_open()
  expect after_load(Net.commands) == "MODE ABS 450, READ A1 A2 A3, RESEND A1 A2 A3, ABORT"
}

test "a stream that fills a try's gaps is part of that try, and gets no vote of its own" {
  Net.damage = [
    wrong_digit(1, "A1"),
    wrong_digit(2, "A2"),
    (2, :text("WELL A3 0.0103\n", "")),
    wrong_digit(4, "A3"),
  ]
  var session = loaded()
  expect describe(read_wells(edit session, select("A1:A3"))) == a1_to_a3
  expect after_load(Net.commands)
    == "MODE ABS 450, READ A1 A2 A3, RESEND A1 A2 A3, RESEND A3, RESEND A1 A2 A3, EJECT"
}
