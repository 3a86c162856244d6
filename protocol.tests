const a1 = Well { row: 1, column: 1 }
const a2 = Well { row: 1, column: 2 }
const af48 = Well { row: 32, column: 48 }

test Command.line {
  :hello                  => "HELLO 1"
  :load(:wells_384)       => "LOAD 384"
  :mode(:absorbance(450)) => "MODE ABS 450"
  :mode(:fluorescence(excitation: 485, emission: 528, gain: 60)) => "MODE FLUOR 485 528 60"
  :read([a1, af48])       => "READ A1 AF48"
  :resend([a2])           => "RESEND A2"
  :resend([])             => "RESEND"
  :keep                   => "KEEP"
  :eject                  => "EJECT"
  :abort                  => "ABORT"
}

test parse_line {
  "OK LOAD"           => :accepted("LOAD")
  "ERR LOAD LID_OPEN" => :refused("LOAD", "LID_OPEN")
  "END 0a1b2c3d"      => :end(0x0a1b2c3d)
  "FAULT LID_OPEN"    => :fault("LID_OPEN")
}

test "a well's line is parsed along with its padding" {
  (line, well, written): (Str, Well, Written) = each(
    ("WELL A1 0.0412", a1, Written { reading: :value(0.0412) }),
    ("WELL A2 -0.0030", a2, Written { reading: :value(-0.003) }),
    ("WELL AF48 OVER", af48, Written { reading: :over_range }),
    (
      "WELL A02 -000.0030",
      a2,
      Written { reading: :value(-0.003), is_column_padded: true, zeros: 2 },
    ),
  )

  expect parse_line(line) == :well(well, written)
}

test "a reply that has run into a stream's line is still that reply" {
  start = each("END 0a1b2c3d", "END 0a1b2c3d*", "WELL A1 OVER\r", "FAULT LAMP_ERR ", "FAULT HOOK ")
  expect parse_line("{start}OK KEEP") == :accepted("KEEP")
  expect parse_line("{start}ERR RESEND HOOK") == :refused("RESEND", "HOOK")
}

test "a damaged line isn't parsed" {
  line = each(
    "",
    "OK",
    "OK READ*WELL A1 0.0412",
    "END 0a1b2c3d*0K KEEP",
    "END 0a1b2c3d*ERR KEEP",
    "WELL A1",
    "WELL AG1 1.0000",
    "WELL A1 0.04123",
    "WELL A1 NaN",
    "WELL A1 1.0000 2.0000",
    "WELL A1 99999999999999999999.0000",
    "END",
    "END 1b2c3d",
    "END 0a1b2c3g",
  )
  expect parse_line(line) is none
}

// The expected checksum was worked out with zlib.
test "the checksum matches the example in PROTOCOL.md" {
  readings = Map<Well, Written>.of_pairs([
    (a1, Written { reading: :value(0.0412) }),
    (a2, Written { reading: :value(1.25) }),
    (af48, Written { reading: :over_range }),
  ])
  expect checksum([a1, a2, af48], readings) == 0xd111f35e
}

test "any well's line parses back to its well, its reading and its padding" (
  well: Well,
  reading: Reading,
  is_padded: Bool,
  zeros: u8,
) {
  written = Written {
    reading,
    is_column_padded: is_padded and well.column < 10,
    zeros: if reading is :over_range { 0 } else { zeros },
  }

  expect parse_line(well_line(well, written).trim_suffix("\n")) == :well(well, written)
}

test "any checksum's line parses back to it" (checksum: u32) {
  expect parse_line("END {checksum.hex(8)}") == :end(checksum)
}

test "any settings are sent as they were given" (
  first: Nanometers,
  second: Nanometers,
  gain: Gain,
) {
  expect Command.mode(:absorbance(first)).line() == "MODE ABS {first}"
  expect Command.mode(:fluorescence(excitation: first, emission: second, gain)).line()
    == "MODE FLUOR {first} {second} {gain}"
}
