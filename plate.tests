const row_names: Str = "A B C D E F G H I J K L M N O P Q R S T U V W X Y Z AA AB AC AD AE AF"

test "every well's name round-trips in the formats that have it, and is refused by the others" {
  (format, rows, columns) =
    each((Format.wells_96, 8, 12), (:wells_384, 16, 24), (:wells_1536, 32, 48))
  expect format.well_count() == rows * columns
  for index, letters in row_names.words().list() {
    for column in 1..=48 {
      well = Well { row: index + 1, column }
      name = "{letters}{column}"
      expect well.name() == name and "{well}" == name
      if index < rows and column <= columns {
        expect format.well(name) == well
      } else {
        expect format.well(name) fails NoSuchWell { .. }
      }
    }
  }
}

test "a column may be padded to two digits" {
  expect Format.wells_96.well("B07") == Well { row: 2, column: 7 }
  expect Format.wells_1536.well("AF01") == Well { row: 32, column: 1 }
}

test "a name that no plate has is refused" {
  name = each(
    "",
    "A",
    "AA",
    "1",
    "1A",
    "A0",
    "A00",
    "A49",
    "A001",
    "A257",
    "AG1",
    "AZ1",
    "BA1",
    "AAA1",
    "a1",
    "Aa1",
    "A-1",
    "A+1",
    " A1",
    "A1 ",
    "A1:B2",
    "@1",
    "[1",
    "Å1",
    "A18446744073709551617",
  )

  expect Format.wells_1536.well(name) fails NoSuchWell { .. }
}

test "a refusal names the well and the format" {
  expect "{NoSuchWell { name: "I1", format: :wells_96 }}" == `a 96-well plate has no well "I1"`
}
