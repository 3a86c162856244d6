// The plate formats, their wells, and the wells' names.

must only panic explicitly

pub table Format | rows: Int | columns: Int {
  wells_96       | 8         | 12
  wells_384      | 16        | 24
  wells_1536     | 32        | 48
}

// Rows and columns count from 1, so well B7 is in row 2 and column 7.
pub type Row = Int where 1 <= it <= 32
pub type Column = Int where 1 <= it <= 48

pub data Well { row: Row, column: Column }

// A name that isn't a well of the format that it was read for.
pub data NoSuchWell { name: Text, format: Format }

NoSuchWell is Shown {
  fn text(self) -> Text {
    "a {@format.well_count()}-well plate has no well \"{@name}\""
  }
}

pub fn Format.well_count(self) -> Int { @rows * @columns }

pub fn Format.has(self, well: Well) -> Bool {
  claim result == match self {
    :wells_96 => well.row <= 8 and well.column <= 12
    :wells_384 => well.row <= 16 and well.column <= 24
    :wells_1536 => true
  }

  well.row <= @rows and well.column <= @columns
}

// Parses a name such as "B7" or "AF48". A column may be padded to two digits, as in "B07".
pub fn Format.well(self, name: Str) -> Well fails NoSuchWell {
  // A name is accepted only as the well that it spells, and only if this format has that well.
  claim if succeeds { @has(result) and spells(name.bytes, result) }
  claim every well: Well {
    if @has(well) and spells(name.bytes, well) { succeeds and result == well }
  }

  if parse_name(name.bytes) is some(well) and @has(well) { return well }
  fail NoSuchWell { name, format: self }
}

pub fn Well.name(self) -> Text {
  claim spells(result.bytes, self)
  claim result.bytes == printed_name(self)

  @spelling(is_padded: false)
}

// Returns the well's name, with its column padded to two digits or not.
internal fn Well.spelling(self, is_padded: Bool) -> Text {
  claim spells(result.bytes, self)
  claim result.bytes == if is_padded { padded_name(self) } else { printed_name(self) }

  var name = ""
  if @row > 26 { name.push('A') }
  name.push(u8('A' + (@row - 1) % 26))
  if is_padded or @column >= 10 { name.push(u8('0' + @column / 10)) }
  name.push(u8('0' + @column % 10))
  name
}

// Returns whether a well's name has its column padded, as B07 does. A name ends with one or two
// digits, and a row has none, so only padding can put a 0 in the place before last.
internal fn has_padded_column(name: Str) -> Bool {
  claim every well: Well {
    if spells(name.bytes, well) { result == (name.bytes != printed_name(well)) }
  }

  name.bytes is [.., '0', _]
}

pub Well is Shown {
  fn text(self) -> Text { @name() }
}

// Lowercase letters are refused, because some labs write rows 27 to 32 as a to f. To them "a1" is
// AA1, and to others it's A1.
fn parse_name(name: [u8]) -> Well? {
  (row, digits) = match name {
    ['A', second, ..] if second is 'A'..='Z' => (27 + Int(second - 'A'), name[2..])
    [first, ..] if first is 'A'..='Z' => (1 + Int(first - 'A'), name[1..])
    else => return none
  }

  column = match digits {
    [units] => try digit(units)
    [tens, units] => 10 * (try digit(tens)) + (try digit(units))
    else => return none
  }

  Well { row: try Row.of(row), column: try Column.of(column) }
}

fn digit(byte: u8) -> Int? {
  if byte is '0'..='9' { Int(byte - '0') } else { none }
}

// Whether a name is the well's row, A to Z and then AA to AF, followed by its column.
pub spec fn spells(name: [u8], well: Well) -> Bool {
  if well.row <= 26 {
    name.size >= 1 and name[0] == 'A' + well.row - 1 and spells_column(name[1..], well.column)
  } else {
    name.size >= 2
      and name[0] == 'A'
      and name[1] == 'A' + well.row - 27
      and spells_column(name[2..], well.column)
  }
}

// Of a well's spellings, the one whose column isn't padded.
pub spec fn printed_name(well: Well) -> [u8] { row_letters(well) + decimal(well.column) }

pub spec fn padded_name(well: Well) -> [u8] { row_letters(well) + zero_padded(well.column, 2) }

spec fn row_letters(well: Well) -> [u8] {
  if well.row <= 26 { [u8('A' + well.row - 1)] } else { ['A', u8('A' + well.row - 27)] }
}

spec fn spells_column(digits: [u8], column: Int) -> Bool {
  (digits.size == 1 and column <= 9 and digits[0] == '0' + column)
    or (digits.size == 2 and digits[0] == '0' + column / 10 and digits[1] == '0' + column % 10)
}

// A printed name parses back to the same well, and is refused by a format that lacks the well.
pub fn name_round_trips(format: Format, well: Well) -> Bool {
  claim result

  parsed = format.well(well.name()) catch _ { return not format.has(well) }
  parsed == well and format.has(well)
}
