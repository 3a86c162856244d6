// The wells that a read is to measure.

must only panic explicitly

import ./plate { Format, NoSuchWell, Well }

pub type Selection { pub readonly format: Format, chosen: Set<Well> }
  claim every well in @chosen { @format.has(well) }

// Returns a selection with no wells yet.
pub fn Selection.new(format: Format) -> Selection {
  claim result.format == format
  claim every well: Well { not result.has(well) }

  Selection { format, chosen: Set() }
}

pub fn Selection.whole_plate(format: Format) -> Selection {
  claim result.format == format
  claim every well: Well { result.has(well) == format.has(well) }

  var selection = Selection.new(format)
  selection.cover(Well { row: 1, column: 1 }, Well { row: format.rows, column: format.columns })
  selection
}

// Adds a well by its name. A well that's added twice is still read once.
pub fn Selection.add(edit self, name: Str) fails NoSuchWell {
  claim @format == old @format
  claim succeeds == is_on_plate(@format, name)
  claim if fails { identical(self, old self) }
  claim if succeeds {
    every well: Well {
      @has(well) == ((old self).has(well) or plate.spells(name.bytes, well))
    }
  }

  _ = @chosen.add(@format.well(name))
}

// Adds a rectangle of wells, given any two of its corners that are opposite each other.
pub fn Selection.add_block(edit self, corner: Str, opposite: Str) fails NoSuchWell {
  claim @format == old @format
  claim succeeds == (is_on_plate(@format, corner) and is_on_plate(@format, opposite))
  claim if fails { identical(self, old self) }
  claim if succeeds {
    every well: Well {
      @has(well)
        == ((old self).has(well) or is_between(well, @format.well(corner), @format.well(opposite)))
    }
  }

  @cover(@format.well(corner), @format.well(opposite))
}

fn Selection.cover(edit self, a: Well, b: Well) {
  proved require @format.has(a) and @format.has(b)
  claim @format == old @format
  claim every well: Well {
    @has(well) == ((old self).has(well) or is_between(well, a, b))
  }

  for row in min(a.row, b.row)..max(a.row, b.row) + 1 {
    for column in min(a.column, b.column)..max(a.column, b.column) + 1 {
      invariant every well: Well {
        @has(well)
          == ((old self).has(well)
            or (is_between(well, a, b)
              and (well.row < row or (well.row == row and well.column < column))))
      }

      _ = @chosen.add(Well { row, column })
    }
  }
}

pub fn Selection.has(self, well: Well) -> Bool { @chosen.has(well) }

pub fn Selection.size(self) -> Size { @chosen.size }

// Returns the wells in plate order, which is row by row.
pub fn Selection.wells(self) -> List<Well> {
  claim every well: Well { result.has(well) == @has(well) }
  claim result.size == @size() and is_in_plate_order(result)

  @chosen.keys().sorted_by(well => (well.row, well.column))
}

// Row by row, and with no well twice.
pub spec fn is_in_plate_order(wells: [Well]) -> Bool {
  every later in 0..wells.size {
    every earlier in 0..later {
      wells[earlier].row < wells[later].row
        or (wells[earlier].row == wells[later].row and wells[earlier].column < wells[later].column)
    }
  }
}

spec fn is_on_plate(format: Format, name: Str) -> Bool {
  any well: Well { format.has(well) and plate.spells(name.bytes, well) }
}

spec fn is_between(well: Well, a: Well, b: Well) -> Bool {
  (a.row <= well.row <= b.row or b.row <= well.row <= a.row)
    and (a.column <= well.column <= b.column or b.column <= well.column <= a.column)
}
