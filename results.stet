// The table of a finished read.

must only panic explicitly

import ./plate { Format, NoSuchWell, Well }
import ./protocol { Reading }
import ./selection

// The readings are in plate order.
pub type Results { pub readonly format: Format, pub readonly readings: Map<Well, Reading> }

pub Results is Equal

internal fn Results.new(format: Format, take readings: Map<Well, Reading>) -> Results {
  Results { format, readings }
}

// Returns a well's reading by its name, or none if that well wasn't requested.
pub fn Results.get(self, name: Str) -> Reading? fails NoSuchWell {
  claim if @format.well(name) returns well {
    succeeds and result == @readings.get(well)
  } else {
    fails
  }

  @readings.get(@format.well(name))
}

// Returns the wells that the reader flagged as over range, in plate order.
pub fn Results.over_range(self) -> List<Well> {
  claim every well: Well { result.has(well) == (@readings.get(well) is :over_range) }
  claim if selection.is_in_plate_order(@readings.keys()) { selection.is_in_plate_order(result) }

  @readings.keys().filter(well => @readings.get(well) is :over_range)
}
