// Drives a plate reader over TCP, for absorbance and fluorescence reads.

pub module

import ./plate
import ./protocol
import ./selection

pub type Format = plate.Format
pub type Row = plate.Row
pub type Column = plate.Column
pub type Well = plate.Well
pub type NoSuchWell = plate.NoSuchWell
pub type Selection = selection.Selection
pub type Nanometers = protocol.Nanometers
pub type Gain = protocol.Gain
pub type Measurement = protocol.Measurement
pub type Value = protocol.Value
pub type Reading = protocol.Reading
