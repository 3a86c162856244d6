// Drives a plate reader over TCP, for absorbance and fluorescence reads.

pub module

import ./plate
import ./selection

pub type Format = plate.Format
pub type Row = plate.Row
pub type Column = plate.Column
pub type Well = plate.Well
pub type NoSuchWell = plate.NoSuchWell
pub type Selection = selection.Selection
