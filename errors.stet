// The ways in which a session's calls can fail.

import grants
import ./plate { Format, Well }
import ./protocol { Measurement }
import ./results { Results }

pub type Error =
  // The session is closed after each of these.
  | unreachable(grants.ConnectError)
  | stalled
  | disconnected
  // The task was canceled, or ran past its own deadline. That closes the session too, unless
  // `collect` was waiting for the read's lines or a series was between reads, and the reader then
  // agreed to eject the plate.
  | canceled
  // The reader said no.
  | lid_open
  | refused(code: Text)
  // A read's lines didn't all come through. If no well is missing, the checksum's line is.
  | incomplete(missing: List<Well>)
  | bad_checksum
  // The read worked, but the reader didn't confirm the ejection, so the driver hung up.
  | not_ejected(Results)
  // The read worked, but the reader didn't agree to keep the plate, so the driver hung up.
  | not_kept(Results)
  // The script asked for something out of turn, and nothing was sent.
  | no_plate
  | plate_already_loaded
  | wrong_format(loaded: Format, selected: Format)
  | read_in_progress
  // The script asked for a series that makes no sense, and nothing was sent.
  | no_cycles
  | no_measurements
  | repeated_measurement(Measurement)
  | negative_interval

pub Error is Shown {
  fn text(self) -> Text {
    match self {
      :unreachable(reason) => "couldn't reach the reader: {reason}"
      :stalled => "the reader stopped answering"
      :disconnected => "the connection to the reader is closed"
      :canceled => "the task was canceled while it waited for the reader"
      :lid_open => "the reader's lid is open"
      :refused(code) => "the reader refused, with the code {code}"
      :incomplete(missing) => if missing.first() is some(first) {
        "no line came for {missing.size.with_noun("well", "wells")}, starting with {first}"
      } else {
        "the read's checksum never came"
      }
      :bad_checksum => "the read's values didn't match its checksum"
      :not_ejected(_) => "the read finished, but the plate may still be in the reader"
      :not_kept(_) => "the read finished, but the plate couldn't be kept in the reader"
      :no_plate => "no plate is loaded"
      :plate_already_loaded => "a plate is already loaded"
      :wrong_format(loaded, selected) => "the plate has {loaded.well_count()} wells, but the selection is for {selected.well_count()}"
      :read_in_progress => "a read has yet to be collected or aborted"
      :no_cycles => "a series needs at least one cycle"
      :no_measurements => "a series needs at least one measurement"
      :repeated_measurement(_) => "a series can't list a measurement twice"
      :negative_interval => "a series can't have a negative interval"
    }
  }
}

// Returns the error for a code in one of the reader's lines.
pub fn from_code(code: Str) -> Error {
  if code == "LID_OPEN" { :lid_open } else { :refused(code) }
}
