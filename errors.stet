// The ways in which a session's calls can fail.

import grants

pub type Error =
  // The session is closed after each of these.
  | unreachable(grants.ConnectError)
  | stalled
  | disconnected
  | canceled
  // The reader said no.
  | lid_open
  | refused(code: Text)
  // The script asked for something out of turn, and nothing was sent.
  | no_plate
  | plate_already_loaded

pub Error is Shown {
  fn text(self) -> Text {
    match self {
      :unreachable(reason) => "couldn't reach the reader: {reason}"
      :stalled => "the reader stopped answering"
      :disconnected => "the connection to the reader is closed"
      :canceled => "the task was canceled while it waited for the reader"
      :lid_open => "the reader's lid is open"
      :refused(code) => "the reader refused, with the code {code}"
      :no_plate => "no plate is loaded"
      :plate_already_loaded => "a plate is already loaded"
    }
  }
}

// Returns the error for a code in one of the reader's lines.
pub fn from_code(code: Str) -> Error {
  if code == "LID_OPEN" { :lid_open } else { :refused(code) }
}
