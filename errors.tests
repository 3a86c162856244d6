fn message(error: Error) -> Text { "{error}" }

test message {
  :incomplete([Well { row: 27, column: 3 }, Well { row: 28, column: 3 }]) => "no line came for 2 wells, starting with AA3"
  :incomplete([])                         => "the read's checksum never came"
  :wrong_format(loaded: :wells_384, selected: :wells_96) => "the plate has 384 wells, but the selection is for 96"
  :stalled                                => "the reader stopped answering"
  :disconnected                           => "the connection to the reader is closed"
  :canceled                               => "the task was canceled while it waited for the reader"
  :lid_open                               => "the reader's lid is open"
  :refused("BUSY")                        => "the reader refused, with the code BUSY"
  :bad_checksum                           => "the read's values didn't match its checksum"
  :no_plate                               => "no plate is loaded"
  :plate_already_loaded                   => "a plate is already loaded"
  :read_in_progress                       => "a read has yet to be collected or aborted"
  :no_cycles                              => "a series needs at least one cycle"
  :no_measurements                        => "a series needs at least one measurement"
  :repeated_measurement(:absorbance(450)) => "a series can't list a measurement twice"
  :negative_interval                      => "a series can't have a negative interval"
}
