fn message(error: Error) -> Text { "{error}" }

test message {
  :incomplete([Well { row: 27, column: 3 }, Well { row: 28, column: 3 }]) => "no line came for 2 wells, starting with AA3"
  :incomplete([])                                        => "the read's checksum never came"
  :wrong_format(loaded: :wells_384, selected: :wells_96) => "the plate has 384 wells, but the selection is for 96"
}
