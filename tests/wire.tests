// Checks Wire itself, since a fault that it didn't inject would let a test pass unnoticed.

import platereader { Error, Reader }
import tls
import ./support/helpers { loaded }
import ./support/wire { Mishap, Wire }

with Net = Wire.new(), Tls = tls.Off {}, Reader = platereader.Tcp {}

test "each mishap happens to a command that has its verb, whatever words follow" {
  (mishap, expected): (Mishap, Error) = each(
    (:jammed, :refused("JAMMED")),
    (:lid_open, :lid_open),
    (:unanswered, :stalled),
    (:disconnected, :disconnected),
  )

  Net.fail_at("LOAD", mishap)
  expect loaded() fails error and error == expected
}
