// Checks the fake reader itself, since users' tests are only as good as the faults that it injects.

import platereader { Reader, Selection, Session, fake_instrument }

with platereader

test "the lid opens after a well that the reader also stalls after" {
  Reader.open_lid_after("A1")
  Reader.stall_after("A1", 1s)
  var session = Session.open(Reader.dial(fake_instrument()))
  session.load(:wells_96)
  started = session.start(Selection.whole_plate(:wells_96), :absorbance(450))
  expect session.collect(take started) fails :lid_open
}
