// A dial that fails. For one that the script gives up on, see cancellation.tests.

import platereader { Reader }
import ./support/helpers { open }

with platereader

test "a reader that can't be reached says why" {
  Reader.dial.answer_next(:unreachable(:refused(:not_listening)))
  expect open() fails :unreachable(:refused(:not_listening))
}

test "a dial that's late, canceled or broken says which" {
  Reader.dial.answer_next(:timed_out)
  expect open() fails :unreachable(:timed_out)
  Reader.dial.answer_next(:canceled)
  expect open() fails :canceled
  Reader.dial.answer_next(:malformed)
  expect open() fails :disconnected
}
