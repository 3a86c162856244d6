// These run the whole demo, on a fake network.

import grants { FakePeer }
import sockets
import system { FakeEnv }
import /tests/wire { Wire }

with Net = FakePeer {}, Env = FakeEnv.new(), Signals = sockets.FakeSignals.new()

fn run_demo(cycles: Int) -> u8 {
  Env.trusts_arguments = true
  Env.arguments = ["--reader", "127.0.0.1:5025", "--cycles", "{cycles}", "--interval", "2s", "450"]
  main()
}

test "every cycle's table is printed" with Net = Wire.new() {
  expect run_demo(cycles: 3) == 0
  expect Console.print.calls.size == 3 * 96
}
