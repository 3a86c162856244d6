// These run the whole demo, on a fake network.

import sim
import sockets
import system { FakeEnv, FakeLog }
import /tests/support/wire { Mishap, Wire }

with Net = Wire.new(), Env = FakeEnv.new(), Log = FakeLog.new(), Signals = sockets.FakeSignals.new()

fn run_demo(cycles: Int) -> u8 {
  Env.trusts_arguments = true
  Env.arguments = ["--reader", "127.0.0.1:5025", "--cycles", "{cycles}", "--interval", "2s", "450"]
  main()
}

test "every cycle's table is printed" {
  expect run_demo(cycles: 3) == 0
  expect Console.print.calls.size == 3 * 96
}

// With 10 ms for each line, a read takes a second, so three cycles take just over five.
type Milliseconds = Int where 0 <= it <= 5000

test "whenever a signal comes, the plate comes out and every finished table is printed" (
  delay: Milliseconds,
  is_ctrl_c: Bool,
  is_tray_stuck: Bool,
) {
  sim.set_max_delay(0ms)
  Net.pace = 10ms
  if is_tray_stuck { Net.ignored = ["EJECT", "ABORT"] }
  Signals.after(1ms * delay, if is_ctrl_c { :int } else { :term })
  expect run_demo(cycles: 3) != 0
  expect Log.lines is [report] and report.contains("the task was canceled")

  // A read that's followed by KEEP or EJECT was finished.
  commands = Net.commands.join(", ")
  finished = commands.count("H12, KEEP") + commands.count("H12, EJECT")
  expect Console.print.calls.size == 96 * finished and finished >= (delay + 900) / 2000
  expect Net.peer.open == 0
}

test "however keeping or ejecting the plate fails, every finished table is printed" {
  (verb, finished) = each(("KEEP", 1), ("EJECT", 3))
  Net.fail_at(verb, each(Mishap.all))
  expect run_demo(cycles: 3) == 1
  expect Console.print.calls.size == 96 * finished
  expect Log.lines is [report] and report.contains("the read finished, but")
}
