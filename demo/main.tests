import system { FakeLog, FakeStdout }

test "the sensors' events are printed in time order" {
  var stdout = FakeStdout.new()
  code = with Console = edit stdout, Log = FakeLog.new() { main() }
  expect code == 0
  expect stdout.out.utf8_lossy().lines() == [
    "   (waiting for door, lift is paused, meter is paused)",
    "   (waiting for lift, meter is paused)",
    "   (waiting for door, meter is paused)",
    " 1 door unlocked",
    " 1 lift called",
    "   (waiting for lift, meter is paused)",
    " 2 door opened",
    " 2 meter 3 kW",
    " 3 lift going up",
    "   (waiting for door, lift is idle, meter is paused)",
    " 5 door closed",
    "   late: lift arrived at 4",
    " 8 door locked",
    " 9 meter 5 kW",
    "   (waiting for lift)",
    "   (waiting for door)",
    "11 door armed",
    "12 lift going down",
    "13 meter 2 kW",
  ]
}
