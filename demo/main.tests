import system { FakeLog, FakeStdout }

test "the demo books around its collision" {
  var stdout = FakeStdout.new()
  code = with Console = edit stdout, Log = FakeLog.new() { main() }
  expect code == 0
  expect stdout.out.utf8_lossy() == """
    Booked backup (every 6 from 4).
    Booked report (every 12 from 0 to 996).
    Can't book sweep (every 9 from 1): 10 already belongs to the key "every 6 from 4".
    Booked sweep (every 9 from 2).
    Booked repair (only 16).
    0: report
    2: sweep
    4: backup
    10: off-site backup
    11: sweep
    12: report
    16: repair
    20: sweep
    22: off-site backup
    24: report
    Tick 1,000,000,000,000 is for backup.

    """
}
