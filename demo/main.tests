import system { FakeLog, FakeStdout }

test "the demo reports the desk's day" {
  var stdout = FakeStdout.new()
  code = with Console = edit stdout, Log = FakeLog.new() { main() }
  expect code == 0
  expect stdout.out.utf8_lossy().trim_end() == """
    Changes to look into
      login to open: superseded_by(3)
      login to closed: contradiction_applied(working)
    Time in each state
      open, first visits: 1 finished, 0.5 h
      working, first visits: 2 finished, 4 h
      working, returns: 1 in progress, 3 h
      waiting, first visits: 1 finished, 3 h
      closed, first visits: 1 in progress, 4.5 h
    Head counts
      10:00:00: 0 open, 2 working, 0 waiting, 0 closed
      13:00:00: 0 open, 0 working, 1 waiting, 1 closed
    Four hours to resolve, not counting waits for the customer
      printer: ran out at 16:00:00
      login: paused, with 1h30m0s left
    """
}
