import system { FakeLog, FakeStdout }

test "the monitor follows the sites, and still reads them when the server hangs" {
  var stdout = FakeStdout.new()
  code = with Console = edit stdout, Log = FakeLog.new() { main() }
  expect code == 0
  expect stdout.out.utf8_lossy().trim_end() == """
    Two sites open.
      slot 0  bakery.example   requests 3  sent 1500 bytes
      slot 1  florist.example  requests 8  sent 4000 bytes
    The bakery is busy during a poll.
      slot 0  kept changing, so try again
      slot 1  florist.example  requests 8 (+0)  sent 4000 bytes (+0)
    The rush ends.
      slot 0  bakery.example   requests 103 (+100)  sent 51500 bytes (+50000)
      slot 1  florist.example  requests 8 (+0)  sent 4000 bytes (+0)
    A cobbler replaces the florist.
      slot 1  florist.example has gone
      slot 0  bakery.example   requests 103 (+0)  sent 51500 bytes (+0)
      slot 1  cobbler.example  requests 1  sent 500 bytes
    The server hangs while counting the cobbler's 4th request.
      slot 0  bakery.example   requests 103 (+0)  sent 51500 bytes (+0)
      slot 1  cobbler.example  requests 3 (+2)  sent 1500 bytes (+1000)
    """
}
