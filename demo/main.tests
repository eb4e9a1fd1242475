import system { FakeLog, FakeStdout }

test "the demo summarizes its network, and finds a trip with its own arithmetic" {
  var stdout = FakeStdout.new()
  code = with Console = edit stdout, Log = FakeLog.new() { main() }
  expect code == 0
  expect stdout.out.utf8_lossy().ends_with("""
    The tolls, as they look from the mine, the port and the isle:
      mine to port: 5
      port to isle: 6
      isle to isle: 2

    Itinerary breaks 0 laws on these roads.
    From the mine to the isle: Goat Track, Hairpins, Towpath, Ferry Out, for 11

    """)
}
