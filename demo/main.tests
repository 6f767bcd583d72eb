import system { FakeLog, FakeStdout }

test "the demo prints the values that mpmath gives" {
  var stdout = FakeStdout.new()
  with Console = edit stdout, Log = FakeLog.new() { main() }
  expect stdout.out.utf8_lossy().lines() == [
    "       path (m)    sine of the phase      with one double",
    "30.000000000017   0.8762339179455119   0.8761925166563163",
    "30.000000000034   0.8444177549332710   0.8444689212626577",
    "30.000000000051  -0.0626065602441358  -0.0625016288369292",
    "30.000000000068  -0.9047414630606938  -0.9046925773119967",
    "30.000000000085  -0.8091448941661524  -0.8090745078239514",
    "sin(1e300) = -0.8178819121159085",
  ]
}
