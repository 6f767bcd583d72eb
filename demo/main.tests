import system { FakeLog, FakeStdout }

test "the demo prints the values that mpmath gives" {
  var stdout = FakeStdout.new()
  with Console = edit stdout, Log = FakeLog.new() { main() }
  expect stdout.out.utf8_lossy().lines() == [
    "      step (m)        wrapped phase    sine of the phase      with one double",
    "0.000000000017   1.0680728291464654   0.8762735944718200   0.8763101568702792",
    "0.000000000034   2.1362143313669950   0.8443647203842419   0.8443381332656272",
    "0.000000000051  -3.0788294735920618  -0.0627219818178678  -0.0627452902681806",
    "0.000000000068  -2.0106879713715324  -0.9047978107596395  -0.9046925773119967",
    "0.000000000085  -0.9425464691510030  -0.8090573574874222  -0.8092179666408117",
    "sin(1e300) = -0.8178819121159085",
  ]
}
