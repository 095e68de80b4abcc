import system { FakeLog, FakeStdout }

test "the demo blames the bat" {
  var stdout = FakeStdout.new()
  code = with Console = edit stdout, Log = FakeLog.new() { main() }
  printed = stdout.out.utf8_lossy()
  expect code == 0
  expect printed.contains("The majority tree is (bat,(cat,dog)4,(cow,goat)3,duck,hawk,owl);\n")
  expect printed.contains("Without bat, 3 more groups agree:\n")
}
