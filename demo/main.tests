import system { FakeLog, FakeStdout }

test "the national archive is asked until its sample proves stale" {
  var stdout = FakeStdout.new()
  code = with Console = edit stdout, Log = FakeLog.new() { main() }
  expect code == 0

  printed = stdout.out.utf8_lossy()
  (before, after) = printed.cut_text("The sample of national overstates")
  expect before.contains("Ask national")
    and after is some(rest)
    and not rest.contains("Ask national")
  expect not printed.contains("Ask newspaper")
}
