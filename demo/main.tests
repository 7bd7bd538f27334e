import system { FakeLog, FakeStdout }

test "every draft is rebuilt after a removal, from just the bytes that the plan said" {
  var stdout = FakeStdout.new()
  code = with Console = edit stdout, Log = FakeLog.new() { main() }
  expect code == 0
  expect stdout.out.ends_with("Rebuilt 11 of 11 drafts from 5794 bytes. The plan said 5794.\n")
}
