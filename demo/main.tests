import system { FakeLog, FakeStdout }

test "every draft is rebuilt after each kind of change, from just the bytes that the plan said" {
  var stdout = FakeStdout.new()
  code = with Console = edit stdout, Log = FakeLog.new() { main() }
  expect code == 0
  expect stdout.out.contains("Rebuilt 11 of 11 drafts from 5794 bytes. The plan said 5794.\n")
  expect stdout.out.contains("Rebuilt 12 of 12 drafts from 6171 bytes. The plan said 6171.\n")
  expect stdout.out.ends_with("Rebuilt 12 of 12 drafts from 7262 bytes. The plan said 7262.\n")
}
