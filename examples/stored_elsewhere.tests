import system { FakeStdout }

test "it prints what its comments say" {
  var stdout = FakeStdout.new()
  with Console = edit stdout { main() }
  expect stdout.out.utf8_lossy().lines() == ["write item 12 to slot 3", "slot 3 has item 12"]
}
