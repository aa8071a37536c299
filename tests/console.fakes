// A test that says `with console` can call a `main`, and then read what it printed.
import system { FakeLog, FakeStdout }

with Console = FakeStdout.new(), Log = FakeLog.new()

pub fn printed_lines() -> List<Text> { Console.out.utf8_lossy().lines().map(line => copy line) }
