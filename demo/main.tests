import sim
import system { FakeLog, FakeStdout }

with Console = FakeStdout.new(), Log = FakeLog.new()

// Adds up the counts on the lines that begin with this label.
fn total_of(output: Str, label: Str) -> Int {
  output.lines().filter(line => line.trim().starts_with(label)).sum(line => {
    count = line.words().first_where(word => word.starts_with("count=")) else panic("no count")
    count.trim_prefix("count=").to_int() else panic("not a number")
  })
}

test "every order is reported, and the stall adds estimates only to the corrected view" {
  sim.set_max_delay(0ms)
  main()
  output = Console.out.utf8_lossy()
  expect total_of(output, "raw:") == 2_000_001
  expect total_of(output, "corrected:") == 2_000_001 + 4999
}
