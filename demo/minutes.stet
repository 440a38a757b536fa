// Rolls a folder with an old day's logs up to the minute, and deletes them. Times are in
// milliseconds, as in history.stet. README.md shows this.

import io
import latency { Archive }

// Nothing may still be writing to the day's logs.
fn roll_up_day(day: Path, rolled: Path) {
  claim before io.remove(_, _) { io.save_new returned _ }

  var archive = Archive.new(), fully_read = List<Text>()
  for name in io.list_names(day) {
    log = latency.read_log(io.read("{day}/{name}"))
    for entry in log.entries { archive.add(entry) }
    if log.skipped.is_empty() {
      fully_read.push(name)
    } else {
      Console.print("{name}: kept, since some of it was skipped")
    }
  }

  // If some originals are gone already, saving over an earlier roll-up would lose them.
  minutes = archive.roll_up(60_000, keep_ends: true)
  io.save_new(rolled, minutes.flat_map(entry => entry.bytes()))
  for name in fully_read { io.remove("{day}/{name}") }
}

fn main() -> u8 {
  [day, rolled] = Env.args() else {
    Log.line("usage: minutes FOLDER NEW_LOG")
    return 2
  }

  roll_up_day("{day}", "{rolled}")
  0
}
