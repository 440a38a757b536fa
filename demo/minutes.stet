// Rolls a folder with an old day's logs up to the minute, and deletes them. Times are in
// milliseconds, as in history.stet. README.md shows this.

import io
import latency { Archive }

data ReadLog { name: Text, stat: io.Stat, is_whole: Bool }

// The logger can't append until the file that this returns is dropped.
fn open_locked(path: Path) -> io.File {
  file = io.open(path)
  file.lock(shared: true)
  file
}

fn roll_up_day(day: Path, rolled: Path) {
  claim before io.remove(_, _) { io.save_new returned _ }

  var archive = Archive.new(), logs = List<ReadLog>()
  for name in io.list_names(day) {
    file = open_locked("{day}/{name}")
    stat = file.stat()
    log = latency.read_log(file.read_all())
    for entry in log.entries { archive.add(entry) }
    logs.push(ReadLog { name, stat, is_whole: log.skipped.is_empty() })
    if not log.skipped.is_empty() { Console.print("{name}: kept, since some of it was skipped") }
  }

  // If some originals are gone already, saving over an earlier roll-up would lose them.
  minutes = archive.roll_up(60_000, keep_ends: true)
  io.save_new(rolled, minutes.flat_map(entry => entry.bytes()))

  for log in logs {
    path: Path = "{day}/{log.name}"
    _locked = open_locked(path)
    if io.stat(path) != log.stat {
      Console.print("{log.name}: kept, since it has changed. Its size was {log.stat.size}")
    } else if log.is_whole {
      io.remove(path)
    }
  }
}

fn main() -> u8 {
  [day, rolled] = Env.args() else {
    Log.line("usage: minutes FOLDER NEW_LOG")
    return 2
  }

  roll_up_day("{day}", "{rolled}")
  0
}
