// Rolls a folder with an old day's logs up to the minute, and deletes them. Times are in
// milliseconds, as in history.stet. README.md shows this.

import io
import latency { Archive }

data ReadLog { name: Text, stat: io.Stat, is_whole: Bool }

fn roll_up_day(day: Path, rolled: Path) {
  claim before io.remove(_, _) { io.save_new returned _ }

  var archive = Archive.new(), logs = List<ReadLog>()
  for name in io.list_names(day) { logs.push(read_into(edit archive, day, name)) }
  save_minutes(archive, rolled)
  for log in logs { delete_if_all_saved(day, log) }
}

fn read_into(edit archive: Archive, day: Path, name: Str) -> ReadLog {
  file = open_locked("{day}/{name}")
  stat = file.stat()
  log = latency.read_log(file.read_all())
  for entry in log.entries { archive.add(entry) }

  // Damage is reported now, so that it's seen even if the save fails.
  is_whole = log.skipped.is_empty()
  if not is_whole { Console.print("{name}: kept, since some of it was skipped") }
  ReadLog { name, stat, is_whole }
}

// This fails if the file exists. Some originals may be gone already, and saving over an earlier
// roll-up would lose them.
fn save_minutes(archive: Archive, rolled: Path) {
  minutes = archive.roll_up(60_000, keep_ends: true)
  io.save_new(rolled, minutes.flat_map(entry => entry.bytes()))
}

// Keeps a log that has anything which isn't in the roll-up.
fn delete_if_all_saved(day: Path, log: ReadLog) {
  path: Path = "{day}/{log.name}"
  locked = open_locked(path)
  has_changed = io.stat(path) != log.stat
  if has_changed {
    Console.print("{log.name}: kept, since it has changed. Its size was {log.stat.size}")
  }

  if log.is_whole and not has_changed { io.remove(path) }
  drop(locked)  // Any sooner, and an entry could be appended after the check, and be deleted.
}

// The logger can't append until the file that this returns is dropped.
fn open_locked(path: Path) -> io.File {
  file = io.open(path)
  file.lock(shared: true)
  file
}

fn main() -> u8 {
  [day, rolled] = Env.args() else {
    Log.line("usage: minutes FOLDER NEW_LOG")
    return 2
  }

  roll_up_day("{day}", "{rolled}")
  0
}
