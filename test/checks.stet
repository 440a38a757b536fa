// What the scripts in this folder and bench/archive.stet use in place of a test's `expect`.

pub fn check(is_true: Bool, what: Str) {
  if not is_true { panic("expected {what}") }
}
