// What the scripts in this folder share for limiting, timing and checking their cases.

import tasks

pub data WrongAnswer { what: Text }

pub fn check(what: Str, is_right: Bool) {
  if not is_right { fail WrongAnswer { what } }
}

pub fn check_number(what: Str, number: Int?, expected: Int) {
  if number == expected { return }

  found = if number is some(wrong) { "{wrong}" } else { "none" }
  fail WrongAnswer { what: "{what}: {found}, and not {expected}" }
}

// Does some work, and prints how long it took.
pub fn timed<R, E>(what: Str, work: fn() -> R fails E) -> R fails E {
  started = Clock.monotonic()
  result = work()
  Console.print("{what}: {Clock.monotonic() - started}")
  result
}

// The same, but it fails if the work takes more CPU time than `cpu`, or more bytes than `memory`.
pub fn limited<R: Copy + Owned, E: Copy>(
  what: Str,
  cpu: Duration? = none,
  memory: Int = Size.max_items(),
  work: concurrent fn() -> R fails E,
) -> R fails E | tasks.StopReport {
  limits = tasks.Limits { cpu: if cpu is some(total) { :total(total) } else { :unset }, memory }
  timed(what, () => tasks.isolated(limits, () => work()))
}
