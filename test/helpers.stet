// What the scripts in this folder have in common.

pub fn confirm(holds: Bool, what: Str) {
  if not holds { panic("wrong: {what}") }
}

// Runs some work, and prints how long it took.
pub fn timed<E>(title: Str, run: fn() fails E) fails E {
  started = Clock.monotonic()
  run()
  Console.print("{title}: {Clock.monotonic() - started}")
}
