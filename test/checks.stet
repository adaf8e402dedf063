// What the scripts in this folder check their answers with. It has no main, so it isn't one itself.

// Panics unless the answer holds, and prints how long that took.
pub fn check<E>(name: Str, holds: fn() -> Bool fails E) { _ = timed(name, holds) }

// Also panics if it took too long. The calls that are checked so take about a second at most, and
// the limit leaves room for a slow, busy machine.
pub fn check_quick<E>(name: Str, holds: fn() -> Bool fails E, limit: Duration = 10s) {
  if timed(name, holds) > limit { panic("too slow: {name}") }
}

fn timed<E>(name: Str, holds: fn() -> Bool fails E) -> Duration {
  start = Clock.monotonic()
  if not holds() { panic("wrong: {name}") }
  taken = Clock.monotonic() - start
  Console.print("{name}: {taken.ms()} ms")
  taken
}
