// How the scripts check an answer, and time a call.

pub data Wrong { what: Text }

pub fn ensure(holds: Bool, what: Str) {
  if not holds { fail Wrong { what } }
}

// Fails unless the call takes under a second.
pub fn timed<T, E>(name: Str, call: fn() -> T fails E) -> T fails E | Wrong {
  start = Clock.monotonic()
  answer = call()
  took = Clock.monotonic() - start
  Console.print("{name}: {took.ms()} ms")
  ensure(took < 1s, "{name} took {took}")
  answer
}
