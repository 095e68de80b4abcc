// How the scripts check and time a call.

pub fn check(is_right: Bool) {
  if not is_right { panic("that answer was wrong, or late") }
}

// Returns a call's answer, and how long it took.
pub fn with_time<T, E>(call: fn() -> T fails E) -> (T, Duration) fails E {
  start = Clock.monotonic()
  answer = call()
  (answer, Clock.monotonic() - start)
}

// Returns a call's answer, and prints how long it took.
pub fn timed<T, E>(name: Str, call: fn() -> T fails E) -> T fails E {
  (answer, time) = with_time(call)
  Console.print("  {name}: {time.ms()} ms")
  answer
}
