// Times the scripts' checks.

// Ends the script if the answer is wrong, or takes more than ten seconds.
pub fn check<E>(what: Str, is_right: fn() -> Bool fails E) fails E {
  start = Clock.monotonic()
  was_right = is_right()
  time = Clock.monotonic() - start
  Console.print("{what}: {time}")
  if not was_right { panic("wrong answer for {what}") }
  if time > 10s { panic("{what} took too long") }
}
