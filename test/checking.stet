// What the scripts beside this file share.

// Stops the script, and says what was wrong.
pub fn check(holds: Bool, what: Str) {
  if holds { return }
  Console.print("{what} is wrong")
  panic("a check failed")
}
