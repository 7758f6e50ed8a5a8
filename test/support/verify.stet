// What the programs in test/ use in place of `expect`, which is only for tests.

pub fn verify(holds: Bool, what: Str) {
  if holds { return }

  // An optimized build leaves the values out of a panic's message.
  Log.line("wrong: {what}")
  panic("a check failed")
}
