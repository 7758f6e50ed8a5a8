// What the programs in test/ use in place of `expect`, which is only for tests.

pub fn verify(holds: Bool, what: Str) {
  if not holds { panic("wrong: {what}") }
}
