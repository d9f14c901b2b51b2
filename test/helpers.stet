// What the load programs share. It has no main, so it isn't run as a script.

pub fn insist(holds: Bool, rule: Str) {
  if not holds { panic("broken: {rule}") }
}
