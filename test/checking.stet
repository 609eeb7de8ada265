// What the scripts in this folder share.

// Stops the script unless the rule holds.
pub fn check(holds: Bool, rule: Str) {
  if not holds { panic("broken: {rule}") }
}
