// Stands where the code has no way to go on. Unlike a plain panic, each use has to be proved
// unreachable.
pub fn ruled_out(reason: Str) -> never {
  proved require false

  panic("{reason}")
}
