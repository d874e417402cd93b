// The sky that the page shows, and the ways in which it changes.
import ./rules/hem { Hem }
import ./rules/sky { Sky }

pub var sky = Sky {}

// Milliseconds of the night so far, which set the shimmer of the rays.
pub var time = 0

pub fn hang(hem: Hem) { @sky.hang(@sky.hems() + [hem]) }

pub fn advance(elapsed: Size) {
  @time += elapsed
  if not @sky.is_calm() { @sky.advance(elapsed) }
}
