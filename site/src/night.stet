// The sky that the page shows, and the ways in which it changes.
import widgets/toasts
import ./rules/gust { Flick }
import ./rules/hem { Hem, Point }
import ./rules/sky { Sky }

pub var sky = Sky {}

// Milliseconds of the night so far, which set the shimmer of the rays.
pub var time = 0

pub live hems = @sky.hems()

pub fn hang(hem: Hem) { @sky.hang(@hems + [hem]) }

pub fn take_down(near: Point) {
  position = @sky.nearest(near) else return
  var rest = copy @hems
  _ = rest.remove(position)
  @sky.hang(rest)
}

pub fn blow(flick: Flick) {
  if @hems.is_empty() {
    toasts.show("The wind needs a curtain to stir. Draw one first.")
  }

  @sky.blow(flick)
}

pub fn advance(elapsed: Size) {
  @time += elapsed
  if not @sky.is_calm() { @sky.advance(elapsed) }
}
