// The sky as it's showing, and the night's clock.
import ./rules/design { Design }
import ./rules/drawing { Drawing }
import ./rules/gust { Flick }
import ./rules/sky { Sky }

// This shows the keeper's drawing, apart from a change to one curtain that's being tried out.
pub var sky = Sky {}

// Milliseconds of the night so far, which move the rays' shimmer, the stars and the ripples. They
// don't pass while the night is still, though a gust still runs its course.
pub var time = 0
pub var is_still = Window.matches_media("(prefers-reduced-motion: reduce)")

pub live count = @sky.curtains.size

pub fn show(drawing: Drawing) { @sky.hang(drawing.designs) }

// Shows a curtain in another place or with other settings, without making a step.
pub fn try_out(design: Design) { @sky.reshape(design) }

pub fn blow(flick: Flick) { @sky.blow(flick) }

pub fn blow_along(position: Size, flick: Flick) { @sky.blow_along(position, flick) }

pub fn toggle_stillness() { @is_still = not @is_still }

pub fn advance(elapsed: Size) {
  // Every curtain ages by all of the time, however little, and even while the night is still.
  claim @sky.curtains == (old @sky.curtains).map(curtain => curtain.after(elapsed))
  claim @time == old @time + (if @is_still { 0 } else { elapsed })

  if not @is_still { @time += elapsed }
  if not @sky.is_calm() { @sky.advance(elapsed) }
}
