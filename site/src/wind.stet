// The gusts that the watcher sends, and those that the page does.
import widgets/toasts
import ./night
import ./rules/design { Design }
import ./rules/gust { Flick }
import ./rules/hem { Hem, Point }

pub fn blow(flick: Flick) {
  claim if not (old night.sky.curtains).is_empty() { night.sky.is_blown_from(old night.sky, flick) }

  if check_for_curtain() { night.blow(flick) }
}

pub fn blow_somewhere() {
  if not check_for_curtain() { return }
  night.blow(random_breeze(night.sky.curtains[Random.below(night.count)].design.hem))
}

pub fn blow_along(design: Design) {
  position = night.sky.position_of(design.id) else return
  night.blow_along(position, random_breeze(design.hem))
}

fn random_breeze(hem: Hem) -> Flick {
  points = hem.points
  position = Random.below(points.size)

  // The gust heads for the far end, to give it room.
  toward = points[if position < points.size / 2 { position + 1 } else { position - 1 }]
  breeze(points[position], toward)
}

// A sky that the page draws arrives with a gust, unless the watcher has asked for stillness.
pub fn welcome() {
  if night.is_still { return }
  points = night.sky.curtains[0].design.hem.points
  night.blow(breeze(points[points.size / 4], points[points.size / 4 + 1]))
}

fn breeze(at: Point, toward: Point) -> Flick {
  Flick { ..Flick.between(at.spot(), toward.spot(), 0.0), strength: 55 }
}

fn check_for_curtain() -> Bool {
  if not night.sky.curtains.is_empty() { return true }
  toasts.show("The wind needs a curtain to stir. Draw one first.")
  false
}
