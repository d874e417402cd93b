// What the watcher's pointer is doing in the sky.
import ./night
import ./rules/hem { Hem, Point, Stroke }

// One pointer has the sky at a time, so a second finger can't spoil a line.
data Gesture { pointer: Int, stroke: Stroke }

var gesture: Gesture? = none

// The curtain that's being drawn, which shines before it's finished.
pub live draft: Hem? = @gesture?.stroke.hem()

pub fn press(event: PointerEvent, at: Point) {
  if event.button != 0 or @gesture is not none { return }
  @gesture = Gesture { pointer: event.id, stroke: Stroke(at) }
}

pub fn move(event: PointerEvent, to: Point) {
  if edit @gesture is some(gesture) and gesture.pointer == event.id { gesture.stroke.sweep_to(to) }
}

pub fn lift(event: PointerEvent, at: Point) {
  if @gesture?.pointer != event.id { return }
  move(event, at)
  if @draft is some(hem) { night.hang(hem) }
  @gesture = none
}

pub fn lose(event: PointerEvent) {
  if @gesture?.pointer == event.id { @gesture = none }
}
