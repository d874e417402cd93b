// What the watcher's pointer is doing in the sky.
import widgets/toasts
import ./edits
import ./night
import ./rules/gust { Flick }
import ./rules/hem { Hem, Spot, Stroke }
import ./rules/shift { Shift }
import ./rules/sky { Way }
import ./shaping
import ./wind

pub table Tool | label: Str | hint: Str {
  draw         | "Draw"     | "Sweep a line across the sky. Double back to make a fold."
  wind         | "Wind"     | "Flick along a curtain’s hem to send curls down it."
  erase        | "Erase"    | "Press near a curtain to take it down."
  shape        | "Shape"    | "Press near a curtain to choose it. Drag to move it."
}

// A gesture keeps the tool that it began with, even if a key picks another meanwhile.
type Motion = drawing(Stroke) | flicking(from: Spot, since: F64) | erasing | moving(from: Spot)

// One pointer has the sky at a time, so a second finger can't spoil a line.
data Gesture { pointer: Int, motion: Motion }

pub var tool = Tool.draw
var gesture: Gesture? = none
var pointer_at: Spot? = none

// The tools that have done their job since the page opened, and so need no hint.
var used = Set<Tool>()
pub live needs_hint = not @used.has(@tool)

// The curtain that's being drawn, which shines before it's finished.
pub live draft: Hem? = if @gesture?.motion is some(:drawing(stroke)) { stroke.hem() } else { none }

// The line of the curtain that the wind, the eraser or Shape would reach.
pub live aimed_at: Hem? = nearest_hem(aim())

pub live flick_trail: List<Spot>? = match (@gesture?.motion, @pointer_at) {
  (some(:flicking(from, _)), some(to)) => [from, to]
  else => none
}

fn aim() -> Spot? {
  match @gesture?.motion {
    some(:drawing(_)) | some(:moving(_)) => none
    some(:flicking(from, _)) => from
    some(:erasing) => @pointer_at
    none => if @tool == :draw { none } else { @pointer_at }
  }
}

fn nearest_hem(target: Spot?) -> Hem? {
  night.sky.curtains[try night.sky.nearest(try target)].design.hem
}

pub fn pick(tool: Tool) {
  @tool = tool
  if tool != :shape { shaping.end_choice() }
}

pub fn press(event: PointerEvent, at: Spot) {
  if event.button != 0 or is_another_pointer(event) { return }
  if shaping.handle is some(:slider(_)) { return }
  if @tool == :draw and not edits.check_for_room() { return }
  if @tool == :shape and not take_nearest(at) { return }
  motion: Motion = match @tool {
    :draw => :drawing(Stroke(at.in_sky()))
    :wind => :flicking(from: at, since: event.time_stamp)
    :erase => :erasing
    :shape => :moving(from: at)
  }

  @gesture = Gesture { pointer: event.id, motion }
  @pointer_at = at
}

// Returns false if there's no curtain to take.
fn take_nearest(to: Spot) -> Bool {
  shaping.choose_nearest(to)
  shaping.take_hold(:line)
  check_for_choice()
}

pub fn choose_neighbor(way: Way) {
  pick(:shape)
  shaping.choose_neighbor(way)
  _ = check_for_choice()
}

fn check_for_choice() -> Bool {
  if shaping.chosen is not none {
    @used.add(:shape)
    return true
  }

  toasts.show("There’s no curtain to shape. Draw one first.")
  false
}

pub fn move(event: PointerEvent, to: Spot) {
  if is_another_pointer(event) { return }
  @pointer_at = to
  if edit @gesture is some(Gesture { motion: :drawing(stroke), .. }) {
    stroke.sweep_to(to.in_sky())
  }

  if @gesture?.motion is some(:moving(from)) {
    shaping.move(:line, Shift { rightward: to.x - from.x, upward: to.y - from.y })
  }
}

pub fn lift(event: PointerEvent, at: Spot) {
  if is_another_pointer(event) { return }
  move(event, at)
  finished = @gesture.take() else return
  match finished.motion {
    :drawing(stroke) => finish_drawing(stroke)
    :flicking(from, since) => {
      if night.count > 0 { @used.add(:wind) }
      wind.blow(Flick.between(from, at, event.time_stamp - since))
    }
    :erasing => {
      if night.count > 0 { @used.add(:erase) }
      edits.take_down(at)
    }
    :moving(_) => shaping.let_go(:line)
  }
}

fn finish_drawing(stroke: Stroke) {
  if stroke.is_full() { toasts.show("That’s as long as one curtain can be.") }
  match stroke.hem() {
    some(hem) => {
      @used.add(:draw)
      edits.hang(hem)
    }
    none => toasts.show("Sweep a longer line to hang a curtain.")
  }
}

pub fn lose(event: PointerEvent) {
  if is_another_pointer(event) { return }
  @gesture = none
  shaping.drop(:line)
}

// Drops whatever is under way, or else ends the choice of a curtain.
pub fn cancel() {
  if shaping.handle is some(handle) {
    shaping.drop(handle)
  } else if @gesture is none {
    shaping.end_choice()
  }

  @gesture = none
}

pub fn leave(event: PointerEvent) {
  if not is_another_pointer(event) { @pointer_at = none }
}

fn is_another_pointer(event: PointerEvent) -> Bool {
  @gesture is some(gesture) and gesture.pointer != event.id
}
