// The curtain that this tab has chosen, and any change to it that's under way.
//
// Such a change shows in the sky at once, but it's stored as a step only when it's let go of.
import ./animation
import ./edits
import ./keeping/keeper
import ./night
import ./rules/design { Design, Id }
import ./rules/hem { Spot, farthest_sideways, spacing }
import ./rules/look { Setting }
import ./rules/shift { Shift }
import ./rules/sky { Way }

// What a change is being made with: a pointer that's dragging the line or a slider, a key that's
// down, or a click, which is over at once.
pub type Handle = line | slider(pointer: Int) | key(code: Text) | click

// `original` is the curtain as it was when the change began, and `nudges` counts an arrow's
// repeats.
data Hold { handle: Handle, original: Design, nudges: Int = 0 }

var chosen_id: Id? = none
var hold: Hold? = none

pub live chosen: Design? = design_of(@chosen_id)
pub live handle: Handle? = @hold?.handle

fn design_of(id: Id?) -> Design? { night.sky.curtains[try night.sky.position_of(try id)].design }

pub fn choose_nearest(to: Spot) {
  keeper.catch_up()
  choose(night.sky.nearest(to).map(position => night.sky.curtains[position].design.id))
}

pub fn choose_neighbor(way: Way) {
  keeper.catch_up()
  choose(night.sky.neighbor(@chosen_id, way))
}

pub fn end_choice() { choose(none) }

// A drag in the sky keeps its curtain, but a slider or a key is done once the choice moves on.
fn choose(id: Id?) {
  @chosen_id = id
  if @handle is some(handle) and handle != :line { let_go(handle) }
}

// Begins a change to the chosen curtain, and drops any other drag.
pub fn take_hold(handle: Handle) {
  keeper.catch_up()
  if @chosen is none { return }
  if @handle is some(other) { drop(other) }
  @hold = @chosen.map(original => Hold { handle, original })
}

// Moves the curtain by this much in all, since the handle took hold of it.
pub fn move(handle: Handle, shift: Shift) {
  original = held_by(handle) else return

  // This is just inside the window, so that a little of the line always shows.
  edge = (animation.lens.half_width() - F64(spacing)).to_int_clamped(0, farthest_sideways)
  night.try_out(original.moved(shift, edge))
}

// Moves the curtain a little further each time that a key repeats.
pub fn nudge(event: KeyEvent, by: Shift) {
  key = Handle.key(event.code)
  if not event.repeat { take_hold(key) }
  if edit @hold is some(hold) and hold.handle == key { hold.nudges += 1 }
  times = @hold?.nudges else return
  move(key, Shift { rightward: by.rightward * times, upward: by.upward * times })
}

pub fn adjust(handle: Handle, setting: Setting) {
  original = held_by(handle) else return
  night.try_out(original.adjusted(setting))
}

pub fn adjust_at_once(setting: Setting) {
  take_hold(:click)
  adjust(:click, setting)
  let_go(:click)
}

pub fn let_go(handle: Handle) {
  if @handle != handle { return }
  @hold = none
  edits.keep_trial()
}

pub fn drop(handle: Handle) {
  if @handle != handle { return }
  @hold = none
  edits.drop_trial()
}

pub fn end_key_press() {
  if @handle is some(:key(code)) { let_go(:key(code)) }
}

// A key that's let go in another window is never reported.
task end_key_press_when_left {
  loop {
    await Window.wait_for(["blur", "visibilitychange", "pagehide"])
    end_key_press()
  }
}

fn held_by(handle: Handle) -> Design? {
  if @handle == handle { @hold?.original } else { none }
}

// Hears that the sky has been hung afresh, which has undone any change that was under way.
pub fn follow_sky() {
  @hold = none
  if @chosen is none { @chosen_id = none }
}
