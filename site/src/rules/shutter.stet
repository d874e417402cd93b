// When the shutter is open. It's open for as long as it's held, and a quick tap locks it open, so
// that someone with one pointer can stir the sky during an exposure.

// A press that's shorter than this many milliseconds is a tap.
const longest_tap = 250.0

// What's holding the shutter. Only that can let go of it. A key goes by its place on the keyboard,
// since what it types can change while it's down.
pub type Grip = pointer(Int) | touch(Int) | key(Text)

// A touch may yet be interrupted, so one that lands on a locked shutter ends it only as it lifts.
type State = closed | held(grip: Grip, since: F64) | locked(touched_by: Grip?)

// `exposures` counts the times that it has opened.
pub type Shutter { state: State, exposures: Int }
  // Each opening gets a new number, so that the camera never runs two exposures together.
  claim every method {
    @exposures == old @exposures + (if @is_open() and not old @is_open() { 1 } else { 0 })
  }

pub fn Shutter.new() -> Shutter { Shutter { state: :closed, exposures: 0 } }

pub fn Shutter.is_open(self) -> Bool { @state is not :closed }

pub fn Shutter.is_locked(self) -> Bool { @state is :locked(_) }

spec fn Shutter.is_held_by(self, grip: Grip) -> Bool {
  @state is :held(holder, _) and holder == grip
}

spec fn Shutter.is_touched_by(self, grip: Grip) -> Bool {
  @state is :locked(touch) and touch == grip
}

// The number of the exposure that the shutter is open for.
pub fn Shutter.open_for(self) -> Int? {
  claim if @state is :closed { result is none } else { result == @exposures }

  if @is_open() { @exposures } else { none }
}

pub fn Shutter.press(edit self, grip: Grip, time: F64) {
  claim if not old @is_open() { @is_held_by(grip) }
  claim if old @is_locked() {
    if grip is :touch(_) { @is_touched_by(grip) } else { not @is_open() }
  }

  claim if old @is_open() and not old @is_locked() { identical(self, old self) }

  match @state {
    :closed => (@state, @exposures) = (:held(grip: grip, since: time), @exposures + 1)
    :held(_, _) => return
    :locked(_) => @state = if grip is :touch(_) { :locked(touched_by: grip) } else { :closed }
  }
}

pub fn Shutter.release(edit self, grip: Grip, time: F64) {
  // Another hand can't end an exposure, and the one that holds it can't leave it stuck.
  claim if not old (@is_held_by(grip) or @is_touched_by(grip)) { identical(self, old self) }
  claim if old @is_held_by(grip) { @is_locked() or not @is_open() }
  claim if old @is_touched_by(grip) { not @is_open() }

  // A press of a quarter of a second or more never leaves it open.
  claim if old @state is :held(holder, since) and holder == grip {
    @is_locked() == (time - since < 250.0)
  }

  if @state is :held(holder, since) and holder == grip {
    @state = if time - since < longest_tap { :locked(touched_by: none) } else { :closed }
  } else if @state is :locked(touch) and touch == grip {
    @state = :closed
  }
}

// For a pointer that the browser has taken away, which will never be let go.
pub fn Shutter.interrupt(edit self, grip: Grip) {
  // It ends an exposure just if it's what holds the shutter.
  claim if old @is_held_by(grip) { not @is_open() } else { identical(self, old self) }

  if @state is :held(holder, _) and holder == grip { @state = :closed }
}

// For a click that has no press or release, as from a screen reader.
pub fn Shutter.toggle(edit self) {
  claim if not old @is_open() { @is_locked() }
  claim if old @is_locked() { not @is_open() }
  claim if old @is_open() and not old @is_locked() { identical(self, old self) }

  match @state {
    :closed => (@state, @exposures) = (:locked(touched_by: none), @exposures + 1)
    :held(_, _) => return
    :locked(_) => @state = :closed
  }
}

pub fn Shutter.close(edit self) {
  claim not @is_open()

  @state = :closed
}
