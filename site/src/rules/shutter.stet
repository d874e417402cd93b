// When the shutter is open. It's open for as long as it's held, and a quick tap locks it open, so
// that someone with one pointer can stir the sky during an exposure.

// A press that's shorter than this many milliseconds is a tap.
const longest_tap = 250.0

// What's holding the shutter. Only that can let go of it. A key goes by its place on the keyboard,
// since what it types can change while it's down.
pub type Grip = pointer(Int) | key(Text)

type State = closed | held(grip: Grip, since: F64) | locked

// `exposures` counts the times that it has opened.
pub type Shutter { state: State, exposures: Int }
  // Each opening gets a new number, so that the camera never runs two exposures together.
  claim every method {
    @exposures == old @exposures + (if @is_open() and not old @is_open() { 1 } else { 0 })
  }

pub fn Shutter.new() -> Shutter { Shutter { state: :closed, exposures: 0 } }

pub fn Shutter.is_open(self) -> Bool { @state is not :closed }

pub fn Shutter.is_locked(self) -> Bool { @state is :locked }

spec fn Shutter.is_held_by(self, grip: Grip) -> Bool {
  @state is :held(holder, _) and holder == grip
}

// The number of the exposure that the shutter is open for.
pub fn Shutter.open_for(self) -> Int? {
  claim if @state is :closed { result is none } else { result == @exposures }

  if @is_open() { @exposures } else { none }
}

pub fn Shutter.press(edit self, grip: Grip, time: F64) {
  claim if not old @is_open() { @is_held_by(grip) }
  claim if old @is_locked() { not @is_open() }
  claim if old @is_open() and not old @is_locked() { identical(self, old self) }

  match @state {
    :closed => (@state, @exposures) = (:held(grip: grip, since: time), @exposures + 1)
    :held(_, _) => return
    :locked => @state = :closed
  }
}

pub fn Shutter.release(edit self, grip: Grip, time: F64) {
  // Another hand can't end an exposure, and the one that holds it can't leave it stuck.
  claim if not old @is_held_by(grip) { identical(self, old self) }
  claim if old @is_held_by(grip) { @is_locked() or not @is_open() }

  // A press of a quarter of a second or more never leaves it open.
  claim if old @state is :held(holder, since) and holder == grip {
    @is_locked() == (time - since < 250.0)
  }

  if @state is :held(holder, since) and holder == grip {
    @state = if time - since < longest_tap { :locked } else { :closed }
  }
}

// For a click that has no press or release, as from a screen reader.
pub fn Shutter.toggle(edit self) {
  claim if old @is_open() { not @is_open() } else { @is_locked() }

  if @is_open() { @state = :closed } else { (@state, @exposures) = (:locked, @exposures + 1) }
}

pub fn Shutter.close(edit self) {
  claim not @is_open()

  @state = :closed
}
