// When the shutter is open. It's open for as long as it's held, and a quick tap locks it open, so
// that someone with one pointer can stir the sky during an exposure.

// A press that's shorter than this many milliseconds is a tap.
const longest_tap = 250.0

// What's holding the shutter. Only that can let go of it. A key goes by its place on the keyboard,
// since what it types can change while it's down.
pub type Grip = pointer(Int) | key(Text)

type State = closed | held(grip: Grip, since: F64) | locked

// `exposures` counts the times that it has opened.
pub type Shutter { state: State, exposures: Int }
  // Each opening gets a new number, so that the camera never runs two exposures together.
  claim every method {
    @exposures == old @exposures + (if @is_open() and not old @is_open() { 1 } else { 0 })
  }

pub fn Shutter.new() -> Shutter { Shutter { state: :closed, exposures: 0 } }

pub fn Shutter.is_open(self) -> Bool { @state is not :closed }

pub fn Shutter.is_locked(self) -> Bool { @state is :locked }

// The number of the exposure that the shutter is open for.
pub fn Shutter.open_for(self) -> Int? {
  if @is_open() { @exposures } else { none }
}

pub fn Shutter.press(edit self, grip: Grip, time: F64) {
  match @state {
    :closed => (@state, @exposures) = (:held(grip: grip, since: time), @exposures + 1)
    :held(_, _) => return
    :locked => @state = :closed
  }
}

pub fn Shutter.release(edit self, grip: Grip, time: F64) {
  if @state is :held(holder, since) and holder == grip {
    @state = if time - since < longest_tap { :locked } else { :closed }
  }
}

// For a click that has no press or release, as from a screen reader.
pub fn Shutter.toggle(edit self) {
  if @is_open() { @state = :closed } else { (@state, @exposures) = (:locked, @exposures + 1) }
}

pub fn Shutter.close(edit self) { @state = :closed }
