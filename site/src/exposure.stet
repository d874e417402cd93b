// The page's shutter, and the exposure that it's open for.
import widgets/toasts
import ./rules/camera { Span }
import ./rules/shutter { Grip, Shutter }

const longest_minutes = 5

pub var shutter = Shutter()
pub var span = Span {}

// The film stays in the camera until the frame after the shutter closes.
pub live is_under_way = @shutter.is_open() or @span.frames > 0

pub fn press(grip: Grip, time: F64) { @shutter.press(grip, time) }

pub fn release(grip: Grip, time: F64) { @shutter.release(grip, time) }

pub fn interrupt(grip: Grip) { @shutter.interrupt(grip) }

pub fn toggle() { @shutter.toggle() }

pub fn close() { @shutter.close() }

// Hears from the camera after each frame.
pub fn follow(span_so_far: Span) {
  @span = span_so_far
  if span_so_far.milliseconds >= longest_minutes * 60_000 {
    close()
    toasts.show("The shutter closed itself after {longest_minutes} minutes.")
  }
}

// A key that's let go in another window is never reported.
task close_when_left {
  loop {
    await Window.wait_for(["blur"])
    if not @shutter.is_locked() { close() }
  }
}

pub fn describe(span: Span) -> Text {
  "{(F64(span.milliseconds) / 1000.0).to_fixed(1)} s · {span.frames.with_noun("frame", "frames")}"
}
