// How many pixels to paint, so that a slow device stays smooth and a fast one is sharp.

const fewest_pixels = 400_000
const most_pixels = 2_400_000

// In milliseconds a frame. They're far enough apart that one step can't lead straight to its
// reverse.
const slow = 26.0
const quick = 10.0

// A change costs a short pause, so it takes this many frames in a row to bring one about.
const patience = 40

pub type Sharpness { pub readonly pixels: Int, slow_run: Int = 0, quick_run: Int = 0 }
  claim fewest_pixels <= @pixels <= most_pixels

pub fn Sharpness.new() -> Sharpness { Sharpness { pixels: 1_100_000 } }

// Notes how long a frame of `painted` pixels took. A small window may have fewer than are allowed.
pub fn Sharpness.note(edit self, painted: Size, milliseconds: F64) {
  @slow_run = if milliseconds > slow { @slow_run + 1 } else { 0 }
  @quick_run = if milliseconds < quick { @quick_run + 1 } else { 0 }
  if @slow_run == patience {
    self = Sharpness { pixels: (painted * 7 / 10).clamp(fewest_pixels, @pixels) }
  } else if @quick_run == patience {
    self = Sharpness { pixels: (painted * 14 / 10).clamp(@pixels, most_pixels) }
  }
}

// Where a device ends up, if it paints this many pixels a millisecond in a huge window.
fn settled_for(speed: F64) -> Int {
  var sharpness = Sharpness()
  for _ in 0..1000 {
    sharpness.note(sharpness.pixels, F64(sharpness.pixels) / speed)
  }

  sharpness.pixels
}

expect settled_for(1000.0) == fewest_pixels
expect settled_for(30_000.0) == 770_000
expect settled_for(60_000.0) == 1_100_000
expect settled_for(1_000_000.0) == most_pixels

test "an odd slow frame changes nothing" {
  var sharpness = Sharpness()
  for i in 0..1000 {
    sharpness.note(1_100_000, if i % 10 == 0 { 200.0 } else { 15.0 })
  }

  expect sharpness.pixels == 1_100_000
}
