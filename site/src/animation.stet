// The loop that paints the canvas, and its rest.
import browser
import ./album
import ./edits
import ./exposure
import ./hand
import ./night
import ./paint/lens { Lens }
import ./paint/sharpness { Sharpness }
import ./rules/camera { Frame, Span }
import ./rules/curtain { Curtain }
import ./rules/frame_clock { FrameClock }
import ./rules/hem { Hem }
import ./studio { Scene, Shot, Studio }

// The lens of the frame that's showing.
pub var lens = Lens { width: 1280, height: 800 }

// A browser may wipe a canvas, as when its GPU restarts or it's short of memory.
var is_wiped = false

// Whether the next frame has work to do, even if nothing more is changed.
live needs_frames =
  not night.is_still or not night.sky.is_calm() or exposure.is_under_way or @is_wiped

// This is apart from `animate` for the prover's sake. Opening the sky may run the storage's
// handlers, and it won't prove claims about the calls of a function that does that.
pub fn start(canvas: HTMLCanvasElement) {
  @lens = lens_for(canvas, Sharpness())
  await edits.begin(@lens.half_width())
  await animate(canvas)
}

fn animate(canvas: HTMLCanvasElement) {
  // Each frame that's painted goes on the canvas, and no other.
  claim before show(frame, _, _) {
    last next_shot returned shot and shot.frame is some(painted) and frame == painted.value
  }

  claim before next_shot { pass_on.calls.size == next_shot.calls.size }

  // The sharpness is never adjusted while the night is still.
  claim before adapt { not night.is_still }
  claim before next_shot { Sharpness.note.calls.size == adapt.calls.size }

  pen = canvas.get_context("2d", alpha: false) else return
  canvas.on_contextrestored(_ => @is_wiped = true)
  var sharpness = Sharpness()
  var painter = studio.open_studio(@lens)
  var clock = FrameClock(frame_time(await Window.next_frame()))
  loop {
    elapsed = await wait_for_tick(edit clock, edit painter)
    forget_frame_if_wiped(edit painter)
    began = window.performance.now()
    shot = next_shot(edit painter, lens_for(canvas, sharpness), hand.draft, elapsed)
    pass_on(shot, canvas, pen)
    if tells_of_speed(shot) { adapt(edit sharpness, began) }
    if shot.frame is none and not @needs_frames {
      await rest(canvas, sharpness)
      clock.end_rest(frame_time(window.performance.now()))
    }
  }
}

// Waits for a frame that counts, and gives its time. An exposure ends if the tab is hidden first.
fn wait_for_tick(edit clock: FrameClock, edit painter: Studio) -> Size {
  loop {
    if await wait_for_frame() is some(now) {
      if clock.tick(now, exposure.shutter.is_open()) is some(elapsed) { return elapsed }
    } else if not Window.is_visible() {
      end_exposure(edit painter)
    }
  }
}

fn forget_frame_if_wiped(edit painter: Studio) {
  if replace(edit @is_wiped, false) { studio.forget_frame(edit painter) }
}

// An exposure is extra work that soon ends, so it says nothing about the device. Nor does a frame
// that wasn't painted. A still night keeps its pixels, however smoothly it's painted.
fn tells_of_speed(shot: Shot) -> Bool {
  shot.frame is not none and not exposure.shutter.is_open() and not night.is_still
}

// Goes by the time that the frame that's showing has taken. This is a function for the prover's
// sake too: a claim that reads the page's state can't name one as pure as `Sharpness.note`.
fn adapt(edit sharpness: Sharpness, began: F64) {
  sharpness.note(@lens.width * @lens.height, window.performance.now() - began)
}

// Waits until a frame may have something to do.
fn rest(canvas: HTMLCanvasElement, sharpness: Sharpness) {
  curtains = curtains_in_view(hand.draft)
  density = window.match_media("(resolution: {window.device_pixel_ratio}dppx)")
  await race(
    () => {
      await until @needs_frames or curtains_in_view(hand.draft) != curtains
    },
    () => await Window.wait_for(["resize"]),
    () => { _ = await density.next_change() },
    // A browser may send neither event, as Chromium doesn't when it imitates another density.
    () => {
      while lens_for(canvas, sharpness) == @lens { await sleep(250ms) }
    },
  )
}

// The time of the next frame, or none if the tab is hidden or shown first.
fn wait_for_frame() -> Size? {
  await race(
    () => some(frame_time(await Window.next_frame())),
    () => {
      await Window.wait_for(["visibilitychange"])
      none
    },
  )
}

// A hidden tab has no frames, and may be closed without being shown again, so its photo can't wait.
fn end_exposure(edit painter: Studio) {
  claim exposure.close called and studio.develop called
  claim after studio.develop returned some(photo) { album.add(photo) called }

  exposure.close()
  if studio.develop(edit painter) is some(photo) { album.add(photo) }
  exposure.follow(Span {})
}

// Moves the night on and paints it, with the curtain that's being drawn if there is one.
fn next_shot(edit painter: Studio, wanted: Lens, draft: Hem?, elapsed: Size) -> Shot {
  // Each frame ages the curtains by all of its time.
  claim night.sky.curtains == (old night.sky.curtains).map(curtain => curtain.after(elapsed))

  // The studio is asked once, and is given every curtain, the moment, the size and the shutter.
  claim studio.shoot.calls.size == 1
  claim last studio.shoot(_, scene, _, open_for) returned shot
    and scene.curtains
      == night.sky.curtains + (if draft is some(hem) { [Curtain(hem)] } else { [] })
    and scene.time == night.time
    and scene.lens == wanted
    and open_for == exposure.shutter.open_for()
    and result == shot

  night.advance(elapsed)
  scene = Scene { curtains: curtains_in_view(draft), lens: wanted, time: night.time }
  studio.shoot(edit painter, scene, elapsed, exposure.shutter.open_for())
}

// Shows any new frame, and passes on what the camera made of it.
fn pass_on(shot: Shot, canvas: HTMLCanvasElement, pen: CanvasRenderingContext2D) {
  claim if shot.frame is some(frame) { show(frame: frame.value) called }
  claim if shot.photo is some(photo) { album.add(photo) called }

  @lens = shot.lens
  exposure.follow(shot.span_so_far)
  if shot.photo is some(photo) { album.add(photo) }
  if shot.frame is some(frame) { show(frame.value, canvas, pen) }
}

fn frame_time(milliseconds: F64) -> Size { milliseconds.round().to_int_clamped(0, 1 << 50) }

fn lens_for(canvas: HTMLCanvasElement, sharpness: Sharpness) -> Lens {
  density = window.device_pixel_ratio
  Lens.fitting(
    F64(canvas.client_width) * density,
    F64(canvas.client_height) * density,
    F64(sharpness.pixels),
  )
}

fn curtains_in_view(draft: Hem?) -> List<Curtain> {
  hem = draft else return night.sky.curtains
  night.sky.curtains + [Curtain(hem)]
}

fn show(frame: Frame, canvas: HTMLCanvasElement, pen: CanvasRenderingContext2D) {
  if canvas.width != frame.width { canvas.width = frame.width }
  if canvas.height != frame.height { canvas.height = frame.height }
  pen.put_image_data(ImageData(frame.pixels, frame.width), 0, 0)
}
