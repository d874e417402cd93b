// The canvas, and the loop that paints it.
import browser
import ./album
import ./edits
import ./exposure
import ./hand
import ./night
import ./paint/lens { Lens }
import ./paint/sharpness { Sharpness }
import ./rules/camera { Frame, Span }
import ./rules/curtain { Curtain }
import ./rules/hem { Hem, Spot }
import ./shaping
import ./studio { Scene, Shot, Studio }

// The lens of the frame that's showing.
pub var lens = Lens { width: 1280, height: 800 }

// A browser may wipe a canvas, as when its GPU restarts or it's short of memory.
var is_wiped = false

// Whether the next frame has work to do, even if nothing more is changed.
live needs_frames =
  not night.is_still or not night.sky.is_calm() or exposure.is_under_way or @is_wiped

fn start(canvas: HTMLCanvasElement) {
  @lens = lens_for(canvas, Sharpness())
  await edits.begin(@lens.half_width())
  await animate(canvas)
}

fn animate(canvas: HTMLCanvasElement) {
  // Each frame that's painted goes on the canvas, and no other.
  claim before show(frame, _, _) {
    last next_shot returned shot and shot.frame is some(painted) and frame == painted.value
  }

  claim before next_shot { pass_on.calls.size == next_shot.calls.size }

  // The sharpness is never adjusted while the night is still.
  claim before adapt { not night.is_still }
  claim before next_shot { Sharpness.note.calls.size == adapt.calls.size }

  pen = canvas.get_context("2d", alpha: false) else return
  canvas.on_contextrestored(_ => @is_wiped = true)
  var sharpness = Sharpness()
  var painter = studio.open_studio(@lens)

  var last_time = frame_time(await Window.next_frame())
  var woke_at = last_time
  loop {
    now = await wait_for_frame() else {
      if not Window.is_visible() { end_exposure(edit painter) }
      continue
    }

    // A browser with a coarse clock may offer the same moment twice, and that's only one frame.
    if now <= last_time { continue }

    // The first frame after a rest may be dated before its end. It can show a change promptly, but
    // it's too early for an exposure. None of the rest's time counts.
    if now <= woke_at and exposure.shutter.is_open() { continue }
    elapsed = now - woke_at.clamp(last_time, now)
    if replace(edit @is_wiped, false) { studio.forget_frame(edit painter) }
    began = window.performance.now()
    shot = next_shot(edit painter, lens_for(canvas, sharpness), hand.draft, elapsed)
    pass_on(shot, canvas, pen)
    last_time = now

    // An exposure is extra work that soon ends, so it says nothing about the device. Nor does a
    // frame that wasn't painted. A still night keeps its pixels, however smoothly it's painted.
    if shot.frame is not none and not exposure.shutter.is_open() and not night.is_still {
      adapt(edit sharpness, began)
    }

    if shot.frame is none and not @needs_frames {
      await rest(canvas, sharpness)
      woke_at = frame_time(window.performance.now())
    }
  }
}

// Goes by the time that the frame that's showing has taken.
fn adapt(edit sharpness: Sharpness, began: F64) {
  sharpness.note(@lens.width * @lens.height, window.performance.now() - began)
}

// Waits until a frame may have something to do.
fn rest(canvas: HTMLCanvasElement, sharpness: Sharpness) {
  curtains = curtains_in_view(hand.draft)
  density = window.match_media("(resolution: {window.device_pixel_ratio}dppx)")
  await race(
    () => {
      await until @needs_frames or curtains_in_view(hand.draft) != curtains
    },
    () => await Window.wait_for(["resize"]),
    () => { _ = await density.next_change() },
    // A browser may send neither event, as Chromium doesn't when it imitates another density.
    () => {
      while lens_for(canvas, sharpness) == @lens { await sleep(250ms) }
    },
  )
}

// The time of the next frame, or none if the tab is hidden or shown first.
fn wait_for_frame() -> Size? {
  await race(
    () => some(frame_time(await Window.next_frame())),
    () => {
      await Window.wait_for(["visibilitychange"])
      none
    },
  )
}

// A hidden tab has no frames, and may be closed without being shown again, so its photo can't wait.
fn end_exposure(edit painter: Studio) {
  claim exposure.close called and studio.develop called
  claim after studio.develop returned some(photo) { album.add(photo) called }

  exposure.close()
  if studio.develop(edit painter) is some(photo) { album.add(photo) }
  exposure.follow(Span {})
}

// Moves the night on and paints it, with the curtain that's being drawn if there is one.
fn next_shot(edit painter: Studio, wanted: Lens, draft: Hem?, elapsed: Size) -> Shot {
  // Each frame ages the curtains by all of its time.
  claim night.sky.curtains == (old night.sky.curtains).map(curtain => curtain.after(elapsed))

  // The studio is asked once, and is given every curtain, the moment, the size and the shutter.
  claim studio.shoot.calls.size == 1
  claim last studio.shoot(_, scene, _, open_for) returned shot
    and scene.curtains
      == night.sky.curtains + (if draft is some(hem) { [Curtain(hem)] } else { [] })
    and scene.time == night.time
    and scene.lens == wanted
    and open_for == exposure.shutter.open_for()
    and result == shot

  night.advance(elapsed)
  scene = Scene { curtains: curtains_in_view(draft), lens: wanted, time: night.time }
  studio.shoot(edit painter, scene, elapsed, exposure.shutter.open_for())
}

// Shows any new frame, and passes on what the camera made of it.
fn pass_on(shot: Shot, canvas: HTMLCanvasElement, pen: CanvasRenderingContext2D) {
  claim if shot.frame is some(frame) { show(frame: frame.value) called }
  claim if shot.photo is some(photo) { album.add(photo) called }

  @lens = shot.lens
  exposure.follow(shot.span_so_far)
  if shot.photo is some(photo) { album.add(photo) }
  if shot.frame is some(frame) { show(frame.value, canvas, pen) }
}

fn frame_time(milliseconds: F64) -> Size { milliseconds.round().to_int_clamped(0, 1 << 50) }

fn lens_for(canvas: HTMLCanvasElement, sharpness: Sharpness) -> Lens {
  density = window.device_pixel_ratio
  Lens.fitting(
    F64(canvas.client_width) * density,
    F64(canvas.client_height) * density,
    F64(sharpness.pixels),
  )
}

fn curtains_in_view(draft: Hem?) -> List<Curtain> {
  hem = draft else return night.sky.curtains
  night.sky.curtains + [Curtain(hem)]
}

fn show(frame: Frame, canvas: HTMLCanvasElement, pen: CanvasRenderingContext2D) {
  if canvas.width != frame.width { canvas.width = frame.width }
  if canvas.height != frame.height { canvas.height = frame.height }
  pen.put_image_data(ImageData(frame.pixels, frame.width), 0, 0)
}

fn spot_of(event: PointerEvent) -> Spot {
  @lens.spot_at(event.x / event.width, event.y / event.height)
}

// Each place that the pointer has moved to since the last such event, which comes once a frame.
fn path_of(event: PointerEvent) -> List<Spot> {
  moves = gathered_moves(event) else []
  if moves.is_empty() { return [spot_of(event)] }
  moves.map(move => {
    (dx, dy) = (move.client_x - event.client_x, move.client_y - event.client_y)
    spot_of(PointerEvent { ..event, x: event.x + dx, y: event.y + dy })
  })
}

// An old browser doesn't offer these, and nor does any on a page that's served without HTTPS.
fn gathered_moves(event: PointerEvent) -> List<browser.PointerEvent>? {
  whole = try browser.event_of(event.handle)?.as<browser.PointerEvent>()
  if whole.supports("getCoalescedEvents") { whole.get_coalesced_events() } else { none }
}

pub view Stage() {
  <canvas
    class="sky with-{hand.tool.name}"
    role="img"
    aria-label="A night sky with {night.count.with_noun("curtain", "curtains")} of light"
    on.mount={await start(element)}
    on.pointerdown={hand.press(event, spot_of(event))}
    on.pointermove={for spot in path_of(event) { hand.move(event, spot) }}
    on.pointerup={hand.lift(event, spot_of(event))}
    on.pointercancel={hand.lose(event)}
    on.pointerleave={hand.leave(event)}
    // A tap's click would land on the panel, if that has just opened under the finger.
    on.touchend={if hand.tool == :shape { event.prevent_default() }}
  ></canvas>
  <Guides/>
  if exposure.shutter.is_open() { <div class="viewfinder"></div> }
}

// These lie over the canvas and not on it, so that they never show in a photo.
view Guides() {
  <svg
    class="guides"
    viewBox="0 0 {@lens.width} {@lens.height}"
    preserveAspectRatio="none"
    aria-hidden="true"
  >
    if hand.aimed_at is some(hem) {
      <polyline class="aim" points={outline(hem.points.map(point => point.spot()))}/>
    }
    if shaping.chosen is some(design) {
      <polyline class="mark" points={outline(design.hem.points.map(point => point.spot()))}/>
    }
    if hand.flick_trail is some(trail) { <polyline class="trail" points={outline(trail)}/> }
  </svg>
}

fn outline(spots: [Spot]) -> Text {
  pixels = spots.map(spot => @lens.pixel_of(spot.place()))
  pixels.map(pixel => "{pixel.x.to_fixed(1)},{pixel.y.to_fixed(1)}").join(" ")
}
