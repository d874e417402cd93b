// The canvas, and the lines that lie over it.
import browser
import ./animation
import ./exposure
import ./hand
import ./night
import ./pointer { path_of, spot_of }
import ./rules/hem { Spot }
import ./shaping

pub view Stage() {
  <canvas
    class="sky with-{hand.tool.name}"
    role="img"
    aria-label="A night sky with {night.count.with_noun("curtain", "curtains")} of light"
    on.mount={await animation.start(element)}
    on.pointerdown={hand.press(event, spot_of(event))}
    on.pointermove={for spot in path_of(event) { hand.move(event, spot) }}
    on.pointerup={hand.lift(event, spot_of(event))}
    on.pointercancel={hand.lose(event)}
    on.pointerleave={hand.leave(event)}
    // A tap's click would land on the panel, if that has just opened under the finger.
    on.touchend={if hand.tool == :shape { event.prevent_default() }}
  ></canvas>
  <Guides/>
  if exposure.shutter.is_open() { <div class="viewfinder"></div> }
}

// These lie over the canvas and not on it, so that they never show in a photo.
view Guides() {
  <svg
    class="guides"
    viewBox="0 0 {animation.lens.width} {animation.lens.height}"
    preserveAspectRatio="none"
    aria-hidden="true"
  >
    if hand.aimed_at is some(hem) {
      <polyline class="aim" points={outline(hem.points.map(point => point.spot()))}/>
    }
    if shaping.chosen is some(design) {
      <polyline class="mark" points={outline(design.hem.points.map(point => point.spot()))}/>
    }
    if hand.flick_trail is some(trail) { <polyline class="trail" points={outline(trail)}/> }
  </svg>
}

fn outline(spots: [Spot]) -> Text {
  pixels = spots.map(spot => animation.lens.pixel_of(spot.place()))
  pixels.map(pixel => "{pixel.x.to_fixed(1)},{pixel.y.to_fixed(1)}").join(" ")
}
