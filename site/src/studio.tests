import ./rules/gust { Flick }
import ./rules/hem { Spot }
import ./rules/samples { level_hem }

// What happens before a frame.
type Event = nothing | open | close | turn_window | hang_curtain | dim | blow | toggle_stillness

type Gap = Int where 1 <= it <= 40
type Steps = List<(Event, Gap)> where it.size <= 12

const tap = Flick { at: Spot { x: 0, y: 3000 }, rightward: 0, upward: 0, strength: 30 }

fn plain_photo(frames: [Frame], milliseconds: Int) -> Photo? {
  first = try frames.first()
  pixels = List.filled_by(first.pixels.size, i => {
    mean = F64(frames.sum(frame => Int(frame.pixels[i]))) / F64(frames.size)
    u8(mean.round().to_int_clamped())
  })

  Photo { picture: Frame { ..first, pixels }, span: Span { frames: frames.size, milliseconds } }
}

// Checks what's showing against a fresh painting, and each photo against a plain list of the frames
// that showed with the shutter open.
fn play(steps: [(Event, Gap)]) {
  var scene = Scene { curtains: [], lens: Lens { width: 24, height: 16 }, time: 0 }
  var studio = open_studio(scene.lens), open_for: Int? = none
  var exposed = List<Frame>(), milliseconds = 0
  var is_still = false, last_scene: Scene? = none, showing: Frame? = none
  for i, (event, gap) in steps + [(:close, 16)] {
    var due: Photo? = none
    if event is :open | :close {
      due = plain_photo(exposed, milliseconds)
      (exposed, milliseconds) = ([], 0)
    }

    match event {
      :nothing => {}
      :open => open_for = i
      :close => open_for = none
      :turn_window => scene.lens = Lens { width: scene.lens.height, height: scene.lens.width }
      :hang_curtain => scene.curtains.push(Curtain(level_hem(1000 + 500 * i)))
      :dim => for edit curtain in scene.curtains { curtain.design.look.brightness = 50 }
      :blow => for edit curtain in scene.curtains { curtain.catch_wind(tap) }
      :toggle_stillness => is_still = not is_still
    }

    if not is_still { scene.time += gap }
    scene.curtains = scene.curtains.map(curtain => curtain.after(gap))
    shot = shoot(edit studio, scene, gap, open_for)
    expect shot.photo == due
    if shot.frame is some(painted) { showing = painted.value }
    frame = showing else panic("nothing has been painted")
    expect frame.width == (exposed.first()?.width else scene.lens.width)
    expect (shot.lens.width, shot.lens.height) == (frame.width, frame.height)
    expect frame == picture.paint(scene.curtains, Scenery(shot.lens), F64(scene.time) / 1000.0)
    shown_scene = Scene { ..scene, lens: shot.lens }
    expect (shot.frame is none) == (last_scene == shown_scene)
    last_scene = shown_scene
    if open_for is not none {
      exposed.push(frame)
      milliseconds += gap
    }

    expect shot.span_so_far == Span { frames: exposed.size, milliseconds }
  }
}

test "each photo is the plain average of its frames, whatever happens meanwhile" (steps: Steps) {
  set_time_limit(120s)
  play(steps)
}

test "an exposure keeps its size when the window turns, and the very next one has the new size" {
  play([(:open, 8), (:hang_curtain, 8), (:turn_window, 1), (:open, 16), (:hang_curtain, 17)])
}

test "a still night's exposure counts the frames that weren't painted, and holds back a new size" {
  play([(:toggle_stillness, 8), (:open, 8), (:nothing, 8), (:turn_window, 8), (:hang_curtain, 8)])
}

test "a still night is painted again for a new setting, a new size and each moment of a gust" {
  still: List<(Event, Gap)> = [(:toggle_stillness, 8), (:hang_curtain, 8), (:nothing, 8)]
  play(still + [(each(Event.dim, :turn_window, :blow), 40), (:nothing, 40), (:nothing, 40)])
}
