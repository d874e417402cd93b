import ./rules/samples { level_hem }

// What happens before a frame.
type Event = nothing | open | close | turn_window | hang_curtain

type Gap = Int where 1 <= it <= 40
type Steps = List<(Event, Gap)> where it.size <= 12

fn plain_photo(frames: [Frame], milliseconds: Int) -> Photo? {
  first = try frames.first()
  pixels = List.filled_by(first.pixels.size, i => {
    mean = F64(frames.sum(frame => Int(frame.pixels[i]))) / F64(frames.size)
    u8(mean.round().to_int_clamped())
  })

  Photo { picture: Frame { ..first, pixels }, span: Span { frames: frames.size, milliseconds } }
}

// Checks each photo against a plain list of the frames that were shown with the shutter open.
fn play(steps: [(Event, Gap)]) {
  var scene = Scene { curtains: [], lens: Lens { width: 24, height: 16 }, time: 0 }
  var studio = open_studio(scene.lens), open_for: Int? = none
  var exposed = List<Frame>(), milliseconds = 0
  for i, (event, gap) in steps + [(:close, 16)] {
    var due: Photo? = none
    if event is :open | :close {
      due = plain_photo(exposed, milliseconds)
      (exposed, milliseconds) = ([], 0)
    }

    match event {
      :nothing => {}
      :open => open_for = i
      :close => open_for = none
      :turn_window => scene.lens = Lens { width: scene.lens.height, height: scene.lens.width }
      :hang_curtain => scene.curtains.push(Curtain(level_hem(1000 + 500 * i)))
    }

    scene.time += gap
    shot = shoot(edit studio, scene, gap, open_for)
    expect shot.photo == due
    expect shot.frame.width == (exposed.first()?.width else scene.lens.width)
    expect (shot.lens.width, shot.lens.height) == (shot.frame.width, shot.frame.height)
    if open_for is not none {
      exposed.push(shot.frame)
      milliseconds += gap
    }

    expect shot.span_so_far == Span { frames: exposed.size, milliseconds }
  }
}

test "each photo is the plain average of its frames, whatever happens meanwhile" (steps: Steps) {
  set_time_limit(120s)
  play(steps)
}

test "an exposure keeps its size when the window turns, and the very next one has the new size" {
  play([(:open, 8), (:hang_curtain, 8), (:turn_window, 1), (:open, 16), (:hang_curtain, 17)])
}
