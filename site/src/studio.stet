// The work that's done for every pixel of every frame, which runs as Wasm.
import ./paint/lens { Lens }
import ./paint/picture
import ./paint/scenery { Scenery }
import ./rules/camera { Camera, Frame, Photo, Span, is_average }
import ./rules/curtain { Curtain }

// This stays in the Wasm's memory from frame to frame, and the page holds only a handle to it.
pub unique type Studio { scenery: Scenery, camera: Camera, latest: Painting? = none }
  // The frame that's kept is just what painting it afresh would give.
  claim if @latest is some(painting) {
    painting.frame.value == picture.paint(painting.curtains, @scenery, F64(painting.time) / 1000.0)
  }

// A frame, and what it shows. It's frozen so that keeping it takes no copy.
data Painting { curtains: List<Curtain>, time: Int, frame: Frozen<Frame> }

// What to paint. `time` is in milliseconds.
pub data Scene { curtains: List<Curtain>, lens: Lens, time: Int }

// A frame to show, the lens that it was painted with, and any photo that has just been finished.
// There's no frame if the one that's showing is still right.
pub data Shot { frame: Frozen<Frame>?, lens: Lens, span_so_far: Span, photo: Photo? }

export fn open_studio(lens: Lens) -> Studio {
  claim result.showing() is none

  Studio { scenery: Scenery(lens), camera: Camera() }
}

// The frame that was last handed out to be shown.
spec fn Studio.showing(self) -> Frame? {
  if @latest is some(painting) { painting.frame.value } else { none }
}

// Paints a frame unless the last one is still right, and shows the camera whichever is now showing.
export fn shoot(edit studio: Studio, scene: Scene, elapsed: Size, open_for: Int?) -> Shot {
  spec goes_on = old studio.camera.exposure() == open_for
  spec earlier_frames = old studio.camera.frames()

  // What's showing is never stale. It's the frame of all of the scene's curtains, over scenery that
  // doesn't depend on them. So picture.order_never_changes_the_picture applies to it.
  claim studio.showing() == picture.paint(scene.curtains, studio.scenery, F64(scene.time) / 1000.0)
  claim studio.showing()
    == (if result.frame is some(frame) { some(frame.value) } else { old studio.showing() })
  claim identical(studio.scenery, old studio.scenery)
    or identical(studio.scenery, Scenery(scene.lens))
  claim studio.scenery.lens == scene.lens or (goes_on and open_for is not none)

  // The same curtains, at the same moment and size, cost no painting.
  claim (result.frame is none)
    == (old studio.latest is some(painting)
      and painting.curtains == scene.curtains
      and painting.time == scene.time
      and studio.scenery.lens == old studio.scenery.lens)
  claim studio.latest is some(painting)
    and painting.curtains == scene.curtains
    and painting.time == scene.time
  claim picture.paint.calls.size == (if result.frame is none { 0 } else { 1 })

  // While the shutter is open, that very frame goes on the film, however soon after the last.
  claim studio.camera.exposure() == open_for
  claim if open_for is not none {
    studio.showing() is some(frame)
      and studio.camera.frames() == (if goes_on { earlier_frames } else { [] }) + [frame.pixels]
  }

  // An exposure that has ended comes back as the average of its frames.
  claim (result.photo is not none) == (old studio.camera.exposure() is not none and not goes_on)
  claim if result.photo is some(photo) { is_average(photo.picture.pixels, earlier_frames) }

  // An exposure's frames have to line up, so a new lens waits until it's over.
  is_mid_exposure = open_for is not none and studio.camera.exposure() == open_for
  if studio.scenery.lens != scene.lens and not is_mid_exposure {
    studio.scenery = Scenery(scene.lens)
    studio.latest = none
  }

  kept = frame_if_current(studio.latest.take(), scene)
  frame =
    kept else Frozen.of(picture.paint(scene.curtains, studio.scenery, F64(scene.time) / 1000.0))
  studio.latest = Painting { curtains: scene.curtains, time: scene.time, frame }
  photo = studio.camera.see(frame.value, elapsed, open_for)
  Shot {
    frame: if kept is none { frame } else { none },
    lens: studio.scenery.lens,
    span_so_far: studio.camera.span_so_far(),
    photo,
  }
}

fn frame_if_current(take latest: Painting?, scene: Scene) -> Frozen<Frame>? {
  painting = try latest
  if painting.time == scene.time and painting.curtains == scene.curtains {
    painting.frame
  } else {
    none
  }
}

// Hears that the last frame is no longer showing, so the next shot has to bring one.
export fn forget_frame(edit studio: Studio) {
  claim studio.showing() is none and identical(studio.camera, old studio.camera)

  studio.latest = none
}

export fn develop(edit studio: Studio) -> Photo? {
  claim studio.camera.exposure() is none
  claim (result is none) == (old studio.camera.exposure() is none)
  claim if result is some(photo) { is_average(photo.picture.pixels, old studio.camera.frames()) }

  studio.camera.finish()
}
