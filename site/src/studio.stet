// The work that's done for every pixel of every frame, which runs as Wasm.
import ./paint/lens { Lens }
import ./paint/picture
import ./paint/scenery { Scenery }
import ./rules/camera { Camera, Frame, Photo, Span, is_average }
import ./rules/curtain { Curtain }

// This stays in the Wasm's memory from frame to frame, and the page holds only a handle to it.
pub unique type Studio { scenery: Scenery, camera: Camera }

// What to paint. `time` is in milliseconds.
pub data Scene { curtains: List<Curtain>, lens: Lens, time: Int }

// A frame to show, the lens that it was painted with, and any photo that has just been finished.
pub data Shot { frame: Frame, lens: Lens, span_so_far: Span, photo: Photo? }

export fn open_studio(lens: Lens) -> Studio { Studio { scenery: Scenery(lens), camera: Camera() } }

// Paints a frame, and shows the camera that same frame.
export fn shoot(edit studio: Studio, scene: Scene, elapsed: Size, open_for: Int?) -> Shot {
  spec goes_on = old studio.camera.exposure() == open_for
  spec earlier_frames = old studio.camera.frames()

  // The frame is painted from all of the scene's curtains, over scenery that doesn't depend on
  // them. So picture.order_never_changes_the_picture applies to it.
  claim result.frame == picture.paint(scene.curtains, studio.scenery, F64(scene.time) / 1000.0)
  claim identical(studio.scenery, old studio.scenery)
    or identical(studio.scenery, Scenery(scene.lens))

  // While the shutter is open, that very frame goes on the film, however soon after the last.
  claim studio.camera.exposure() == open_for
  claim if open_for is not none {
    studio.camera.frames() == (if goes_on { earlier_frames } else { [] }) + [result.frame.pixels]
  }

  // An exposure that has ended comes back as the average of its frames.
  claim (result.photo is not none) == (old studio.camera.exposure() is not none and not goes_on)
  claim if result.photo is some(photo) { is_average(photo.picture.pixels, earlier_frames) }

  // An exposure's frames have to line up, so a new lens waits until it's over.
  is_mid_exposure = open_for is not none and studio.camera.exposure() == open_for
  if studio.scenery.lens != scene.lens and not is_mid_exposure {
    studio.scenery = Scenery(scene.lens)
  }

  frame = picture.paint(scene.curtains, studio.scenery, F64(scene.time) / 1000.0)
  photo = studio.camera.see(frame, elapsed, open_for)
  Shot { frame, lens: studio.scenery.lens, span_so_far: studio.camera.span_so_far(), photo }
}

export fn develop(edit studio: Studio) -> Photo? {
  claim studio.camera.exposure() is none
  claim (result is none) == (old studio.camera.exposure() is none)
  claim if result is some(photo) { is_average(photo.picture.pixels, old studio.camera.frames()) }

  studio.camera.finish()
}
