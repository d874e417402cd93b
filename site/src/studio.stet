// The work that's done for every pixel of every frame, which runs as Wasm.
import ./paint/lens { Lens }
import ./paint/picture
import ./paint/scenery { Scenery }
import ./rules/camera { Frame }
import ./rules/curtain { Curtain }

// This stays in the Wasm's memory from frame to frame, and the page holds only a handle to it.
pub unique type Studio { scenery: Scenery }

export fn open_studio(lens: Lens) -> Studio { Studio { scenery: Scenery(lens) } }

export fn next_frame(edit studio: Studio, curtains: List<Curtain>, lens: Lens, time: Int) -> Frame {
  if studio.scenery.lens != lens { studio.scenery = Scenery(lens) }
  picture.paint(curtains, studio.scenery, F64(time) / 1000.0)
}
