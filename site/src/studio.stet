// The work that's done for every pixel of every frame, which runs as Wasm.
import ./paint/lens { Lens }
import ./paint/picture
import ./rules/camera { Frame }
import ./rules/curtain { Curtain }

export fn next_frame(curtains: List<Curtain>, lens: Lens, time: Int) -> Frame {
  picture.paint(curtains, lens, F64(time) / 1000.0)
}
