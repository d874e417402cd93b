// One whole frame of the night.
import ../rules/camera { Frame }
import ../rules/curtain { Curtain }
import ../rules/light { Light }
import ./glow { Glow }
import ./lens { Lens }
import ./pixel { Pixel, bytes_of }
import ./rays { rays_of }

// The curtains reach the picture only through the sum of their light.
pub fn paint(curtains: [Curtain], lens: Lens, seconds: F64) -> Frame {
  sheets = curtains.map(curtain => rays_of(curtain, lens, seconds))
  compose(Light.of(sheets, lens.grid()), lens)
}

fn compose(light: Light, lens: Lens) -> Frame {
  aurora = Glow.of(light, lens)
  var pixels = List<Pixel>.filled(lens.width * lens.height, 0xff00_0000)
  aurora.paint(aurora.halo(), lens, edit pixels)
  Frame { width: lens.width, height: lens.height, pixels: bytes_of(pixels) }
}

pub proof fn order_never_changes_the_picture(
  curtains: [Curtain],
  shuffled: [Curtain],
  lens: Lens,
  seconds: F64,
) {
  require is_permutation(curtains, shuffled)
  claim if paint(curtains, lens, seconds) returns frame {
    if paint(shuffled, lens, seconds) returns other { frame == other }
  }

  proof permutation_map(curtains, shuffled, curtain => rays_of(curtain, lens, seconds))

  if curtains.map(curtain => rays_of(curtain, lens, seconds)) returns sheets {
    if shuffled.map(curtain => rays_of(curtain, lens, seconds)) returns others {
      proof light.order_never_matters(sheets, others, lens.grid())
    }
  }
}
