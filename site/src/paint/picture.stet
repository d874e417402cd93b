// One whole frame of the night.
import ../rules/camera { Frame }
import ../rules/curtain { Curtain }
import ../rules/light { Light }
import ./glow { Glow }
import ./lake
import ./pixel { Pixel, bytes_of }
import ./rays { rays_of }
import ./scenery { Scenery }
import ./stars

// The curtains reach the picture only through the sum of their light.
pub fn paint(curtains: [Curtain], scenery: Scenery, seconds: F64) -> Frame {
  sheets = curtains.map(curtain => rays_of(curtain, scenery.lens, seconds))
  compose(Light.of(sheets, scenery.lens.grid()), scenery, seconds)
}

fn compose(light: Light, scenery: Scenery, seconds: F64) -> Frame {
  lens = scenery.lens
  aurora = Glow.of(light, lens)
  halo = aurora.halo()
  skylight = halo.skylight(lens)
  var pixels = List<Pixel>.filled(lens.width * lens.height, 0xff00_0000)
  aurora.paint(halo, lens, edit pixels)
  stars.paint(scenery.stars, lens, seconds, edit pixels)
  scenery.far_shore.paint(skylight, edit pixels)
  lake.paint(lens, seconds, edit pixels)
  scenery.near_shore.paint(skylight, edit pixels)
  Frame { width: lens.width, height: lens.height, pixels: bytes_of(pixels) }
}

pub proof fn order_never_changes_the_picture(
  curtains: [Curtain],
  shuffled: [Curtain],
  scenery: Scenery,
  seconds: F64,
) {
  require is_permutation(curtains, shuffled)
  claim if paint(curtains, scenery, seconds) returns frame {
    if paint(shuffled, scenery, seconds) returns other { frame == other }
  }

  // The same sheets give the same light, and the rest of a frame is made from that alone.
  if curtains.map(curtain => rays_of(curtain, scenery.lens, seconds)) returns sheets {
    if shuffled.map(curtain => rays_of(curtain, scenery.lens, seconds)) returns others {
      proof light.order_never_matters(sheets, others, scenery.lens.grid())
    }
  }
}
