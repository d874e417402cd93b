// The parts of the view that are worked out once for each size of picture.
import ./cutout { Cutout }
import ./far_shore
import ./lens { Lens }
import ./near_shore
import ./stars { Star }

pub data Scenery { lens: Lens, stars: List<Star>, far_shore: Cutout, near_shore: Cutout }

pub fn Scenery.new(lens: Lens) -> Scenery {
  Scenery {
    lens,
    stars: stars.scatter(lens),
    far_shore: far_shore.cut_out(lens),
    near_shore: near_shore.cut_out(lens),
  }
}
