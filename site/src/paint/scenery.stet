// The parts of the view that are worked out once for each size of picture.
import ./lens { Lens }
import ./stars { Star }

pub data Scenery { lens: Lens, stars: List<Star> }

pub fn Scenery.new(lens: Lens) -> Scenery { Scenery { lens, stars: stars.scatter(lens) } }
