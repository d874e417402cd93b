// All the curtains that are hanging, and which of them a gust reaches.
import ./curtain { Curtain }
import ./design { Design, Id, Precedence }
import ./gust { Flick, Gust }
import ./hem { Spot }

// More than this would be slow to paint, and would add up to a white sky.
pub const most_curtains = 12

pub data Sky { curtains: List<Curtain> = [] }

pub fn Sky.designs(self) -> List<Design> { @curtains.map(curtain => curtain.design) }

pub fn Sky.is_calm(self) -> Bool { @curtains.all(curtain => curtain.is_calm()) }

// The position of the curtain whose drawn line comes nearest to `target`.
pub fn Sky.nearest(self, target: Spot) -> Size? {
  claim (result is none) == @curtains.is_empty()
  claim if result is some(found) { found < @curtains.size and @is_nearest(found, target) }

  // A tie goes by the curtains' own lines and settings, so that it doesn't matter which was drawn
  // first.
  claim if result is some(found) {
    every other in @curtains {
      rank(@curtains[found].design, target) <= rank(other.design, target)
    }
  }

  if @curtains.is_empty() { return none }
  var found = 0
  for i, curtain in @curtains {
    if rank(curtain.design, target) < rank(@curtains[found].design, target) { found = i }
  }

  found
}

fn rank(design: Design, target: Spot) -> (Int, Precedence) {
  hem = design.hem
  (hem.points[hem.nearest_position(target)].squared_distance(target), design.precedence())
}

pub fn Sky.position_of(self, id: Id) -> Size? {
  @curtains.find_where(curtain => curtain.design.id == id)
}

pub type Way = previous | next

// The curtain beside this one, by their leftmost points and wrapping round. From none, the next is
// the first and the previous is the last.
pub fn Sky.neighbor(self, from: Id?, way: Way) -> Id? {
  var row = @designs().sorted_by(design => (design.hem.leftmost(), design.precedence()))
  if way == :previous { row.reverse() }
  match row.find_where(design => design.id == from) {
    some(place) => row[(place + 1) % row.size].id
    none => row.first()?.id
  }
}

// Whether this curtain has a point that no point of any curtain is nearer than.
spec fn Sky.is_nearest(self, position: Int, target: Spot) -> Bool {
  any closest in @curtains[position].design.hem.points {
    every other in @curtains {
      every point in other.design.hem.points {
        closest.squared_distance(target) <= point.squared_distance(target)
      }
    }
  }
}

// Whether the nearest curtain has one more gust than before, on the same drawn line, and every
// other is exactly as it was.
pub spec fn Sky.is_blown_from(self, before: Sky, flick: Flick) -> Bool {
  @curtains.size == before.curtains.size
    and (@curtains.is_empty() or any hit in 0..@curtains.size {
      before.is_nearest(hit, flick.at)
        and @curtains[hit].design == before.curtains[hit].design
        and @curtains[hit].gusts
          == before.curtains[hit].gusts + [Gust.of(flick, @curtains[hit].design.hem)]
        and every i in 0..@curtains.size { i == hit or identical(@curtains[i], before.curtains[i]) }
    })
}

pub fn Sky.blow(edit self, flick: Flick) {
  claim @is_blown_from(old self, flick)

  hit = @nearest(flick.at) else return
  @curtains[hit].catch_wind(flick)
}

// Sends a gust along this curtain alone, even where another crosses it.
pub fn Sky.blow_along(edit self, position: Size, flick: Flick) {
  require position < @curtains.size
  claim @curtains.size == old @curtains.size
  claim every i, before in old @curtains {
    @curtains[i].design == before.design
      and @curtains[i].gusts
        == before.gusts + (if i == position { [Gust.of(flick, before.design.hem)] } else { [] })
  }

  @curtains[position].catch_wind(flick)
}

// Gives one curtain a new place or new settings. Its gusts carry on.
pub fn Sky.reshape(edit self, design: Design) {
  claim @curtains.size == old @curtains.size
  claim every i, before in old @curtains {
    @curtains[i].gusts == before.gusts
      and (before.design.id == design.id or identical(@curtains[i], before))
  }

  claim if old @position_of(design.id) is some(i) { @curtains[i].design == design }

  position = @position_of(design.id) else return
  @curtains[position].design = design
}

// Each curtain ages by itself, so a gust never spreads from one to another.
pub fn Sky.advance(edit self, elapsed: Size) {
  claim @curtains == (old @curtains).map(curtain => curtain.after(elapsed))

  @curtains = @curtains.map(curtain => curtain.after(elapsed))
}

// Makes these the sky's curtains. One that was hanging already keeps its gusts.
pub fn Sky.hang(edit self, designs: [Design]) {
  claim @designs() == designs
  claim every curtain in @curtains {
    curtain.is_calm() or any earlier in old @curtains {
      earlier.design.is_same_curtain(curtain.design) and earlier.gusts == curtain.gusts
    }
  }

  @curtains = designs.map(design => Curtain { design, gusts: @gusts_on(design) })
}

fn Sky.gusts_on(self, design: Design) -> List<Gust> {
  @curtains.first_where(curtain => curtain.design.is_same_curtain(design))?.gusts else []
}

// The sky after frames that came these many milliseconds apart. It's here for its claim: once they
// add up to seven seconds, every curtain is as it was drawn.
pub fn Sky.after_frames(self, gaps: [Size]) -> Sky {
  claim if gaps.sum() >= 7000 {
    result.curtains == @curtains.map(curtain => Curtain { design: curtain.design })
  }

  var sky = copy self
  for i, gap in gaps {
    invariant sky.curtains.size == @curtains.size
    invariant every j, curtain in sky.curtains {
      curtain.design == @curtains[j].design and curtain.settles_within(7000 - gaps[..i].sum())
    }

    sky.advance(gap)
  }

  sky
}
