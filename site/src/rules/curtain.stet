// One curtain: the line that was drawn, and the gusts that are passing along it.
//
// The wind never changes the hem. Its shape at any moment is worked out afresh from the hem and the
// gusts, so nothing can drift, and it's back on its line when the last gust has gone.
import vectors { Vec2 }
import ./design { Design }
import ./gust { Flick, Gust, Sway, lifetime }
import ./hem { Hem }

// However many gusts pile up, they move no point further than this.
const widest_sway = 3000.0

pub data Curtain { design: Design, gusts: List<Gust> = [] }

pub fn Curtain.new(hem: Hem) -> Curtain { Curtain { design: Design(hem) } }

// A point of the hem, where it hangs at this moment.
pub data Bead { place: Vec2<F64>, excitement: F64 }

pub fn Curtain.is_calm(self) -> Bool { @gusts.is_empty() }

pub fn Curtain.catch_wind(edit self, flick: Flick) {
  claim @design == old @design
  claim @gusts == old @gusts + [Gust.of(flick, @design.hem)]

  @gusts.push(Gust.of(flick, @design.hem))
}

// Whether every gust will have died away within this many milliseconds.
pub spec fn Curtain.settles_within(self, time: Int) -> Bool {
  every gust in @gusts { gust.age + time >= lifetime }
}

pub fn Curtain.after(self, elapsed: Size) -> Curtain {
  claim result.design == @design
  claim result.is_calm() == @settles_within(elapsed)

  // So the time can pass in steps of any size, and the curtain is calm once they add up.
  claim every time: Int {
    if @settles_within(time) { result.settles_within(time - elapsed) }
  }

  // Nor does it settle any sooner, so a gust takes as long on a fast screen as on a slow one.
  claim every time: Size {
    if result.settles_within(time) { @settles_within(time + elapsed) }
  }

  var gusts = List<Gust>()
  for gust in @gusts {
    if gust.age + elapsed < lifetime { gusts.push(Gust { ..gust, age: gust.age + elapsed }) }
  }

  Curtain { design: @design, gusts }
}

pub fn Curtain.beads(self) -> List<Bead> {
  // A calm curtain hangs exactly on its drawn line, with none of a gust's glow.
  claim if @gusts.is_empty() {
    every bead in result { bead.excitement == 0.0 }
  }

  claim if @gusts.is_empty() {
    result.size == @design.hem.points.size and every i in 0..result.size {
      result[i].place.x == F64(@design.hem.points[i].x)
        and result[i].place.y == F64(@design.hem.points[i].y)
    }
  }

  if @is_calm() {
    return @design.hem.points.map(point => Bead { place: point.place(), excitement: 0.0 })
  }

  var sways = List.filled(@design.hem.points.size, Sway {})
  for gust in @gusts { gust.stir(@design.hem, edit sways) }
  List.filled_by(sways.size, i => swayed(@design.hem.points[i].place(), sways[i]))
}

fn swayed(rest: Vec2<F64>, sway: Sway) -> Bead {
  give = widest_sway / widest_sway.hypot(sway.shift.length())
  Bead { place: rest + sway.shift * give, excitement: min(sway.excitement, 1.0) }
}
