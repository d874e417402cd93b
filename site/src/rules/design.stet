// All that's kept of a curtain, which is everything but its gusts.
import json { Json }
import ./hem { Across, Hem }
import ./look { Look, Setting }
import ./shift { Shift, has_shape_of, shifted }

// Tells a curtain from the others in its sky, however it's shaped, and in every tab.
pub type Id = Size

pub type Seed = Int where 0 <= it < 1000

// `seed` picks the pattern of the rays.
pub data Design { id: Id, hem: Hem, seed: Seed, look: Look = Look {} }
pub Design is Json

// A curtain as it's first hung. Its id comes from its line, so that tabs agree on the ids in a sky
// that hasn't been stored with any.
pub fn Design.new(hem: Hem) -> Design {
  claim result.hem == hem and result.look == Look { brightness: 100, height: 100, color: :classic }

  var id: Id = 0
  for point in hem.points {
    id = (id * 8191 + point.x * 31 + point.y).floor_mod(999_999_937)
  }

  start = hem.points[0]
  Design { id, hem, seed: (start.x * 7 + start.y * 13).floor_mod(1000) }
}

// Whether these are one curtain, however it has been shaped. Two lines' ids may match by chance,
// and a gust mustn't then be left beyond the end of the shorter.
pub fn Design.is_same_curtain(self, other: Design) -> Bool {
  @id == other.id and @hem.points.size == other.hem.points.size
}

pub fn Design.moved(self, wanted: Shift, edge: Across) -> Design {
  claim result.is_same_curtain(self) and has_shape_of(result.hem, @hem)
  claim result.seed == @seed and result.look == @look

  Design { ..self, hem: shifted(@hem, wanted, edge) }
}

pub fn Design.adjusted(self, setting: Setting) -> Design {
  claim result.is_same_curtain(self) and result.hem == @hem and result.seed == @seed

  Design { ..self, look: @look.changed_by(setting) }
}

// Settles a tie between two curtains by what can be seen of them, the brighter first on one line.
// Only those that are alike in every way get as far as their ids.
pub data Precedence { hem: Hem, dimness: Int, height: Int, color: Int, seed: Int, id: Int }
pub Precedence is Ordered

pub fn Design.precedence(self) -> Precedence {
  Precedence {
    hem: @hem,
    dimness: -@look.brightness,
    height: @look.height,
    color: Int(@look.color),
    seed: @seed,
    id: @id,
  }
}

// New curtains on these lines, each with an id that wasn't yet taken.
pub fn designs_for(hems: [Hem], edit taken: Set<Id>) -> List<Design> {
  var designs = List<Design>()
  for hem in hems {
    var design = Design(hem)
    while taken.has(design.id) { design.id += 1 }
    taken.add(design.id)
    designs.push(design)
  }

  designs
}

test "a line that's drawn again gets an id of its own" (hem: Hem) {
  var taken = Set.of([Design(hem).id])
  designs = designs_for([hem, hem], edit taken) + [Design(hem)]
  expect Set.of(designs.map(design => design.id)).size == 3
  expect designs.all(design => design.hem == hem and design.seed == designs[0].seed)
}
