// Skies as earlier versions of the page stored them, when a curtain was no more than its hem.
import json { Json }
import ./design { Id, designs_for }
import ./hem { Hem }
import ./history { Composition, History, Step, most_curtains }
import ./history_text { PlacedStep }

pub data Drawing { hems: List<Hem> = [] } where hems.size <= most_curtains
pub Drawing is Json

data OldStep { front: Size, middle: List<Hem>, back: Size }
OldStep is Json

data Line { place: Int, step: OldStep }
Line is Json { is_saved = true }

// The text is laid out as history_text's is.
pub fn read(text: Str) -> History? {
  (first, rest) = text.cut('\n')
  hems = (try json.try_decode<Drawing>(first)).hems

  // Those versions' steps only hung curtains and took them down, so each hem is another curtain.
  var taken = Set<Id>(), lines = List<PlacedStep>()
  drawing = Composition { designs: designs_for(hems, edit taken) }
  for part in (rest else "").lines() {
    Line { place, step } = json.try_decode<Line>(part) else continue
    middle = designs_for(step.middle, edit taken)
    lines.push(PlacedStep { place, step: Step { front: step.front, middle, back: step.back } })
  }

  history_text.assemble(drawing, lines)
}
