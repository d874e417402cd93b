// Skies as the first two versions of the page stored them, when a curtain was no more than its hem.
// Version 1 stored a drawing alone, and version 2 added its steps.
import json { Json }
import ./design { Id, designs_for }
import ./drawing { Drawing }
import ./hem { Hem }
import ./history { History, Step }
import ./history_text { PlacedStep }
import ./sky { most_curtains }

pub data DrawingV1 { hems: List<Hem> = [] } where hems.size <= most_curtains
pub DrawingV1 is Json

data StepV2 { front: Size, middle: List<Hem>, back: Size }
StepV2 is Json

data PlacedStepV2 { place: Int, step: StepV2 }
PlacedStepV2 is Json { is_saved = true }

// The text is laid out as history_text's is.
pub fn read_v2(text: Str) -> History? {
  (first, rest) = text.cut('\n')
  hems = (try json.try_decode<DrawingV1>(first)).hems

  // That version's steps only hung curtains and took them down, so each hem is another curtain.
  var taken = Set<Id>(), lines = List<PlacedStep>()
  drawing = Drawing { designs: designs_for(hems, edit taken) }
  for part in (rest else "").lines() {
    PlacedStepV2 { place, step } = json.try_decode<PlacedStepV2>(part) else continue
    middle = designs_for(step.middle, edit taken)
    lines.push(PlacedStep { place, step: Step { front: step.front, middle, back: step.back } })
  }

  history_text.assemble(drawing, lines)
}
