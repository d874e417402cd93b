// A history as it's stored. The first line is the drawing, and each of the others is a step, so
// that no damage to a step can spoil the drawing.
import json { Json }
import ./drawing { Drawing }
import ./history { History, Step }

// `place` is -1 for Undo's nearest step, -2 for its next and so on, and counts up from 1 for
// Redo's.
pub data PlacedStep { place: Int, step: Step }
PlacedStep is Json { is_saved = true }

pub fn write(history: History) -> Text {
  var lines: List<Text> = [json.encode(history.drawing)]
  for i, step in history.undos { lines.push(json.encode(PlacedStep { place: -1 - i, step })) }
  for i, step in history.redos { lines.push(json.encode(PlacedStep { place: 1 + i, step })) }
  lines.join("\n")
}

pub fn read(text: Str) -> History? {
  (first, rest) = text.cut('\n')
  drawing = try json.try_decode<Drawing>(first)
  assemble(drawing, (rest else "").lines().filter_map(part => json.try_decode<PlacedStep>(part)))
}

// A step starts where the one before it ends, so those beyond a lost one are dropped with it.
pub fn assemble(take drawing: Drawing, take lines: List<PlacedStep>) -> History {
  var history = History { drawing }
  for line in take lines {
    PlacedStep { place, step } = take line
    if place == -1 - history.undos.size {
      history.undos.push(step)
    } else if place == 1 + history.redos.size {
      history.redos.push(step)
    }
  }

  history
}
