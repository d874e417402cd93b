import ./samples { drawing_of }

type Line = Int where 0 <= it <= 2
type Lines = List<Line> where it.size <= most_curtains
type Move = change(Lines) | undo | redo

test "a history agrees with a plain list of drawings" (moves: List<Move>) {
  var history = History {}, drawings: List<Drawing> = [Drawing {}], now = 0
  for move in moves {
    match move {
      :change(lines) => {
        next = drawing_of(lines)
        expect history.change(next) == (next != drawings[now])
        if next != drawings[now] {
          drawings = drawings[max(now - 99, 0)..=now] + [next]
          now = drawings.size - 1
        }
      }
      :undo => {
        expect history.undo() == (now > 0)
        now = max(now - 1, 0)
      }
      :redo => {
        expect history.redo() == (now < drawings.size - 1)
        now = min(now + 1, drawings.size - 1)
      }
    }

    expect history.drawing == drawings[now]
    expect history.can_undo() == (now > 0) and history.can_redo() == (now < drawings.size - 1)
  }
}

test "the latest hundred changes can be undone and redone" {
  var history = History {}
  for line in 1..=105 { _ = history.change(drawing_of([line])) }
  for line in reverse 5..105 {
    expect history.undo() and history.drawing == drawing_of([line])
  }

  expect not history.undo()
  for line in 6..=105 {
    expect history.redo() and history.drawing == drawing_of([line])
  }

  expect not history.redo()
}

test "a step holds only the curtains that it brings back" {
  var history = History { drawing: drawing_of([1, 2, 3]) }
  _ = history.change(drawing_of([1, 2, 3, 4]))
  _ = history.change(drawing_of([1, 3, 4]))
  expect history.undos.map(step => step.middle) == [drawing_of([2]).designs, []]
}

test "a step that doesn't fit the drawing isn't offered" {
  step = each(
    Step { front: 2, middle: [], back: 1 },
    Step { front: 2, middle: drawing_of(List.filled(11, 1)).designs, back: 0 },
  )
  var history = History { drawing: drawing_of([1, 2]), undos: [step], redos: [step] }
  expect not (history.can_undo() or history.can_redo() or history.undo() or history.redo())
}
