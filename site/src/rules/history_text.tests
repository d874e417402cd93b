import ./samples { drawing_of }

// It has three steps of Undo, and two of Redo.
fn sample() -> History {
  var history = History {}
  for count in 1..=5 { _ = history.change(drawing_of([count, 0, 2 * count])) }
  for _ in 0..2 { _ = history.undo() }
  history
}

test "a history reads back, however many of its steps are kept" {
  history = sample().within(each(0..=3))
  expect read(write(history)) == history
}

test "a lost step takes those beyond it, and no others" {
  (lost, undos, redos) = each((1, 0, 2), (2, 1, 2), (3, 2, 2), (4, 3, 0), (5, 3, 1))
  whole = sample()
  var lines: List<Text> = write(whole).lines().map(line => "{line}")
  lines[lost] = each("", "null", lines[lost].first_bytes(40), lines[lost].replace("front", "frond"))
  expect read(lines.join("\n"))
    == History { ..whole, undos: whole.undos[..undos], redos: whole.redos[..redos] }
}

test "no damage among the steps spoils the drawing" (at: u16, removed: u16, junk: Text) {
  whole = sample()
  (drawing, some(steps)) = write(whole).cut('\n') else panic("the sample has steps")
  start = at % steps.size
  end = min(start + removed, steps.size)
  expect read("{drawing}\n{steps[..start]}{junk}{steps[end..]}")?.drawing == whole.drawing
}
