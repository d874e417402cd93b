import ./samples { old_history }

fn heights(history: History) -> List<Int> {
  history.drawing.designs.map(design => Int(design.hem.points[0].y))
}

test "an old sky's steps work, and a curtain keeps its id along them" {
  var history = read_v2(old_history()) else panic("it wasn't read")
  kept = copy history.drawing.designs[0]
  expect heights(history) == [3137]
  expect history.undo() and heights(history) == [7059, 3137] and history.drawing.designs[1] == kept
  expect history.undo() and heights(history) == [7059] and not history.can_undo()
  expect history.redo() and history.redo() and history.redo() and heights(history) == [3137, 3137]
  expect history.drawing.designs[0] == kept and history.drawing.designs[1].id != kept.id
}

test "an old sky opens without the steps that can't be read" {
  history = read_v2(old_history().replace(`"place":-1`, "junk")) else panic("it wasn't read")
  expect heights(history) == [3137] and not history.can_undo() and history.can_redo()
}
