fn fresh(parameters: [u8]) -> History { History.start_over(parameters, 1000) }

test "undo and redo walk a line of edits, and stop at its ends" {
  var history = fresh("....")
  history.set(0, "a")
  history.set(2, "bc")
  expect history.parameters == "a.bc" and not history.redo()
  expect history.undo() and history.parameters == "a..."
  expect history.undo() and history.parameters == "...." and not history.undo()
  expect history.redo() and history.redo() and history.parameters == "a.bc"
}

test "editing after an undo keeps the old branch" {
  var history = fresh("....")
  history.set(0, "a")
  history.undo()
  history.set(1, "b")
  expect history.steps() == [1, 2, 3] and history.parent(2) == 1 and history.parent(3) == 1
  expect history.parameters_at(2) == "a..." and history.parameters == ".b.."
  history.jump(2)
  expect history.parameters == "a..." and history.current == 2
}

test "redo retraces an undo, but after a jump it takes the newest branch" {
  var history = fresh("....")
  history.set(0, "a")
  history.undo()
  history.set(1, "b")
  history.jump(2)
  expect history.undo() and history.redo() and history.current == 2
  history.undo()
  history.jump(1)
  expect history.redo() and history.current == 3
}

test "an edit that changes nothing makes no step" {
  var history = fresh("ab")
  history.set(1, each("b", ""))
  expect history.steps() == [1]
}

test "an edit outside the parameters is refused" {
  var history = fresh("ab")
  at = each(-1, 1, 3, Int.max_value(), Int.min_value())
  expect history.set(at, "xy") fails OutOfRange { .. }
  expect history.parameters == "ab" and history.steps() == [1]
}

test "a step that doesn't exist is refused" {
  var history = fresh("ab")
  expect history.jump(2) fails NoSuchStep { id: 2 }
  expect history.bookmark(0) fails NoSuchStep { id: 0 }
  expect history.parameters_at(-1) fails NoSuchStep { .. }
}

test "each bookmark is listed once, in order" {
  var history = fresh("ab")
  history.set(0, "x")
  history.bookmark(2)
  history.bookmark(1)
  history.bookmark(2)
  expect history.bookmarks == [1, 2]
  history.remove_bookmark(1)
  expect history.bookmarks == [2]
}

test "a drag is heard as it moves, and becomes one step" {
  var history = fresh("....")
  for value in 0..1000 {
    history.drag(1, u16(value).le_bytes())
    expect history.parameters.le16(1) == u16(value)
  }

  history.end_drag()
  expect history.steps() == [1, 2] and history.parameters_at(2) == history.parameters
  expect history.undo() and history.parameters == "...."
}

test "two drags of one knob are two steps, and one drag of two knobs is one" {
  var history = fresh("....")
  history.drag(3, "a")
  history.end_drag()
  history.drag(3, "b")
  history.drag(0, "c")
  history.end_drag()
  expect history.steps().map(id => history.parameters_at(id).utf8_lossy())
    == ["....", "...a", "c..b"]
}

test "a drag that ends where it began makes no step, and leaves redo as it was" {
  var history = fresh("....")
  history.set(0, "a")
  history.undo()
  history.drag(1, "b")
  history.drag(1, ".")
  expect history.redo() and history.parameters == "a..." and history.steps() == [1, 2]
}

test "a drag that's interrupted is kept as a step" {
  var history = fresh("....")
  history.drag(0, "a")
  match each(0..4) {
    0 => expect history.undo() and history.parameters == "...."
    1 => expect not history.redo()
    2 => history.jump(1)
    else => history.set(1, "b")
  }

  expect history.parameters_at(2) == "a..."
}

test "a refused call doesn't end a drag" {
  var history = fresh("....")
  history.drag(0, "a")
  expect history.drag(4, "b") fails OutOfRange { at: 4, size: 1 }
  expect history.set(4, "b") fails OutOfRange { at: 4, size: 1 }
  expect history.jump(9) fails NoSuchStep { id: 9 }
  expect history.steps() == [1] and history.parameters == "a..."
}

test "adding a bookmark, or removing one that isn't there, doesn't end a drag" {
  var history = History.start_over([0], 4096)
  history.set(0, [10])
  history.drag(0, [20])
  history.bookmark(history.current)
  history.remove_bookmark(1)
  history.remove_bookmark(99)
  expect history.steps() == [1, 2]

  history.drag(0, [30])
  history.end_drag()
  expect history.steps() == [1, 2, 3] and history.current == 3 and history.parameters == [30]
  expect history.bookmarks == [2] and history.parameters_at(2) == [10]
}

// Lists the steps that are stored whole, for the model in tests/model/.
pub fn snapshots(history: History) -> Set<StepId> {
  Set.of(history.tree.steps.filter(step => step.replay == 0).map(step => step.id))
}
