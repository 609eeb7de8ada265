// Comparing two sounds with an A/B button.

import undohistory { Conversion, History, NoSuchStep }
import undohistory/simulated { SimulatedDisk }
import undohistory/storage { Storage }

with Storage = SimulatedDisk.new()

// Steps 1, 2 and 3 have 0, 10 and 20.
fn three_steps() -> History {
  var history = History.open([0], 4096)
  history.set(0, [10])
  history.set(0, [20])
  history
}

test "a switch goes back to the step that a jump left" {
  var history = three_steps()
  expect history.other_side is none
  history.jump(2)
  expect history.other_side == 3
  expect history.switch() and history.parameters == [20]
  expect history.current == 3 and history.other_side == 2
  expect history.switch() and history.parameters == [10] and history.current == 2
  expect history.steps() == [1, 2, 3] and history.bookmarks == []
}

test "edits, undo and redo leave the other side, and a switch ends a drag" {
  var history = three_steps()
  history.jump(1)
  history.set(0, [30])
  history.undo()
  history.redo()
  expect history.other_side == 3
  history.drag(0, [40])
  expect history.switch() and history.parameters == [20]
  expect history.other_side == 5 and history.parent(5) == 4
  expect history.switch() and history.parameters == [40]
}

test "a jump that fails or stays leaves the other side, which may be the current step" {
  var history = three_steps()
  history.jump(2)
  history.jump(2)
  expect history.jump(99) fails NoSuchStep { id: 99 }
  expect history.other_side == 3
  expect history.redo() and history.current == 3
  expect history.switch() and history.current == 3 and history.other_side == 3
}

test "a jump to the step that a drag began from leaves the drag's step, if it made one" {
  var history = three_steps()
  history.drag(0, [20])
  history.jump(3)
  expect history.other_side is none
  history.drag(0, [30])
  history.jump(3)
  expect history.other_side == 4 and history.switch() and history.parameters == [30]
}

test "a save leaves the other side, but it doesn't reopen, and then a switch does nothing" {
  var history = three_steps()
  history.jump(2)
  history.save()
  expect history.other_side == 3

  var reopened = History.open([0], 4096)
  expect reopened.other_side is none
  reopened.drag(0, [50])
  expect not reopened.switch()
  reopened.drag(0, [60])
  reopened.end_drag()
  expect reopened.steps() == [1, 2, 3, 4] and reopened.parameters_at(4) == [60]
}

fn doubled(block: [u8]) -> List<u8>? { block + block }

test "there's no other side after salvaging, starting over or an upgrade" {
  var history = three_steps()
  history.jump(2)
  history.save()
  conversion = Conversion { from: 0, size: 1, convert: doubled }
  expect History.salvage([0], 4096).other_side is none
  expect History.start_over([0], 4096).other_side is none
  expect History.open([0, 0], 4096, 1, [conversion]).other_side is none
}

test "a new other side gives a save nothing to write" {
  var history = three_steps()
  history.save()
  written = Storage.bytes_written
  history.jump(1)
  history.switch()
  expect history.save() == 0 and Storage.bytes_written == written and history.other_side == 1
}
