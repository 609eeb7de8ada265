// Comparing two sounds with an A/B button.

import undohistory { Conversion, DiskFailed, Full, History, NoSuchStep }
import undohistory/simulated { Fault, SimulatedDisk }
import undohistory/storage { Storage }
import ./helpers { ids }

with Storage = SimulatedDisk.new()

// Steps 1, 2 and 3 have 0, 10 and 20.
fn three_steps() -> History {
  var history = History.open([0], 4096)
  history.set(0, [10])
  history.set(0, [20])
  history
}

test "a switch goes back to the step that a jump left" {
  var history = three_steps()
  expect history.other_side is none
  history.jump(2)
  expect history.other_side == 3
  expect history.switch() and history.parameters == [20]
  expect history.current == 3 and history.other_side == 2
  expect history.switch() and history.parameters == [10] and history.current == 2
  expect history.steps() == [1, 2, 3] and history.bookmarks == []
}

test "edits, undo and redo leave the other side, and a switch ends a drag" {
  var history = three_steps()
  history.jump(1)
  history.set(0, [30])
  history.undo()
  history.redo()
  expect history.other_side == 3
  history.drag(0, [40])
  expect history.switch() and history.parameters == [20]
  expect history.other_side == 5 and history.parent(5) == 4
  expect history.switch() and history.parameters == [40]
}

test "a jump that fails or stays leaves the other side, which may be the current step" {
  var history = three_steps()
  history.jump(2)
  history.jump(2)
  expect history.jump(99) fails NoSuchStep { id: 99 }
  expect history.other_side == 3
  expect history.redo() and history.current == 3
  expect history.switch() and history.current == 3 and history.other_side == 3
}

test "a jump to the step that a drag began from leaves the drag's step, if it made one" {
  var history = three_steps()
  history.drag(0, [20])
  history.jump(3)
  expect history.other_side is none
  history.drag(0, [30])
  history.jump(3)
  expect history.other_side == 4 and history.switch() and history.parameters == [30]
}

test "a switch forgets the undos, as a jump does" {
  var history = History.open([0], 4096)
  history.set(0, [10])
  history.undo()
  history.set(0, [20])
  history.jump(2)
  history.undo()
  expect history.switch() and history.switch() and history.current == 1
  expect history.redo() and history.current == 3 and history.parameters == [20]
  expect history.other_side == 3
}

test "a save leaves the other side, but it doesn't reopen, and then a switch does nothing" {
  var history = three_steps()
  history.jump(2)
  history.save()
  expect history.other_side == 3

  var reopened = History.open([0], 4096)
  expect reopened.other_side is none
  reopened.drag(0, [50])
  expect not reopened.switch()
  reopened.drag(0, [60])
  reopened.end_drag()
  expect reopened.steps() == [1, 2, 3, 4] and reopened.parameters_at(4) == [60]
}

fn doubled(block: [u8]) -> List<u8>? { block + block }

test "there's no other side after salvaging, starting over or an upgrade" {
  var history = three_steps()
  history.jump(2)
  history.save()
  conversion = Conversion { from: 0, size: 1, convert: doubled }
  expect History.salvage([0], 4096).other_side is none
  expect History.start_over([0], 4096).other_side is none
  expect History.open([0, 0], 4096, 1, [conversion]).other_side is none
}

test "a new other side gives a save nothing to write" {
  var history = three_steps()
  history.save()
  written = Storage.bytes_written
  history.jump(1)
  history.switch()
  expect history.save() == 0 and Storage.bytes_written == written and history.other_side == 1
}

fn preset(n: Int) -> List<u8> { List.filled(1000, u8(n)) }

// Step 1 is bookmarked, and each later step has the preset with its number.
fn presets_to(last: Int, limit: u16) -> History {
  var history = History.open(preset(0), limit)
  history.bookmark(1)
  for n in 2..=last { history.set(0, preset(n)) }
  history
}

test "the steps that lead to the other side aren't abandoned" {
  var history = presets_to(8, 8192)
  history.jump(1)
  history.set(0, preset(9))
  expect history.save() == 3 and history.steps() == [1, 5, 6, 7, 8, 9] and history.parent(5) == 1
  expect history.switch() and history.parameters == preset(8)
}

test "only the latest other side counts" {
  var history = presets_to(8, 8192)
  history.jump(3)
  history.jump(1)
  history.set(0, preset(9))
  history.save()
  expect history.steps() == [1, 2, 3, 4, 5, 9]
  expect history.switch() and history.parameters == preset(3)
}

// Steps 1, 4 and 5 take a file of 3,044 bytes, and step 4 is the other side.
fn two_sides(limit: u16) -> History {
  var history = presets_to(4, limit)
  history.jump(1)
  history.set(0, preset(5))
  history
}

test "a save gives up the free quarter rather than the other side" {
  var history = two_sides(each(3100, 3044))
  expect history.save() == 2 and history.steps() == [1, 4, 5]
  expect history.switch() and history.parameters == preset(4)
}

test "a save gives up the other side rather than be refused" {
  limit = each(u16(3043), 2040)
  var history = two_sides(limit)
  expect history.save() == 3 and history.steps() == [1, 5] and history.other_side is none
  expect not history.switch() and history.parameters == preset(5)
  expect History.open(preset(0), limit).parameters == preset(5)
}

test "a save gives up the other side to make room for a drag" {
  var history = two_sides(3100)
  history.drag(0, [6; 100])
  expect history.save() == 3 and history.other_side is none
  expect History.open(preset(0), 3100).parameters == history.parameters
}

test "an other side that doesn't fit doesn't take the undo steps with it" {
  var history = two_sides(3000)
  for value in 10..20 { history.set(0, [u8(value)]) }
  history.bookmark(5)
  expect history.save() == 3 and history.other_side is none and history.steps().size == 12
}

test "a refusal doesn't count the other side, and doesn't cost it" {
  var history = two_sides(2039)
  expect history.save() fails Full { needed: 2040, max_file_size: 2039 }
  expect history.switch() and history.parameters == preset(4)
}

test "a disk error doesn't cost the other side, in a save that would have given it up" {
  var history = two_sides(3000)
  Storage.schedule(each(Fault.all), each(0..5))
  expect history.save() fails DiskFailed { .. }
  expect history.switch() and history.parameters == preset(4)
}

test "the limit that README.md gives keeps the other side, however much the sounds differ" {
  (size, bookmarks) = (each(1, 127, 128, 20_000), each(0, 1, 130))
  var history = History.start_over(List.filled(size, u8(0)), (bookmarks + 4) * (size + 32), 65_535)
  for n in 1..=bookmarks + 10 {
    if n <= bookmarks { history.bookmark(history.current) }
    history.set(0, List.filled(size, u8(n)))
  }

  history.jump(1)
  history.set(0, List.filled(size, u8(254)))
  history.drag(0, List.filled(size, u8(255)))
  history.save()
  expect history.switch() and history.parameters == List.filled(size, u8(bookmarks + 10))
}

fn turn_knob(edit history: History, n: Int) { history.set(4 * (n % 200), u32(n + 1).le_bytes()) }

test "a long visit to a bookmark doesn't cost the newest steps of the sound that was left" {
  var history = History.open([0; 800], 65_536)
  history.bookmark(1)
  for n in 0..10_000 { turn_knob(edit history, n) }
  history.save()
  left = copy history.parameters
  history.jump(1)
  for n in 10_000..12_000 {
    turn_knob(edit history, n)
    history.save()
  }

  expect history.steps().last_items(2501) == ids(9501, 12_001)
  expect history.switch() and history.current == 10_001 and history.parameters == left
  expect history.undo() and history.current == 10_000
}
