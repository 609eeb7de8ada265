// How much room bookmarks need, and saves where they only fit if they're stored well.

import undohistory { Conversion, Full, History, StepId }
import undohistory/simulated { SimulatedDisk }
import undohistory/storage { Storage }
import ./helpers { ids }

with Storage = SimulatedDisk.new()

const defaults = [u8(0); 4096]

// Makes and bookmarks `count` children of the current step, which each change one knob.
fn bookmark_variations(edit history: History, count: Size) {
  preset = history.current
  for k in 0..count {
    history.jump(preset)
    history.set(4 * k, [1, 2, 3, 4])
    history.bookmark(history.current)
  }
}

// Bookmarks the defaults, a preset that's just short of a snapshot, and 20 variations of it.
fn twenty_variations(limit: u32) -> History {
  var history = History.open(defaults, limit)
  history.bookmark(1)
  history.set(0, [7; 4090])
  history.bookmark(2)
  bookmark_variations(edit history, 20)
  history
}

test "one-knob variations of a preset don't take a snapshot each" {
  limit = each(u32(65_536), 20_000)
  var history = twenty_variations(limit)
  expect history.save() == 0

  Storage.cut_power()
  reopened = History.open(defaults, limit)
  expect reopened.current == 22 and reopened.steps().size == 22
  expect reopened.bookmarks == reopened.steps()
  preset = List.filled(4090, u8(7)) + [0; 6]
  expect reopened.parameters_at(1) == defaults and reopened.parameters_at(2) == preset
  for k in 0..20 {
    expect reopened.parent(StepId(3 + k)) == 2
    expect reopened.parameters_at(StepId(3 + k))
      == preset[..4 * k] + [1, 2, 3, 4] + preset[4 * k + 4..]
  }
}

fn prefixed(block: [u8]) -> List<u8>? { [9] + block }

test "variations of a preset don't take a snapshot each after an update" {
  var history = twenty_variations(20_000)
  history.save()
  conversion = Conversion { from: 0, size: 4096, convert: prefixed }
  var upgraded = History.open([0; 4097], 20_000, 1, [conversion])
  expect upgraded.save() == 0 and History.open([0; 4097], 20_000, 1).bookmarks.size == 22
}

// A small file would otherwise take a snapshot of memory for each variation as it opened.
test "an upgrade lets variations share a snapshot before any save has run out of room" {
  var history = twenty_variations(20_000)
  history.save()
  conversion = Conversion { from: 0, size: 4096, convert: prefixed }
  var upgraded = History.open([0; 4097], 1 << 20, 1, [conversion])
  expect upgraded.save() == 0 and Storage.contents().size < 3 * 4097
}

test "variations are refused if not even one snapshot fits" {
  var history = twenty_variations(4000)
  expect history.save() fails Full { max_file_size: 4000, .. }
  expect Storage.bytes_written == 0
}

test "variations are still saved after a long session" {
  var history = twenty_variations(20_000)
  for count in 0..5000 { history.set(2000, u16(count).le_bytes()) }
  expect history.save() > 0 and History.open(defaults, 20_000).bookmarks.size == 22
}

test "variations share the snapshot of a preset that has no bookmark, while there's room for it" {
  var history = twenty_variations(20_000)
  history.remove_bookmark(2)
  for count in 0..each(0, 500) { history.set(2000, u16(count).le_bytes()) }
  expect history.save() == 0
}

// The snapshot can go on step 2 or step 3, and on step 3 it takes the place of a large patch.
test "a snapshot isn't moved up if that would make the file larger" {
  var history = History.open(defaults, 8400)
  history.bookmark(1)
  for (size, value) in [(100, u8(1)), (4000, u8(2))] {
    history.set(0, List.filled(size, value))
    history.bookmark(history.current)
  }

  history.set(0, [3; 4096])
  history.undo()
  expect history.save() == 1
}

test "the limit that README.md gives is enough, however much the sounds differ" {
  (size, bookmarks) = (each(0, 1, 127, 128, 20_000), each(0, 1, 130))
  limit = (bookmarks + 3) * (size + 32)
  layout: u16 = each(0, 65_535)
  var history = History.start_over(List.filled(size, u8(0)), limit, layout)
  for preset in 1..=bookmarks {
    history.bookmark(history.current)
    history.set(0, List.filled(size, u8(preset)))
  }

  history.drag(0, List.filled(size, u8(255)))
  history.save()
  expect History.open(history.parameters, limit, layout).parameters == List.filled(size, u8(255))
}

// Makes edits 1 to `count`, and saves after each. Returns how many bytes that wrote.
fn edit_and_save(edit history: History, count: u16) -> Int {
  before = Storage.bytes_written
  for n in 1..=count {
    history.set(100, u16(n).le_bytes())
    history.save()
  }

  Storage.bytes_written - before
}

// Step 2's snapshot is early and step 24's is late, and moving either would cost too much. Steps 1
// to 23 are bookmarked.
fn mixed_snapshots() -> History {
  var history = twenty_variations(16_384)
  history.save()
  history.jump(1)
  history.set(0, [1; 100])
  history.bookmark(23)
  history.set(0, [2; 4000])
  history
}

fn listen_and_save(edit history: History) {
  for call in 0..1000 {
    expect if call % 2 == 0 { history.undo() } else { history.redo() }
    expect history.save() == 0
  }
}

test "undos and redos don't get a history refused, when all of it fits" {
  var history = mixed_snapshots()
  history.bookmark(24)
  history.save()
  listen_and_save(edit history)

  Storage.cut_power()
  reopened = History.open(defaults, 16_384)
  expect reopened.current == 24 and reopened.steps() == ids(1, 24)
}

test "undos and redos don't cost a history its other side, when all of it fits" {
  var history = mixed_snapshots()
  history.jump(22)
  history.save()
  listen_and_save(edit history)
  expect history.switch() and history.current == 24 and history.parameters[..4000] == [2; 4000]
}

test "the free quarter is reckoned from snapshots that stay where they are" {
  var history = mixed_snapshots()
  history.bookmark(24)
  history.save()
  expect edit_and_save(edit history, 1000) < 2_000_000 and history.bookmarks == ids(1, 24)
}

// The variations of step 3 share a snapshot on step 2, which isn't protected.
test "a history that only fits as it stands is still saved" {
  var history = History.open(defaults, 16_384)
  history.bookmark(1)
  history.set(0, [7; 4080])
  history.set(4084, [7; 6])
  history.bookmark(3)
  bookmark_variations(edit history, 20)
  history.save()
  history.jump(1)
  for (size, value) in [(100, u8(1)), (4000, u8(2))] {
    history.set(0, List.filled(size, value))
    history.bookmark(history.current)
  }

  listen_and_save(edit history)
  expect History.open(defaults, 16_384).steps() == ids(1, 25)
}

// Steps 3, 4 and 5 are bookmarked variations of step 2, which isn't bookmarked.
fn three_variations(limit: u16) -> History {
  var history = History.open(defaults, limit)
  history.bookmark(1)
  history.set(0, [7; 2000])
  bookmark_variations(edit history, 3)
  history
}

test "a preset stays without a bookmark, if its variations only fit along with it" {
  var history = three_variations(8192)
  history.save()
  _ = edit_and_save(edit history, 1000)
  if each(false, true) { history = History.open(defaults, 8192) }
  expect history.bookmarks == [1, 3, 4, 5]
  for id in 3..=5 { expect history.parent(StepId(id)) == 2 }
}

test "the saves that keep a fork still leave a quarter free" {
  var history = History.open(defaults, 65_536)
  history.bookmark(1)
  for n in 1..=4000 { history.set(100, u16(n).le_bytes()) }
  history.set(0, [7; 4096])
  bookmark_variations(edit history, 20)
  history.save()
  expect edit_and_save(edit history, 10_000) < 2_000_000 and history.steps().has(4002)
}

test "a save that has room without a fork prunes it like any other step" {
  var history = three_variations(12_000)
  _ = edit_and_save(edit history, 1000)
  expect not history.steps().has(2) and history.parent(3) == 1
}

test "a fork is kept rather than the other side given up" {
  var history = three_variations(8192)
  history.remove_bookmark(4)
  history.jump(4)
  history.jump(5)
  _ = edit_and_save(edit history, 1000)
  expect history.switch() and history.current == 4 and history.parent(4) == 2
}

test "variations that don't fit even with their preset are refused, and nothing is lost" {
  var history = three_variations(6000)
  expect history.save() fails Full { max_file_size: 6000, .. }
  expect Storage.bytes_written == 0 and history.steps() == ids(1, 5)
}

test "a refusal gives the size without the fork, though one more byte would do with it" {
  var refused = three_variations(6168)
  expect refused.save() fails Full { needed: 10_156, max_file_size: 6168 }

  var history = three_variations(6169)
  expect history.save() == 0 and Storage.contents().size == 6169
}

test "a fork is still protected once the other side has been given up" {
  var history = three_variations(8192)
  history.set(0, [9; 4096])
  history.jump(5)
  expect history.other_side == 6
  expect history.save() == 1 and history.steps() == ids(1, 5) and history.other_side is none
  for id in 3..=5 { expect history.parent(StepId(id)) == 2 }
}

test "two presets both stay, if their variations only fit along with them" {
  var history = three_variations(12_000)
  history.jump(1)
  history.set(2048, [8; 2000])
  bookmark_variations(edit history, 3)
  _ = edit_and_save(edit history, 1000)

  Storage.cut_power()
  reopened = History.open(defaults, 12_000)
  expect reopened.bookmarks == [1, 3, 4, 5, 7, 8, 9]
  for id in 3..=5 { expect reopened.parent(StepId(id)) == 2 }
  for id in 7..=9 { expect reopened.parent(StepId(id)) == 6 }
  expect reopened.parent(2) == 1 and reopened.parent(6) == 1
}
