// How much room bookmarks need.

import undohistory { Conversion, Full, History, StepId }
import undohistory/simulated { SimulatedDisk }
import undohistory/storage { Storage }

with Storage = SimulatedDisk.new()

const defaults = [u8(0); 4096]

// Bookmarks the defaults, a preset that's just short of a snapshot, and 20 variations of it.
fn variations(limit: u32) -> History {
  var history = History.open(defaults, limit)
  history.bookmark(1)
  history.set(0, [7; 4090])
  history.bookmark(2)
  for k in 0..20 {
    history.jump(2)
    history.set(4 * k, [1, 2, 3, 4])
    history.bookmark(history.current)
  }

  history
}

test "one-knob variations of a preset don't take a snapshot each" {
  limit = each(u32(65_536), 20_000)
  var history = variations(limit)
  expect history.save() == 0

  Storage.cut_power()
  reopened = History.open(defaults, limit)
  expect reopened.current == 22 and reopened.steps().size == 22
  expect reopened.bookmarks == reopened.steps()
  preset = List.filled(4090, u8(7)) + [0; 6]
  expect reopened.parameters_at(1) == defaults and reopened.parameters_at(2) == preset
  for k in 0..20 {
    expect reopened.parent(StepId(3 + k)) == 2
    expect reopened.parameters_at(StepId(3 + k))
      == preset[..4 * k] + [1, 2, 3, 4] + preset[4 * k + 4..]
  }
}

fn prefixed(block: [u8]) -> List<u8>? { [9] + block }

test "nor do they after an update" {
  var history = variations(20_000)
  history.save()
  conversion = Conversion { from: 0, size: 4096, convert: prefixed }
  var upgraded = History.open([0; 4097], 20_000, 1, [conversion])
  expect upgraded.save() == 0 and History.open([0; 4097], 20_000, 1).bookmarks.size == 22
}

// A small file would otherwise take a snapshot of memory for each variation as it opened.
test "an upgrade lets them share a snapshot before any save has run out of room" {
  var history = variations(20_000)
  history.save()
  conversion = Conversion { from: 0, size: 4096, convert: prefixed }
  var upgraded = History.open([0; 4097], 1 << 20, 1, [conversion])
  expect upgraded.save() == 0 and Storage.contents().size < 3 * 4097
}

test "they're refused if not even one snapshot fits" {
  var history = variations(4000)
  expect history.save() fails Full { max_file_size: 4000, .. }
  expect Storage.bytes_written == 0
}

test "they're saved after a long session too" {
  var history = variations(20_000)
  for count in 0..5000 { history.set(2000, u16(count).le_bytes()) }
  expect history.save() > 0 and History.open(defaults, 20_000).bookmarks.size == 22
}

test "they share the preset's snapshot though it isn't bookmarked, while there's room for it" {
  var history = variations(20_000)
  history.remove_bookmark(2)
  for count in 0..each(0, 500) { history.set(2000, u16(count).le_bytes()) }
  expect history.save() == 0
}

// The snapshot can go on step 2 or step 3, and on step 3 it takes the place of a large patch.
test "a snapshot isn't moved up if that would make the file larger" {
  var history = History.open(defaults, 8400)
  history.bookmark(1)
  for (size, value) in [(100, u8(1)), (4000, u8(2))] {
    history.set(0, List.filled(size, value))
    history.bookmark(history.current)
  }

  history.set(0, [3; 4096])
  history.undo()
  expect history.save() == 1
}

test "the limit that README.md gives is enough, however much the sounds differ" {
  (size, bookmarks) = (each(0, 1, 127, 128, 20_000), each(0, 1, 130))
  limit = (bookmarks + 3) * (size + 32)
  layout: u16 = each(0, 65_535)
  var history = History.start_over(List.filled(size, u8(0)), limit, layout)
  for preset in 1..=bookmarks {
    history.bookmark(history.current)
    history.set(0, List.filled(size, u8(preset)))
  }

  history.drag(0, List.filled(size, u8(255)))
  history.save()
  expect History.open(history.parameters, limit, layout).parameters == List.filled(size, u8(255))
}
