// How much room bookmarks need.

import undohistory { Full, History, StepId }
import undohistory/simulated { SimulatedDisk }
import undohistory/storage { Storage }

with Storage = SimulatedDisk.new()

const defaults = [u8(0); 4096]

// Bookmarks the defaults, a preset that's just short of a snapshot, and 20 variations of it.
fn variations(limit: u32) -> History {
  var history = History.open(defaults, limit)
  history.bookmark(1)
  history.set(0, [7; 4090])
  history.bookmark(2)
  for k in 0..20 {
    history.jump(2)
    history.set(4 * k, [1, 2, 3, 4])
    history.bookmark(history.current)
  }

  history
}

test "one-knob variations of a preset don't take a snapshot each" {
  limit = each(u32(65_536), 20_000)
  var history = variations(limit)
  expect history.save() == 0

  Storage.cut_power()
  reopened = History.open(defaults, limit)
  expect reopened.current == 22 and reopened.steps().size == 22
  expect reopened.bookmarks == reopened.steps()
  preset = List.filled(4090, u8(7)) + [0; 6]
  expect reopened.parameters_at(1) == defaults and reopened.parameters_at(2) == preset
  for k in 0..20 {
    expect reopened.parent(StepId(3 + k)) == 2
    expect reopened.parameters_at(StepId(3 + k))
      == preset[..4 * k] + [1, 2, 3, 4] + preset[4 * k + 4..]
  }
}

test "they're refused if not even one snapshot fits" {
  var history = variations(4000)
  expect history.save() fails Full { max_file_size: 4000, .. }
  expect Storage.bytes_written == 0
}
