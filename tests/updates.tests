// A plugin's updates change how it lays out its parameters.

import codec
import undohistory { BadFile, History }
import undohistory/simulated { SimulatedDisk }
import undohistory/storage { Storage }

// A version from before layouts wrote this. Its three bytes are the cutoff, the drive and the gain.
//
//   Step  Parent  Bytes
//   1     none    10,0,50
//   2     1       20,0,50  bookmarked
//   3     2       20,5,50
//   4     2       20,0,60  current, after undoing 6 and 5
//   5     4       30,0,60
//   6     5       40,0,60
fn old_file() -> List<u8> {
  hex = "554e444f4c4f473114df6b5e2b0000004bc4c3d74a4de0db030704020202000100030a0032010103140032"
    + "01010314053201020314003c0101031e003c01010328003c"
  codec.from_hex(hex) else panic("it's hex")
}

with Storage = SimulatedDisk.new(old_file())

const limit = 4096

test "a plugin that gives no number is at layout 0, and saves what it always did" {
  var history = History.open([0; 3], limit)
  expect history.parameters == [20, 0, 60] and History.open([0; 3], limit, 0).current == 4
  history.save()

  // Only the stamp differs, and the check that covers it.
  expect Storage.contents()[..8] == old_file()[..8]
  expect Storage.contents()[24..] == old_file()[24..]
}

test "a file remembers its layout through appends and pruning" {
  layout: u16 = each(1, 128, 65_535)
  var history = History.start_over([0; 3], 200, layout), pruned = 0
  for value in 1..=50 {
    history.set(0, [u8(value)])
    pruned += history.save()
    expect History.open([0; 3], 200, layout).parameters == [u8(value), 0, 0]
    expect History.open([0; 3], 200) fails BadFile.other_layout(found) and found == layout
  }

  expect pruned > 0 and Storage.largest_file <= 200
}

test "a missing file starts at the plugin's layout" with Storage = SimulatedDisk.new() {
  var history = History.open([1, 2], limit, 7)
  history.save()
  expect History.salvage([0; 2], limit, 7).parameters == [1, 2]
  expect History.salvage([0; 2], limit, 6) fails BadFile.other_layout(7)
}

test "the layout is checked before the size" {
  expect History.open([0; 4], limit, 1) fails BadFile.other_layout(0)
  expect History.open([0; 4], limit, 0) fails BadFile.other_size(3)
}

test "the last to save wins, whatever its layout" {
  var older = History.open([0; 3], limit), newer = History.start_over([1, 2, 3], limit, 1)
  older.save()
  newer.save()
  expect History.open([0; 3], limit) fails BadFile.other_layout(1)
  older.save()
  expect History.open([0; 3], limit).parameters == [20, 0, 60]
  newer.set(0, [9])
  newer.save()
  expect History.open([0; 3], limit, 1).parameters == [9, 2, 3]
}
