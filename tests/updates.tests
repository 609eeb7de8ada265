// A plugin's updates change how it lays out its parameters.

import codec
import undohistory { BadFile, Conversion, DiskFailed, Full, History, Upgrade }
import undohistory/simulated { SimulatedDisk }
import undohistory/storage { Storage }

// A version from before layouts wrote this. Its three bytes are the cutoff, the drive and the gain.
//
//   Step  Parent  Bytes
//   1     none    10,0,50
//   2     1       20,0,50  bookmarked
//   3     2       20,5,50
//   4     2       20,0,60  current, after undoing 6 and 5
//   5     4       30,0,60
//   6     5       40,0,60
fn old_file() -> List<u8> {
  hex = "554e444f4c4f473114df6b5e2b0000004bc4c3d74a4de0db030704020202000100030a0032010103140032"
    + "01010314053201020314003c0101031e003c01010328003c"
  codec.from_hex(hex) else panic("it's hex")
}

with Storage = SimulatedDisk.new(old_file())

const limit = 4096

test "a plugin that gives no number is at layout 0, and saves what it always did" {
  var history = History.open([0; 3], limit)
  expect history.parameters == [20, 0, 60] and History.open([0; 3], limit, 0).current == 4
  history.save()

  // Only the stamp differs, and the check that covers it.
  expect Storage.contents()[..8] == old_file()[..8]
  expect Storage.contents()[24..] == old_file()[24..]
}

test "a file remembers its layout through appends and pruning" {
  layout: u16 = each(1, 128, 65_535)
  var history = History.start_over([0; 3], 200, layout), pruned = 0
  for value in 1..=50 {
    history.set(0, [u8(value)])
    pruned += history.save()
    expect History.open([0; 3], 200, layout).parameters == [u8(value), 0, 0]
    expect History.open([0; 3], 200) fails BadFile.other_layout(found) and found == layout
  }

  expect pruned > 0 and Storage.largest_file <= 200
}

test "a missing file starts at the plugin's layout" with Storage = SimulatedDisk.new() {
  var history = History.open([1, 2], limit, 7)
  history.save()
  expect History.salvage([0; 2], limit, 7).parameters == [1, 2]
  expect History.salvage([0; 2], limit, 6) fails BadFile.other_layout(7)
}

test "the layout is checked before the size" {
  expect History.open([0; 4], limit, 1) fails BadFile.other_layout(0)
  expect History.open([0; 4], limit, 0) fails BadFile.other_size(3)
}

test "the last to save wins, whatever its layout" {
  var older = History.open([0; 3], limit), newer = History.start_over([1, 2, 3], limit, 1)
  older.save()
  newer.save()
  expect History.open([0; 3], limit) fails BadFile.other_layout(1)
  older.save()
  expect History.open([0; 3], limit).parameters == [20, 0, 60]
  newer.set(0, [9])
  newer.save()
  expect History.open([0; 3], limit, 1).parameters == [9, 2, 3]
}

// Layout 1 has the gain, the cutoff, the drive and a new mix.
fn add_mix(block: [u8]) -> List<u8>? { [block[2], block[0], block[1], 100] }

// Layout 2 has the gain, the cutoff and the mix.
fn drop_drive(block: [u8]) -> List<u8>? { [block[0], block[1], block[3]] }

fn never_runs(_block: [u8]) -> List<u8>? { panic("a conversion ran") }

fn from_0(take convert: fn([u8]) -> List<u8>?) -> Conversion {
  Conversion { from: 0, size: 3, convert }
}

fn from_1(take convert: fn([u8]) -> List<u8>?) -> Conversion {
  Conversion { from: 1, size: 4, convert }
}

fn open_at_1(take convert: fn([u8]) -> List<u8>?) -> History {
  History.open([0; 4], limit, 1, [from_0(convert)])
}

fn open_at_2() -> History {
  History.open([0; 3], limit, 2, [from_0(add_mix), from_1(drop_drive)])
}

// Lists each step's parent, with 0 for none.
fn parents(history: History) -> List<Int> {
  history.steps().map(id => Int(history.parent(id) else 0))
}

fn expect_all_at_layout_1(edit history: History) {
  expect history.parameters == [60, 20, 0, 100] and history.current == 4
  expect history.steps() == [1, 2, 3, 4, 5, 6] and parents(history) == [0, 1, 2, 2, 4, 5]
  expect history.bookmarks == [2] and history.parameters_at(2) == [50, 20, 0, 100]
  expect history.parameters_at(1) == [50, 10, 0, 100]
  expect history.parameters_at(3) == [50, 20, 5, 100]
  expect history.redo() and history.parameters == [60, 30, 0, 100]
  expect history.redo() and history.parameters == [60, 40, 0, 100]
}

fn is_untouched() -> Bool {
  Storage.contents() == old_file() and Storage.bytes_written == 0
}

test "an older file is upgraded as it opens, and isn't written to" {
  defaults = [each(u8(0), 77); 4]
  var history = if each(false, true) {
    History.salvage(defaults, limit, 1, [from_0(add_mix)])
  } else {
    History.open(defaults, limit, 1, [from_0(add_mix)])
  }

  expect history.upgrade == Upgrade { from: 0, left_out: 0 }
  expect_all_at_layout_1(edit history)
  expect is_untouched()
}

test "an upgrade's save replaces the file even with no edit, and the file isn't upgraded again" {
  var history = open_at_1(add_mix)
  expect history.save() == 0 and history.upgrade is not none
  Storage.cut_power()
  var reopened = open_at_1(never_runs)
  expect reopened.upgrade is none
  expect_all_at_layout_1(edit reopened)
}

test "a crash at any call of an upgrade's save loses nothing, and converts nothing twice" {
  (calls_before, cuts_power) = (each(0..5), each(false, true))
  for seed in 0..40 {
    with Storage = SimulatedDisk.new(old_file(), u64(seed)) {
      var history = open_at_1(add_mix)
      Storage.schedule(:crash, calls_before)
      expect history.save() fails DiskFailed { .. }
      if cuts_power { Storage.cut_power() } else { Storage.restart() }
      var reopened = open_at_1(add_mix)
      expect (reopened.upgrade is not none) == (Storage.contents() == old_file())
      expect_all_at_layout_1(edit reopened)
    }
  }
}

test "each conversion runs in turn, and a step stays though it's now the same as its parent" {
  var history = open_at_2()
  expect history.parameters == [60, 20, 100] and history.steps() == [1, 2, 3, 4, 5, 6]
  expect history.parameters_at(2) == [50, 20, 100] and history.parameters_at(3) == [50, 20, 100]
  history.save()
  expect open_at_2().steps() == [1, 2, 3, 4, 5, 6]
  expect History.open([0; 3], limit) fails BadFile.other_layout(2)
  expect History.salvage([0; 3], limit) fails BadFile.other_layout(2)
  expect open_at_1(never_runs) fails BadFile.other_layout(2)
  expect History.salvage([0; 4], limit, 1, [from_0(never_runs)]) fails BadFile.other_layout(2)
}

test "a file is refused if any conversion is missing, whatever its size" {
  only = Conversion { from: each(0, 1), size: each(3, 4), convert: never_runs }
  expect History.open([0; 3], limit, 2, [only]) fails BadFile.other_layout(0)
  expect is_untouched()
}

test "only the first conversion from each layout since the file's is used, in any order" {
  var history = open_at_1(add_mix)
  history.save()
  own = Conversion { from: 2, size: 9, convert: never_runs }
  conversions = [own, from_1(drop_drive), from_0(never_runs), from_1(never_runs)]
  upgraded = History.open([0; 3], limit, 2, conversions)
  expect upgraded.parameters == [60, 20, 100] and upgraded.upgrade?.from == 1
}

test "a drag that was saved partway is a step, even if it converts to no change" {
  var older = History.open([0; 3], limit)
  older.drag(1, [7])
  older.save()
  history = open_at_2()
  expect history.current == 7 and history.parent(7) == 4
  expect history.parameters == [60, 20, 100] and history.parameters_at(4) == [60, 20, 100]
}

test "salvage upgrades the last save before the damage" {
  var older = History.open([0; 3], limit)
  for cutoff in [u8(1), 2, 3] {
    older.set(0, [cutoff])
    older.save()
  }

  var file = copy Storage.contents()
  file[file.size - 30] ^= 1
  with Storage = SimulatedDisk.new(file) {
    expect open_at_1(never_runs) fails BadFile.damaged
    expect History.salvage([0; 4], limit, 1, [from_0(add_mix)]).parameters == [60, 1, 0, 100]
  }
}

fn declining(block: [u8], cutoff: u8) -> List<u8>? {
  if block[0] == cutoff { none } else { add_mix(block) }
}

test "a declined step is left out, and undo and redo pass over it" {
  var history = open_at_1(declining(_, 30))
  expect history.upgrade == Upgrade { from: 0, left_out: 1 } and history.steps() == [1, 2, 3, 4, 6]
  expect history.redo() and history.current == 6 and history.parent(6) == 4
  expect history.parameters == [60, 40, 0, 100] and history.undo() and history.current == 4
}

test "an upgrade can leave out the first step" {
  history = open_at_1(declining(_, 10))
  expect history.steps() == [2, 3, 4, 5, 6] and parents(history) == [0, 2, 2, 4, 5]
}

test "a declined step's id isn't used again" {
  var history = open_at_1(declining(_, 40))
  if each(false, true) {
    history.save()
    history = open_at_1(never_runs)
  }

  history.set(0, [1])
  expect history.steps() == [1, 2, 3, 4, 5, 7]
}

test "opening fails if a declined step is bookmarked or current, and gives the oldest" {
  expect open_at_1(declining(_, 20)) fails BadFile.declined(2)
  expect is_untouched()

  var older = History.open([0; 3], limit)
  older.remove_bookmark(2)
  older.save()
  expect open_at_1(declining(_, 20)) fails BadFile.declined(4)

  older.drag(0, [21])
  older.save()
  expect open_at_1(declining(_, 21)) fails BadFile.declined(7)
}

// Declines one cutoff, and returns too little for another.
fn faulty(block: [u8], declined: u8, cut_short: u8) -> List<u8>? {
  if block[0] == cut_short { [] } else { declining(block, declined) }
}

test "the oldest step that fails the opening decides the error" {
  expect open_at_1(faulty(_, 20, 30)) fails BadFile.declined(2)
  expect open_at_1(faulty(_, 20, 10)) fails BadFile.wrong_size(1)
  expect open_at_1(faulty(_, 10, 40)) fails BadFile.wrong_size(6)
}

// Gives each of this many bytes the sum of the old ones.
fn spread(block: [u8], size: Size) -> List<u8>? { List.filled(size, u8(block.sum())) }

test "a block of the wrong size fails the opening, and never reaches a conversion" {
  expect open_at_1(spread(_, 5)) fails BadFile.wrong_size(1)
  conversions = [from_0(spread(_, 3)), from_1(never_runs)]
  expect History.open([0; 3], limit, 2, conversions) fails BadFile.wrong_size(1)
  other = Conversion { from: 0, size: 5, convert: never_runs }
  expect History.open([0; 4], limit, 1, [other]) fails BadFile.other_size(3)
  expect is_untouched()
}

test "a history that outgrows its limit opens whole, and is pruned by the next save" {
  var history = History.open([0; 1000], limit, 1, [from_0(spread(_, 1000))])
  expect history.steps().size == 6 and history.parameters == [80; 1000]
  expect history.save() == 3 and history.steps() == [2, 4, 6]
  expect History.open([0; 1000], limit, 1).steps() == [2, 4, 6]
}

test "if an upgrade's protected steps don't fit, its save is refused, and the older file stays" {
  var history = History.open([0; 1000], 2000, 1, [from_0(spread(_, 1000))])
  expect history.save() fails Full { .. }
  expect history.steps().size == 6 and is_untouched()
}
