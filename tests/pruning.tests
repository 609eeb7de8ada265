// Which steps a save gives up when the file is full, and when.

import undohistory { DiskFailed, Full, History, NoSuchStep }
import undohistory/simulated { Fault, SimulatedDisk }
import undohistory/storage { Storage }
import ./helpers { ids }

with Storage = SimulatedDisk.new()

const size = 100

fn open(max_file_size: u16 = 1000) -> History { History.open([0; size], max_file_size) }

// Makes `count` steps, each of about seven bytes.
fn tweak(edit history: History, count: Size) {
  for _ in 0..count { history.set(0, [history.parameters[0] +% 1]) }
}

// Makes a step that changes every byte, and so takes up a snapshot.
fn load_preset(edit history: History, preset: u8) { history.set(0, [preset; size]) }

test "abandoned branches go first, from the oldest, and only as many as have to" {
  var history = open()
  for preset in 1..=9 {
    history.jump(1)
    load_preset(edit history, u8(preset))
    expect history.save() == if preset == 8 { 2 } else { 0 }
  }

  expect history.steps() == ids(1, 1) + ids(4, 10) and open().steps() == history.steps()
  expect history.jump(2) fails NoSuchStep { id: 2 }
}

test "a branch is as young as its newest step, and is pruned from its tip" {
  var history = open(830)
  load_preset(edit history, 2)
  history.undo()
  for preset in 3..=5 { load_preset(edit history, u8(preset)) }
  history.jump(2)
  load_preset(edit history, 6)
  history.jump(1)
  load_preset(edit history, 7)
  load_preset(edit history, 8)
  history.jump(7)
  history.redo()  // The other side is now the current step, so it doesn't save any branch.
  expect history.save() == 2 and history.steps() == [1, 2, 3, 6, 7, 8]
}

test "steps that redo can reach, or that lead to a bookmark, aren't abandoned" {
  var history = open()
  for preset in 2..=5 { load_preset(edit history, u8(preset)) }
  history.bookmark(3)
  history.jump(1)
  for preset in 6..=8 { load_preset(edit history, u8(preset)) }
  history.jump(1)
  for preset in 9..=10 { load_preset(edit history, u8(preset)) }
  history.jump(1)
  history.jump(6)  // The other side is now step 1, so it doesn't save any branch.
  history.redo()
  history.undo()
  history.undo()
  expect history.save() == 3 and history.steps() == [1, 2, 3, 6, 7, 8, 9]
  expect history.redo() and history.redo() and history.redo() and history.current == 8
}

test "with nothing abandoned the oldest steps go, and undo skips back to a bookmark" {
  var history = open()
  tweak(edit history, 3)
  history.bookmark(3)
  tweak(edit history, 196)
  history.save()

  var reopened = open()
  oldest = reopened.steps()[1]
  expect reopened.steps() == ids(3, 3) + ids(Int(oldest), 200) and oldest < 150
  reopened.jump(oldest)
  expect reopened.undo() and reopened.current == 3 and reopened.parameters[0] == 2
  expect not reopened.undo()
}

test "pruning leaves room, so that most saves only append" {
  var history = open(), copies = 0
  for _ in 0..500 {
    tweak(edit history, 1)
    before = Storage.contents().size
    history.save()
    if Storage.contents().size <= before {
      copies += 1
      expect Storage.contents().size <= 1000 - (1000 - 136) / 4  // The current step needs 136.
    }
  }

  // That's room for a snapshot and four saves of 25 bytes.
  expect copies <= 100 and Storage.largest_file <= 1000 and history.steps().size >= 50
}

test "pruning stops as soon as the quarter is free, though the next step has to grow" {
  var history = open(350)
  tweak(edit history, 2)
  load_preset(edit history, 3)
  load_preset(edit history, 4)
  expect history.save() == 3 and history.steps() == [4, 5]
  expect history.undo() and history.parameters == [3; size]
}

test "a save is refused if bookmarks fill the file, and nothing is lost" {
  var history = open(500)
  for preset in 1..=4 {
    load_preset(edit history, u8(preset))
    history.bookmark(history.current)
    history.save()
  }

  load_preset(edit history, 5)
  tweak(edit history, 1)
  file = copy Storage.contents()
  steps = history.steps()
  expect history.save() fails Full { needed: 549, max_file_size: 500 }
  expect Storage.contents() == file and history.steps() == steps

  history.remove_bookmark(2)
  history.save()
  expect open(500).steps() == [3, 4, 5, 6, 7] and open(500).parameters == history.parameters
}

test "a file may be filled to its last byte" {
  var tiny = open(0)
  expect tiny.save() fails Full { needed: 133, max_file_size: 0 }
  var short = open(132)
  expect short.save() fails Full { needed: 133, max_file_size: 132 }

  var history = open(133)
  tweak(edit history, 5)
  expect history.save() == 5 and Storage.contents().size == 133 and open().steps() == [6]
}

test "a save isn't refused if the bookmarks fit when they keep their common ancestor" {
  var history = open(330)
  for knob in 0..20 {
    history.jump(1)
    history.set(knob * 5, [1])
    history.bookmark(history.current)
  }

  history.jump(1)
  load_preset(edit history, 9)
  history.jump(21)
  history.save()
  expect open().steps() == ids(1, 21)
}

test "many bookmarks that differ by a knob are only refused once they fill the file" {
  limit = each(u16(266), 267)
  var history = open(limit)
  load_preset(edit history, 9)
  for knob in 0..20 {
    for value in 1..=3 { history.set(knob * 5, [u8(value)]) }
    history.bookmark(history.current)
  }

  // That's 30 bytes of header, 20 of bookmarks, one snapshot of 103, and 19 patches of 6.
  if limit == 266 {
    expect history.save() fails Full { needed: 267, max_file_size: 266 }
  } else {
    expect history.save() == 42 and open().steps() == history.bookmarks
  }
}

test "a pruned step's id is never given to another" {
  var history = open(200)
  load_preset(edit history, 1)
  history.undo()
  history.save()

  var reopened = open(200)
  tweak(edit reopened, 1)
  expect reopened.steps() == [1, 3]
}

test "nothing is pruned until the file is full, even by the first save after opening" {
  var history = open(442)
  for preset in 1..=3 { load_preset(edit history, u8(preset)) }
  expect history.save() == 0 and Storage.contents().size == 442

  var reopened = open(442)
  expect reopened.save() == 0 and reopened.steps() == ids(1, 4)

  var smaller = open(441)
  expect smaller.save() == 1 and smaller.steps() == ids(2, 4)
}

test "a file opens under a lower limit, and the next save shrinks it" {
  var large = open()
  tweak(edit large, 80)
  large.save()

  var small = open(300)
  expect small.steps() == large.steps() and small.save() > 0 and Storage.contents().size <= 300
}

test "a fault while copying prunes nothing, and leaves one file or the other" {
  var history = open()
  history.save()
  tweak(edit history, 200)
  Storage.schedule(each(Fault.all), each(0..6))
  expect history.save() fails DiskFailed { .. }
  expect history.steps() == ids(1, 201)
  Storage.cut_power()
  expect open().parameters[0] == if open().current == 1 { 0 } else { 200 }
}
