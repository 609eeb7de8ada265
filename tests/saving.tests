// Saving and reopening, disks that fail, and the bytes of a file.

import undohistory { BadFile, DiskFailed, Full, History, NoSuchStep, OutOfIds, OutOfRange }
import undohistory/simulated { SimulatedDisk }
import undohistory/storage { Storage }
import ./helpers { version1 }

with Storage = SimulatedDisk.new()

fn open() -> History { History.open("........", 1000) }

test "a history reopens at its last save, with its branches, bookmarks and redo" {
  var history = open()
  history.set(0, "a")
  history.bookmark(2)
  history.save()
  history.undo()
  history.set(1, "b")
  history.jump(2)
  history.undo()
  history.save()
  history.set(2, "lost")

  Storage.cut_power()
  var reopened = open()
  expect reopened.current == 1 and reopened.steps() == [1, 2, 3] and reopened.bookmarks == [2]
  expect reopened.parameters_at(3) == ".b......"
  expect reopened.redo() and reopened.parameters == "a......."
}

test "a save in the middle of a drag keeps the sound, and doesn't split the step" {
  var history = open()
  for value in "abc".bytes {
    history.drag(0, [value])
    history.save()
  }

  Storage.cut_power()
  var reopened = open()
  expect reopened.parameters == "c......." and reopened.steps() == [1, 2]
  expect reopened.undo() and reopened.parameters == "........"

  history.drag(0, "d")
  history.end_drag()
  history.save()
  Storage.cut_power()
  expect open().steps() == [1, 2] and open().parameters == "d......."
}

test "a save writes only what's new, and nothing if nothing is" {
  var history = open()
  expect Storage.bytes_written == 0
  history.save()
  first = Storage.bytes_written
  history.save()
  expect Storage.bytes_written == first
  history.set(0, "a")
  history.save()
  expect Storage.bytes_written == first + 23
}

test "a save that fails can be tried again" {
  var history = open()
  is_append = each(false, true)
  if is_append { history.save() }
  history.set(0, "a")
  Storage.schedule(:error, each(0..if is_append { 4 } else { 5 }))
  expect history.save() fails DiskFailed { reason: "a simulated fault" }
  history.save()
  Storage.cut_power()
  expect open().parameters == "a......."
}

test "a save that failed isn't left in the file by a later one with nothing new" {
  var history = open()
  history.save()
  history.bookmark(1)
  Storage.schedule(:error, 2)
  expect history.save() fails DiskFailed { .. }
  history.remove_bookmark(1)
  history.save()
  expect open().bookmarks.is_empty()
}

test "a file that can't be read isn't taken for a missing one" {
  Storage.schedule(:error, 0)
  expect open() fails DiskFailed { .. }
}

test "a read that fails gives the provider's reason, or says that there was no answer" {
  Storage.read.answer_next(:failed("it's unplugged"))
  expect open() fails DiskFailed { reason: "it's unplugged" }
  Storage.read.answer_next(each(:timed_out, :canceled, :malformed))
  expect open() fails DiskFailed { reason: "it gave no answer" }
}

test "a file for another size of parameters is refused, until the plugin starts over" {
  var small = History.open("ab", 1000)
  small.save()
  expect open() fails BadFile.other_size(2)
  var history = History.start_over("ab......", 1000)
  history.save()
  expect open().parameters == "ab......"
}

test "a file with a layout, a bookmark and a drag has just these bytes" {
  var history = History.open([0; 8], 4096, layout: 300)
  history.set(2, [5])
  history.bookmark(history.current)
  history.drag(7, [9])
  history.save()
  expect Storage.contents().size == 54
  expect Storage.contents()[24..40] == [8, 3, 2, 0, 2, 2, 3, 7, 1, 9, 0, 172, 2, 1, 0, 8]
  expect Storage.contents()[40..48] == [0; 8] and Storage.contents()[48..] == [1, 1, 3, 2, 1, 5]

  reopened = History.open([0; 8], 4096, layout: 300)
  expect reopened.current == 3 and reopened.parent(3) == 2 and reopened.bookmarks == [2]
  expect reopened.parameters == [0, 0, 5, 0, 0, 0, 0, 9]
}

test "the first version's file still opens" with Storage = SimulatedDisk.new(version1) {
  history = open()
  expect history.steps().map(id => history.parameters_at(id).utf8_lossy())
    == ["........", "a.......", "a..bc..."]
  expect history.current == 3 and history.bookmarks == [2]
}

test "a call that gets no answer fails the save, and the next one mends the file" {
  var history = open()
  call = each(0..5)
  if call <= 1 { history.save() }
  history.set(0, "a")
  match call {
    0 => Storage.append.answer_next(:canceled)
    1 => Storage.inspect.answer_next(:timed_out)
    2 => Storage.write_copy.answer_next(:timed_out)
    3 => Storage.install_copy.answer_next(:malformed)
    else => Storage.sync.answer_next(:canceled)
  }

  expect history.save() fails DiskFailed { reason: "it gave no answer" }
  history.save()
  Storage.cut_power()
  expect open().parameters == "a......."
}

test "a plugin may have no parameters" {
  var history = History.open([], 100)
  history.set(0, [])
  history.save()
  expect History.open([], 100).steps() == [1]
}

test "each failure says what went wrong" {
  expect "{Full { needed: 133, max_file_size: 100 }}"
    == "the current and bookmarked steps need 133 bytes, but max_file_size is 100"
  expect "{OutOfIds {}}" == "the undo history has run out of step ids"
  expect "{BadFile.other_size(2)}" == "the undo history is for 2 bytes of parameters"
  expect "{BadFile.other_layout(2)}" == "the undo history is for layout 2 of the parameters"
  expect "{BadFile.declined(2)}" == "step 2 is current or bookmarked, but a conversion declined it"
  expect "{BadFile.wrong_size(1)}" == "step 1 came out of a conversion the wrong size"
  expect "{DiskFailed { reason: "it's full" }}" == "the disk failed: it's full"
  expect "{NoSuchStep { id: 7 }}" == "there's no step 7"
  expect "{OutOfRange { at: 6, size: 4 }}" == "4 bytes at 6 aren't all inside the parameters"
}
