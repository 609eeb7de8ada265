// Saving one history to several disks, and several histories to one.

import undohistory { History }
import undohistory/simulated { SimulatedDisk }
import undohistory/storage { Storage }

const defaults = [u8(0); 4]
const limit = 4096

fn fresh() -> History { History.start_over(defaults, limit) }

fn save(edit history: History, edit disk: SimulatedDisk) {
  with Storage = edit disk { history.save() }
}

// Describes the sound and the steps that a disk has, which a power cut mustn't change.
fn reopened(edit disk: SimulatedDisk) -> Text {
  before = with Storage = edit disk { History.open(defaults, limit) }
  disk.cut_power()
  after = with Storage = edit disk { History.open(defaults, limit) }
  expect after.parameters == before.parameters and after.steps() == before.steps()
  "{after.parameters.map(byte => Int(byte))} with {after.steps()}"
}

test "a history can be saved to a second disk, and then to either" {
  var a = SimulatedDisk.new(), b = SimulatedDisk.new(), history = fresh()
  history.set(0, [1])
  save(edit history, edit a)
  save(edit history, edit b)
  expect reopened(edit a) == "[1, 0, 0, 0] with [1, 2]"
  expect reopened(edit b) == "[1, 0, 0, 0] with [1, 2]"

  history.set(1, [2])
  save(edit history, edit b)
  history.set(2, [3])
  save(edit history, edit a)
  expect reopened(edit b) == "[1, 2, 0, 0] with [1, 2, 3]"
  expect reopened(edit a) == "[1, 2, 3, 0] with [1, 2, 3, 4]"
}

test "where two histories share a disk, the last to save wins" {
  var disk = SimulatedDisk.new(), h = fresh(), g = fresh()
  h.set(0, [1])
  save(edit h, edit disk)
  g.set(0, [9])
  save(edit g, edit disk)
  h.set(1, [2])
  save(edit h, edit disk)
  expect reopened(edit disk) == "[1, 2, 0, 0] with [1, 2, 3]"
  save(edit g, edit disk)
  expect reopened(edit disk) == "[9, 0, 0, 0] with [1, 2]"
}

test "a save to the same disk as the last only adds to the file, and doesn't read it" {
  var history = fresh()
  with Storage = SimulatedDisk.new() {
    history.set(0, [1])
    history.save()
    first = copy Storage.contents()
    history.save()
    expect Storage.bytes_written == first.size
    history.set(1, [2])
    history.save()
    expect Storage.contents().size > first.size and Storage.contents().starts_with(first)
    expect Storage.bytes_written == Storage.contents().size and Storage.read never called
  }
}
