// A faulty copy can drop bytes from a file, or add some.

import undohistory { BadFile, History }
import undohistory/simulated { SimulatedDisk }
import undohistory/storage { Storage }

fn open() -> History { History.open([0; 4], 4096) }

fn fifty_saves() -> List<u8> {
  with Storage = SimulatedDisk.new() {
    var history = open()
    for n in 1..=50 {
      history.set(0, [u8(n)])
      history.save()
    }

    copy Storage.contents()
  }
}

test "a file with a byte missing or added is damaged, and is left alone" {
  file = fifty_saves()
  expect file.size == 1195
  is_added = each(false, true)
  for at in 12..=1100 {
    copied = file[..at] + if is_added { [0] + file[at..] } else { copy file[at + 1..] }
    with Storage = SimulatedDisk.new(copied) {
      expect open() fails BadFile.damaged
      if at == 43 {
        expect History.salvage([0; 4], 4096).parameters == [1, 0, 0, 0]
      }

      expect Storage.contents() == copied and Storage.bytes_written == 0
    }
  }
}

test "a file without its last byte opens at the save before, as after a crash" {
  with Storage = SimulatedDisk.new(fifty_saves()[..1194]) {
    expect open().parameters == [49, 0, 0, 0]
  }
}
