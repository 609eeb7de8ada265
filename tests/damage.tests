// A faulty copy can drop bytes from a file, or add some.

import random
import undohistory { BadFile, History }
import undohistory/simulated { SimulatedDisk }
import undohistory/storage { Storage }

fn open() -> History { History.open([0; 4], 4096) }

fn fifty_saves() -> List<u8> {
  with Storage = SimulatedDisk.new() {
    var history = open()
    for n in 1..=50 {
      history.set(0, [u8(n)])
      history.save()
    }

    copy Storage.contents()
  }
}

test "a file with a byte missing or added is damaged, and is left alone" {
  file = fifty_saves()
  expect file.size == 1195
  is_added = each(false, true)
  for at in 12..=1100 {
    copied = file[..at] + if is_added { [0] + file[at..] } else { copy file[at + 1..] }
    with Storage = SimulatedDisk.new(copied) {
      expect open() fails BadFile.damaged
      if at == 43 {
        expect History.salvage([0; 4], 4096).parameters == [1, 0, 0, 0]
      }

      expect Storage.contents() == copied and Storage.bytes_written == 0
    }
  }
}

test "a file without its last byte opens at the save before, as after a crash" {
  with Storage = SimulatedDisk.new(fifty_saves()[..1194]) {
    expect open().parameters == [49, 0, 0, 0]
  }
}

test "someone else's file can't be salvaged" with Storage = SimulatedDisk.new("RIFF....WAVEfmt ") {
  expect History.salvage([0; 4], 4096) fails BadFile.foreign
  expect "{BadFile.foreign}" == "the file isn't an undo history"
}

test "a file with a header and no save is damaged" {
  with Storage = SimulatedDisk.new("UNDOLOG1\0\0\0\0") {
    expect open() fails BadFile.damaged
    expect History.salvage([0; 4], 4096) fails BadFile.damaged
  }

  expect "{BadFile.damaged}" == "the undo history is damaged"
}

const defaults = [u8(0); 200]
const limit = 1 << 16

// README.md says that this many missing or added bytes are sure to be noticed.
const noticed = 16

data Save { end: Size, sound: List<u8> }  // `end` is the size of the file after it

// Saves as little as a save can, which is an undo or a redo, or else an edit of any size.
fn session(count: Size, edit rng: random.Rng) -> (List<u8>, List<Save>) {
  with Storage = SimulatedDisk.new() {
    var history = History.open(defaults, limit), saves = List<Save>()
    for _ in 0..count {
      if rng.chance(0.5) or not (history.undo() or history.redo()) {
        size = if rng.chance(0.7) { 1 } else { rng.between(1, defaults.size) }
        history.set(0, List.filled(size, history.parameters[0] +% 1))
      }

      history.save()
      saves.push(Save { end: Storage.contents().size, sound: history.parameters })
    }

    (copy Storage.contents(), saves)
  }
}

// Drops or adds `count` bytes before `end`, in one run or several. They're often where saves meet.
fn miscopied(file: [u8], saves: [Save], end: Size, count: Size, edit rng: random.Rng) -> List<u8> {
  var start = copy file[..end], left: Int = count
  drops = rng.choice([0.0, 0.5, 1.0]) else panic("there are three")
  while left > 0 {
    size = if rng.chance(0.5) { left } else { rng.between(1, left) }
    near = saves[rng.below(saves.size)].end + rng.between(-noticed, noticed)
    at = (if rng.chance(0.7) { near } else { rng.below(end) }).clamp(12, start.size)
    if rng.chance(drops) {
      from = min(at, start.size - size)
      start.remove_range(from, from + size)
    } else {
      added = if rng.chance(0.5) { rng.bytes(size) } else { List.filled(size, u8(0)) }
      start = start[..at] + added + start[at..]
    }

    left -= size
  }

  start + file[end..]
}

test "bytes that are lost or added are reported if a whole save follows them" (seed: u64) {
  var rng = random.new(seed)
  for count in 1..=noticed {
    (file, saves) = session(rng.between(2, 8), edit rng)
    whole = rng.between(1, saves.size - 1)  // A crash may have cut short any save after this one.
    size = if rng.chance(0.5) { saves[whole].end } else { rng.between(saves[whole].end, file.size) }
    copied = miscopied(file[..size], saves, saves[whole - 1].end, count, edit rng)
    if copied == file[..size] { continue }

    intact = copied.common_prefix(file).size
    with Storage = SimulatedDisk.new(copied) {
      expect History.open(defaults, limit) fails BadFile.damaged
      if saves.last_where(save => save.end <= intact) is some(last) {
        expect History.salvage(defaults, limit).parameters == last.sound
      } else {
        expect History.salvage(defaults, limit) fails BadFile.damaged
      }
    }
  }
}

// The save that was torn may have held pieces of this very file, and a power cut may leave a
// deleted file's sectors in its place.
test "saves that turn up out of place after a crash aren't damage" (seed: u64) {
  var rng = random.new(seed)
  (file, saves) = session(rng.between(1, 8), edit rng)
  source = if each(false, true) { copy file } else { session(20, edit rng).0 }
  for gap in 0..=2 * noticed {
    from = max(saves[rng.below(saves.size)].end - rng.below(40), 0)
    torn = file + List.filled(gap, u8(0)) + source[min(from, source.size)..]
    with Storage = SimulatedDisk.new(torn) {
      expect History.open(defaults, limit).parameters == saves[saves.size - 1].sound
    }
  }
}
