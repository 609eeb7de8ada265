// Files whose bytes aren't the ones that were saved. Damage, as from a faulty copy, has to be
// reported. What a power cut leaves, which may be a deleted file's sectors, has to be ignored.

import random
import undohistory { BadFile, History }
import undohistory/simulated { SimulatedDisk }
import undohistory/storage { Storage }
import ./helpers { version1 }

with Storage = SimulatedDisk.new()

fn open() -> History { History.open("........", 1000) }

test "someone else's file is refused" with Storage = SimulatedDisk.new("RIFF....WAVEfmt ") {
  expect open() fails BadFile.foreign
}

test "someone else's file can't be salvaged" with Storage = SimulatedDisk.new("RIFF....WAVEfmt ") {
  expect History.salvage([0; 4], 4096) fails BadFile.foreign
  expect "{BadFile.foreign}" == "the file isn't an undo history"
}

test "damage is reported, and salvage finds the saves before it" {
  var history = open()
  for value in "abc".bytes {
    history.set(0, [value])
    history.save()
  }

  var file = copy Storage.contents()
  file[file.size - 30] ^= 1
  with Storage = SimulatedDisk.new(file) {
    expect open() fails BadFile.damaged
    var salvaged = History.salvage("........", 1000)
    expect salvaged.parameters == "a......."
    salvaged.save()
    expect open().steps() == [1, 2]
  }
}

test "salvage has nothing to offer if the file's first save is damaged" {
  var file = copy version1
  file[30] ^= 1
  with Storage = SimulatedDisk.new(file) {
    expect History.salvage("........", 1000) fails BadFile.damaged
  }
}

fn open_four_bytes() -> History { History.open([0; 4], 4096) }

fn fifty_saves() -> List<u8> {
  with Storage = SimulatedDisk.new() {
    var history = open_four_bytes()
    for n in 1..=50 {
      history.set(0, [u8(n)])
      history.save()
    }

    copy Storage.contents()
  }
}

test "a file with a byte missing or added is damaged, and is left alone" {
  file = fifty_saves()
  expect file.size == 1195
  is_added = each(false, true)
  for at in 12..=1100 {
    copied = file[..at] + if is_added { [0] + file[at..] } else { copy file[at + 1..] }
    with Storage = SimulatedDisk.new(copied) {
      expect open_four_bytes() fails BadFile.damaged
      if at == 43 {
        expect History.salvage([0; 4], 4096).parameters == [1, 0, 0, 0]
      }

      expect Storage.contents() == copied and Storage.bytes_written == 0
    }
  }
}

test "a file without its last byte opens at the save before, as after a crash" {
  with Storage = SimulatedDisk.new(fifty_saves()[..1194]) {
    expect open_four_bytes().parameters == [49, 0, 0, 0]
  }
}

test "a file with a header and no save is damaged" {
  with Storage = SimulatedDisk.new("UNDOLOG1\0\0\0\0") {
    expect open_four_bytes() fails BadFile.damaged
    expect History.salvage([0; 4], 4096) fails BadFile.damaged
  }

  expect "{BadFile.damaged}" == "the undo history is damaged"
}

const defaults = [u8(0); 200]
const limit = 1 << 16

// README.md says that this many missing or added bytes are sure to be noticed.
const noticed = 16

data Save { end: Size, sound: List<u8> }  // `end` is the size of the file after it

// Saves as little as a save can, which is an undo or a redo, or else an edit of any size.
fn random_saves(count: Size, edit rng: random.Rng) -> (List<u8>, List<Save>) {
  with Storage = SimulatedDisk.new() {
    var history = History.open(defaults, limit), saves = List<Save>()
    for _ in 0..count {
      if rng.chance(0.5) or not (history.undo() or history.redo()) {
        size = if rng.chance(0.7) { 1 } else { rng.between(1, defaults.size) }
        history.set(0, List.filled(size, history.parameters[0] +% 1))
      }

      history.save()
      saves.push(Save { end: Storage.contents().size, sound: history.parameters })
    }

    (copy Storage.contents(), saves)
  }
}

// Drops or adds `count` bytes before `end`, in one run or several. They're often where saves meet.
fn miscopied(file: [u8], saves: [Save], end: Size, count: Size, edit rng: random.Rng) -> List<u8> {
  var start = copy file[..end], left: Int = count
  drops = rng.choice([0.0, 0.5, 1.0]) else panic("there are three")
  while left > 0 {
    size = if rng.chance(0.5) { left } else { rng.between(1, left) }
    near = saves[rng.below(saves.size)].end + rng.between(-noticed, noticed)
    at = (if rng.chance(0.7) { near } else { rng.below(end) }).clamp(12, start.size)
    if rng.chance(drops) {
      from = min(at, start.size - size)
      start.remove_range(from, from + size)
    } else {
      added = if rng.chance(0.5) { rng.bytes(size) } else { List.filled(size, u8(0)) }
      start = start[..at] + added + start[at..]
    }

    left -= size
  }

  start + file[end..]
}

test "bytes that are lost or added are reported if a whole save follows them" (seed: u64) {
  var rng = random.new(seed)
  for count in 1..=noticed {
    (file, saves) = random_saves(rng.between(2, 8), edit rng)
    whole = rng.between(1, saves.size - 1)  // A crash may have cut short any save after this one.
    size = if rng.chance(0.5) { saves[whole].end } else { rng.between(saves[whole].end, file.size) }
    copied = miscopied(file[..size], saves, saves[whole - 1].end, count, edit rng)
    if copied == file[..size] { continue }

    intact = copied.common_prefix(file).size
    with Storage = SimulatedDisk.new(copied) {
      expect History.open(defaults, limit) fails BadFile.damaged
      if saves.last_where(save => save.end <= intact) is some(last) {
        expect History.salvage(defaults, limit).parameters == last.sound
      } else {
        expect History.salvage(defaults, limit) fails BadFile.damaged
      }
    }
  }
}

// A power cut can leave an older file's sectors where an append was going.
test "saves from before a reopening don't come back, even behind an identical first save" {
  var history = open()
  history.save()
  first_size = Storage.contents().size
  history.set(0, "a")
  history.save()
  older = copy Storage.contents()

  with Storage = SimulatedDisk.new(older[..first_size]) {
    var reopened = if each(false, true) { History.salvage("........", 1000) } else { open() }
    reopened.save()
    expect Storage.contents().size == first_size
    torn = Storage.contents() + older[first_size..]
    with Storage = SimulatedDisk.new(torn) { expect open().steps() == [1] }
  }
}

// Returns the file of a new history that's saved at once, and then after each of these edits.
fn file_of(edits: Str) -> List<u8> {
  with Storage = SimulatedDisk.new() {
    var history = History.open(['.'; 20], 1000)
    history.save()
    for at, value in edits.bytes {
      history.set(at, [value])
      history.save()
    }

    copy Storage.contents()
  }
}

test "saves from another instance's old file aren't mixed in, though both began at the defaults" {
  mine = file_of("XY")
  with Storage = SimulatedDisk.new(mine + file_of("abc")[mine.size..]) {
    expect History.open(['.'; 20], 1000).parameters[..3] == "XY."
  }
}

// The save that was torn may have held pieces of this very file, and a power cut may leave a
// deleted file's sectors in its place.
test "saves that turn up out of place after a crash aren't damage" (seed: u64) {
  var rng = random.new(seed)
  (file, saves) = random_saves(rng.between(1, 8), edit rng)
  source = if each(false, true) { copy file } else { random_saves(20, edit rng).0 }
  for gap in 0..=2 * noticed {
    from = max(saves[rng.below(saves.size)].end - rng.below(40), 0)
    torn = file + List.filled(gap, u8(0)) + source[min(from, source.size)..]
    with Storage = SimulatedDisk.new(torn) {
      expect History.open(defaults, limit).parameters == saves[saves.size - 1].sound
    }
  }
}

const session_limit = 2000

// Each way for a history to come by a new file.
type Start = no_file | start_over | open_backup | salvage_backup

// There are few, so that two sessions often begin alike.
type Edit = first_knob | second_knob | undo
type Edits = List<Edit> where it.size <= 12

data Session { file: List<u8>, sound: List<u8>, step_count: Size }

// Saves at once, and then after each edit.
fn run_session(start: Start, backup: [u8], edits: [Edit]) -> Session {
  with Storage = SimulatedDisk.new(if start is :no_file { [] } else { backup }) {
    var history = match start {
      :no_file | :open_backup => History.open(defaults, session_limit)
      :start_over => History.start_over(defaults, session_limit)
      :salvage_backup => History.salvage(defaults, session_limit)
    }

    history.save()
    for change in edits {
      match change {
        :first_knob => history.set(0, [history.parameters[0] + 1])
        :second_knob => history.set(1, [history.parameters[1] + 1])
        :undo => history.undo()
      }

      history.save()
    }

    Session {
      file: Storage.contents(),
      sound: history.parameters,
      step_count: history.steps().size,
    }
  }
}

test "no other file's bytes pass as saves, or as damage" (mine: Edits, theirs: Edits, lost: u8) {
  backup = run_session(:no_file, [], []).file
  own = run_session(each(Start.all), backup, mine)
  var torn = run_session(each(Start.all), backup, theirs + [:first_knob; 13]).file
  torn[..own.file.size].copy_from(own.file)
  torn[own.file.size..][..min(lost, torn.size - own.file.size)].fill(0)

  reopened = with Storage = SimulatedDisk.new(torn) { History.open(defaults, session_limit) }
  expect reopened.parameters == own.sound and reopened.steps().size == own.step_count
}
