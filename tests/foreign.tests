// Users swap project folders, so a file may have come from anywhere.

import codec
import crc
import leb128
import random
import undohistory { BadFile, Conversion, History, OutOfIds }
import undohistory/simulated { SimulatedDisk }
import undohistory/storage { Storage }

// Its next id is 2^56, which is the largest that a file can have.
fn last_id_file() -> List<u8> {
  hex = "554e444f4c4f473100000000150000006b700b42464e1356048080808080808080010100000001000400000000"
  codec.from_hex(hex) else panic("it's hex")
}

test "a history that has run out of ids fails to save, and loses nothing" {
  with Storage = SimulatedDisk.new(last_id_file()) {
    var history = History.open([0; 4], 4096)
    expect history.parameters == [0, 0, 0, 0]
    history.set(0, [1])
    expect history.save() fails OutOfIds {}
    expect Storage.contents() == last_id_file() and Storage.bytes_written == 0
    expect history.parameters == [1, 0, 0, 0]
    expect history.undo() and history.parameters == [0, 0, 0, 0]
  }
}

test "the last id can still be saved, and the sound can be kept after it by starting over" {
  with Storage = SimulatedDisk.new(last_id_file()) {
    var history = History.open([0; 4], 4096)
    history.drag(0, [1])
    history.save()

    var reopened = History.open([0; 4], 4096)
    expect reopened.save() fails OutOfIds {}
    var restarted = History.start_over(reopened.parameters, 4096)
    restarted.save()
    expect History.open([0; 4], 4096).parameters == [1, 0, 0, 0]
  }
}

// Doubles each byte, but declines a quarter of the blocks.
fn stretch(block: [u8]) -> List<u8>? {
  if block.sum() % 4 == 3 { none } else { block.flat_map(byte => List.filled(2, byte)) }
}

test "a history that runs out of ids as it opens can still be upgraded" {
  with Storage = SimulatedDisk.new(last_id_file()) {
    var history = History.open([0; 4], 4096)
    history.drag(0, [1])
    history.save()

    var upgraded =
      History.open([0; 8], 4096, 1, [Conversion { from: 0, size: 4, convert: stretch }])
    expect upgraded.parameters == [1, 1, 0, 0, 0, 0, 0, 0] and upgraded.save() fails OutOfIds {}
  }
}

const max_id = 1 << 56

fn numbers(values: [Int]) -> List<u8> {
  var bytes = List<u8>()
  for value in values { leb128.put(edit bytes, u64(value)) }
  bytes
}

fn pick(values: [Int], edit rng: random.Rng) -> Int { values[rng.below(values.size)] }

// Returns a patch of up to two runs, which may be empty or change nothing.
fn any_patch(size: Size, edit rng: random.Rng) -> List<u8> {
  var patch = List<u8>(), left: Int = size
  for _ in 0..rng.below(3) {
    skip = rng.between(0, left)
    count = rng.between(0, min(left - skip, pick([1, size], edit rng)))
    patch += numbers([skip, count]) + rng.bytes(count)
    left -= skip + count
  }

  patch
}

// Returns a payload that this package wouldn't have written. Its ids may reach the largest, and its
// steps may have no parent, needless snapshots or wasteful patches.
fn forged_payload(size: Size, count: Size, edit rng: random.Rng) -> List<u8> {
  var ids = List<Int>(), replays = List<Int>(), records = List<u8>()
  for index in 0..count {
    spare = max_id - 1 - (ids.last() else 0) - (count - index)
    gap = 1 + if rng.chance(0.1) { min(pick([127, 1 << 32, max_id], edit rng), spare) } else { 0 }
    distance = if rng.chance(0.6) { min(index, 1) } else { rng.between(0, index) }
    patch = any_patch(size, edit rng)
    replay = (replays.get(index - max(distance, 1)) else size) + patch.size + 1
    is_whole = replay > size or rng.chance(0.1)
    body = if is_whole { rng.bytes(size) } else { patch }
    records += numbers([gap, distance, body.size]) + body
    ids.push((ids.last() else 0) + gap)
    replays.push(if is_whole { 0 } else { replay })
  }

  next_id = min(ids[count - 1] + pick([1, 1, 2, max_id], edit rng), max_id)
  bookmarks = ids.filter(_ => rng.chance(0.2))
  gaps = List.filled_by(bookmarks.size, i => bookmarks[i] - (bookmarks.get(i - 1) else 0))
  drag = any_patch(size, edit rng)
  marks = numbers([next_id, pick(ids, edit rng), 0, gaps.size + 1] + gaps + [drag.size]) + drag
  numbers([size]) + marks + records
}

// Returns a file with the right checksums, though a byte may have been changed before they were.
fn forged_file(size: Size, count: Size, edit rng: random.Rng) -> List<u8> {
  var payload = forged_payload(size, count, edit rng)
  if rng.chance(0.3) {
    payload[rng.below(payload.size)] = u8(pick([0, 1, 2, 127, 255], edit rng))
  }

  header = concat([u32(payload.size).le_bytes(), crc.crc32c(0, payload).le_bytes()])
  check = crc.crc32c(0, concat([u64(12).le_bytes(), header]))
  concat(["UNDOLOG1", [0, 0, 0, 0], header, check.le_bytes(), payload])
}

// Makes every kind of call. Returns how many saves succeeded, or none if the file didn't open.
fn use_forged_file(old_size: Size, count: Size, seed: u64, layout: u16 = 0) -> Int? {
  var rng = random.new(seed), saves = 0
  file = forged_file(old_size, count, edit rng)
  size = if layout == 0 { old_size } else { 2 * old_size }
  conversions = [Conversion { from: 0, size: old_size, convert: stretch }]
  limit = pick([0, file.size / 2, file.size, 2 * file.size], edit rng)
  defaults = List.filled(size, u8(0))
  with Storage = SimulatedDisk.new(file) {
    var history = History.open(defaults, limit, layout, conversions) catch BadFile(_) {
      return none
    }

    for _ in 0..30 {
      id = history.steps()[rng.below(history.steps().size)]
      match rng.below(10) {
        0 => history.set(0, rng.bytes(rng.between(0, size)))
        1 => history.drag(0, rng.bytes(min(size, 1)))
        2 => history.end_drag()
        3 => history.undo()
        4 => history.redo()
        5 => history.jump(id)
        6 => if rng.chance(0.5) { history.bookmark(id) } else { history.remove_bookmark(id) }
        7 => expect history.parameters_at(history.parent(id) else id).size == size
        else => {
          (steps, written) = (history.steps(), Storage.bytes_written)
          _ = history.save() catch _ {
            expect history.steps() == steps and Storage.bytes_written == written
            continue
          }

          expect History.open(defaults, limit, layout).parameters == history.parameters
          saves += 1
        }
      }
    }
  }

  saves
}

test "no file that opens makes a later call panic" (seed: u64) {
  _ = use_forged_file(each(0, 1, 4, 40), each(1, 3, 30), seed)
}

test "no file that's long enough for pruning to search makes a later call panic" {
  _ = use_forged_file(40, 1500, u64(each(0..20)))
}

test "no file that's upgraded makes a later call panic" (seed: u64) {
  _ = use_forged_file(each(0, 1, 4, 40), each(1, 3, 10), seed, layout: 1)
}

test "most forged files do open, and many are saved" {
  results = List.filled_by(100, seed => use_forged_file(40, 30, u64(seed)))
  expect results.count(saves => saves is not none) > 70
  expect results.count(saves => (saves else 0) > 0) > 20

  upgraded = List.filled_by(100, seed => use_forged_file(40, 10, u64(seed), layout: 1))
  expect upgraded.count(saves => saves is not none) > 20
}
